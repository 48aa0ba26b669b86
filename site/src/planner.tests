// Checks each plan by the rules as a player knows them, without playing it in a Garden.
import ./numbered { stock_of }
import ./odds { dealt }
import ./plan { Step }
import ./plot { last_number }

fn is_from<T: Equal>(child: (T, T), mother: (T, T), father: (T, T)) -> Bool {
  (child.0 == mother.0 or child.0 == mother.1) and (child.1 == father.0 or child.1 == father.1)
}

fn is_seed_of(plant: Plant, step: Step) -> Bool {
  (seed, mother, father) = (plant.genome, step.mother.genome, step.father.genome)
  plant.origin == :seed(step.mother.name(), step.father.name())
    and is_from(seed.a, mother.a, father.a)
    and is_from(seed.b, mother.b, father.b)
    and is_from(seed.c, mother.c, father.c)
    and is_from(seed.pigment, mother.pigment, father.pigment)
    and is_from(seed.cut, mother.cut, father.cut)
}

fn is_same(one: Plant, other: Plant) -> Bool {
  (one.name(), one.genome, one.origin) == (other.name(), other.genome, other.origin)
}

fn check_plan(plot: Plot) {
  (fixed, found) = (stock_of(plot), plan_for(plot) else panic("{plot.name()} has no plan"))
  var bench = List.filled_by(3, id => Plant { id, genome: fixed.heirlooms[id] })

  // Every name that has been used, and how many shows its plant has been to.
  var shows_of = Map.of(bench, plant => (plant.name(), 0)), petals = 0
  expect found.steps.size == 10
  for at, step in found.steps {
    expect step.show.year == at + 1 and step.wish == fixed.wishes[at]
    expect bench.any(it => is_same(it, step.mother)) and step.mother.flower().can_bear()
    expect bench.any(it => is_same(it, step.father)) and step.father.flower().can_father()

    shown = step.show.plants
    expect shown.size <= 5 and Set.of(shown.map(it => it.name())).size == shown.size
    newcomers = shown.filter(plant => not bench.any(it => is_same(it, plant)))
    expect newcomers.all(it => not shows_of.has(it.name()))
    gifts = newcomers.filter(it => not is_seed_of(it, step))
    expect gifts.size <= 1
    for gift in gifts {
      expect gift.genome == fixed.gifts[at].genome and gift.origin == :gift(fixed.gifts[at].giver)
    }

    winner = step.winner() else panic("the rosette is won")
    expect step.wish.is_met_by(winner) and newcomers.has(winner) and is_seed_of(winner, step)
    seeds = List.filled_by(1024, tosses => dealt(step.mother.genome, step.father.genome, tosses))
    winners = seeds.count(seed => step.wish.is_met_by(seed))
    expect 8 * winners >= 1024 and step.percent == F64(winners) * 100.0 / 1024.0

    expect step.points() == shown.sum(it => it.petals()) + 150
    petals += shown.sum(it => it.petals())
    for plant in shown { shows_of.get_or_insert(plant.name(), 0) += 1 }
    bench = shown.filter(it => shows_of.get(it.name()) != 3)
  }

  expect found.total == petals + 1500 and found.total >= 3400
}

test "the classic garden's plan is a legal game that wins every rosette, for the points it says" {
  check_plan(:classic)
}

test "so is the plan of every odd-numbered garden" {
  set_time_limit(15m)
  for number in 1..=last_number by 2 { check_plan(:numbered(number)) }
}

test "so is the plan of every even-numbered garden" {
  set_time_limit(15m)
  for number in 2..=last_number by 2 { check_plan(:numbered(number)) }
}

pub fn moves_for(plot: Plot) -> List<Move> {
  search(stock_of(plot), Garden(plot: plot).bench) else panic("every garden has a plan")
}
