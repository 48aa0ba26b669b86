// Searches for the head gardener's moves. It only proposes them, and plan.rehearse decides.
//
// Each year it sows many pods from its few best lines. From a pod it keeps a winner, the most
// promising parents that could win next year, and the fullest of the rest.
import random
import ./cross { Cross }
import ./garden { Garden, arrivals, bench_size }
import ./genome { Genome }
import ./looks { blend, edge_of }
import ./odds { pairs }
import ./plan { Move, Plan, rehearse }
import ./plant { Plant }
import ./plot { Plot }
import ./shows { Wish, Year, last_year }
import ./stock { Stock }

const line_count = 4
const pods_a_year = 40

// Chances here are in 256ths, so this is 1 in 8.
const least_chance = 32

// Gives the same plan each time. The tests find one for every garden.
pub fn plan_for(plot: Plot) -> Plan? {
  start = Garden(plot: plot)
  rehearse(plot, try search(start.stock(), start.bench))
}

// The parents of the next cross, and how well they're likely to do after it.
data Couple { mother: Plant, father: Plant, outlook: Int = 0 }

// A game so far.
data Line { moves: List<Move> = [], petals: Int = 0, bench: List<Plant>, next: Couple }

fn search(fixed: Stock, heirlooms: [Plant]) -> List<Move>? {
  targets = fixed.wishes.map(target_of)

  // Every plan starts as the first year's hint does.
  next = Couple { mother: heirlooms[0], father: heirlooms[1] }
  if targets[0].chance(next.mother.genome, next.father.genome) < least_chance { return none }

  var rng = random.new(0), lines: List<Line> = [Line { bench: heirlooms, next }]
  for year in 1..=last_year {
    var grown = List<Line>()
    for pod in 0..pods_a_year {
      luck = rng.below(1_000_000_000)
      if grow(lines[pod % lines.size], year, luck, fixed, targets) is some(line) {
        grown.push(line)
      }
    }

    if grown.is_empty() { return none }
    grown.sort_by(line => -(line.petals + line.next.outlook))
    grown.truncate(line_count)
    lines = grown
  }

  lines[0].moves
}

// Plays one year, or gives none if this pod has no winner or no parents for next year.
fn grow(line: Line, year: Year, luck: Int, fixed: Stock, targets: [Target]) -> Line? {
  (mother, father, wish) = (line.next.mother, line.next.father, fixed.wish_of(year))
  pairing = try Cross.between(mother.genome, father.genome)
  tray = arrivals(fixed, year, pairing, :seed(mother.name(), father.name()), luck)
  fullest = (tray + line.bench).sorted_by(plant => -plant.petals())
  winner = try fullest.first_where(plant => not plant.is_known and wish.is_met_by(plant))

  // An older plant mustn't take the rosette from this year's seedling.
  allowed = fullest.filter(
    plant => not plant.is_known or not wish.is_met_by(plant) or plant.petals() < winner.petals()
  )
  next = if year == last_year {
    Couple { mother: winner, father: winner }
  } else {
    try best_couple(allowed.filter(plant => plant.shows_left > 1), year + 1, fixed, targets)
  }

  var kept = List<Plant>()
  for plant in [winner, next.mother, next.father].list() + allowed {
    if kept.size < bench_size and not kept.any(it => it.id == plant.id) { kept.push(plant) }
  }

  move = Move { mother_id: mother.id, father_id: father.id, luck, kept: kept.map(it => it.id) }
  Line {
    moves: line.moves + [move],
    petals: line.petals + kept.sum(it => it.petals()),
    bench: kept
      .filter(it => it.shows_left > 1)
      .map(it => Plant { ..it, shows_left: it.shows_left - 1, is_known: true }),
    next,
  }
}

// The best of the couples that can win this year without a fluke.
fn best_couple(plants: [Plant], year: Year, fixed: Stock, targets: [Target]) -> Couple? {
  var best: Couple? = none
  fathers = plants.filter(it => it.flower().can_father())
  for mother in plants.filter(it => it.flower().can_bear()) {
    for father in fathers {
      if targets[year - 1].chance(mother.genome, father.genome) < least_chance { continue }
      outlook = outlook_of(mother.genome, father.genome, year, fixed, targets)
      if best is some(it) and it.outlook >= outlook { continue }
      best = Couple { mother, father, outlook }
    }
  }

  best
}

// Guesses a couple's worth in petals, from what they carry, and from whether they or the coming
// gifts have the genes for the two wishes after this year's.
fn outlook_of(mother: Genome, father: Genome, year: Year, fixed: Stock, targets: [Target]) -> Int {
  var outlook = mother.carried_flower().petals() + father.carried_flower().petals()
  for ahead in 1..=2 {
    target = targets.get(year - 1 + ahead) else break
    var chance = target.chance(mother, father)
    if fixed.gift_in(year + ahead - 1) is some(gift) {
      chance = max(chance, target.chance(mother, gift.genome))
      chance = max(chance, target.chance(gift.genome, father))
    }

    if chance > 0 { outlook += (200 + 3 * min(chance, 2 * least_chance)) / ahead }
  }

  outlook
}

// A wish, and whether each of the 512 flowers has the shape for it. This is far quicker to ask than
// the forecast.
data Target { wish: Wish, shapes: List<Bool> }

fn target_of(wish: Wish) -> Target {
  shape: Wish = match wish {
    :hue(_, least) | :edge(_, least) => :petals(least)
    else => wish
  }

  shapes = List.filled_by(512, at => {
    (a, b, c) = (at / 64, at / 8 % 8, at % 8)
    shape.is_met_by(Plant { id: 0, genome: Genome { a: (a, a), b: (b, b), c: (c, c) } })
  })

  Target { wish, shapes }
}

fn Target.chance(self, mother: Genome, father: Genome) -> Int {
  looks = match @wish {
    :hue(hue, _) => pairs(mother.pigment, father.pigment).count(it => blend(it.0, it.1) == hue)
    :edge(edge, _) => pairs(mother.cut, father.cut).count(it => edge_of(it.0, it.1) == edge)
    else => 4
  }

  if looks == 0 { return 0 }
  var shapes = 0
  (b_pairs, c_pairs) = (pairs(mother.b, father.b), pairs(mother.c, father.c))
  for a in pairs(mother.a, father.a) {
    for b in b_pairs {
      for c in c_pairs {
        if @shapes[64 * min(a.0, a.1) + 8 * min(b.0, b.1) + max(c.0, c.1)] { shapes += 1 }
      }
    }
  }

  looks * shapes
}
