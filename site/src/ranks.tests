// These play whole games by simple strategies, to check that the game rewards what it's about.
import random
import ./cross { Cross }
import ./garden { Garden }
import ./plant { Plant }
import ./shows { last_year }

fn promise(plant: Plant) -> Int { plant.genome.promise().petals() + plant.petals() / 2 }

fn appeal(garden: Garden, mother: Plant, father: Plant) -> Int {
  pairing = Cross.between(mother.genome, father.genome) else return -1
  var rng = random.new(0)
  seeds = List.filled_by(24, _ => Plant { id: 0, genome: pairing.seed(edit rng) })
  wish = garden.wish()
  winners = seeds.count(seed => wish.is_met_by(seed))
  seeds.sum(seed => promise(seed)) + 100 * min(winners, 4)
}

fn sow_best(edit garden: Garden, luck: Int) {
  couples = garden.bench.flat_map(mother => garden.bench.map(father => (mother, father)))
  best =
    couples.max_by(((mother, father)) => appeal(garden, mother, father)) else panic("no plants")
  expect garden.sow(best.0.id, best.1.id, luck)
}

fn fill_bench(edit garden: Garden, keeps_carriers: Bool) {
  for id in garden.bench.map(plant => plant.id) { garden.set_aside(id) }
  showiest = garden.tray.sorted_by(plant => -plant.petals())
  carriers = showiest.filter(plant => plant.shows_left > 1).sorted_by(plant => -promise(plant))
  wish = garden.wish()
  var wanted: List<Plant?> = [showiest.first_where(plant => wish.is_met_by(plant))]
  if keeps_carriers and garden.year() < last_year {
    mother = carriers.first_where(plant => plant.flower().can_bear())
    wanted += [
      mother,
      carriers.first_where(plant => plant.flower().can_father() and plant != mother),
    ]
  }

  for plant in wanted.filter_map(it => it) + showiest { _ = garden.keep(plant.id) }
}

fn play(game: Int, keeps_carriers: Bool) -> Garden {
  var garden = Garden()
  while garden.season() == :crossing {
    sow_best(edit garden, game * 100 + garden.year())
    fill_bench(edit garden, keeps_carriers)
    garden.hold_show()
  }

  garden
}

test "keeping only the showiest blooms usually ends the line early" {
  games = List.filled_by(10, game => play(game, false))
  expect games.count(garden => garden.shows.size < last_year) > 5
}

test "keeping two carriers usually lasts ten years, and breeds a centifolia" {
  games = List.filled_by(10, game => play(game, true))

  // In one game the last mother dies, and none of her eight seedlings has a working center.
  expect games.count(garden => garden.shows.size == last_year) == 9
  expect games.count(
    garden => garden.shows.get(last_year - 1)?.has_rosette(:form(:centifolia)) == true
  ) > 5

  // The top rank also takes planning for the rosettes, which this strategy doesn't do.
  expect games.all(garden => rank_of(garden.score()) is :grower | :exhibitor | :breeder)
}

test "a rank starts exactly at its score" {
  expect rank_of(1199) == :potterer and next_rank(1199) == :grower
  expect rank_of(1200) == :grower and next_rank(1200) == :exhibitor
  expect next_rank(3400) is none
}
