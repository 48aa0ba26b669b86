// These play whole games by simple strategies, to check that the game rewards what it's about.
import random
import ./cross { Cross }
import ./garden { Garden }
import ./plant { Plant }
import ./plot { Plot }
import ./shows { last_year }

fn breeding_worth(plant: Plant) -> Int {
  plant.genome.carried_flower().petals() + plant.petals() / 2
}

fn appeal(garden: Garden, mother: Plant, father: Plant) -> Int {
  pairing = Cross.between(mother.genome, father.genome) else return -1
  var rng = random.new(0)
  seeds = List.filled_by(24, _ => Plant { id: 0, genome: pairing.seed(edit rng) })
  wish = garden.wish()
  winners = seeds.count(seed => wish.is_met_by(seed))
  seeds.sum(seed => breeding_worth(seed)) + 100 * min(winners, 4)
}

fn sow_best(edit garden: Garden, luck: Int) {
  couples = garden.bench.flat_map(mother => garden.bench.map(father => (mother, father)))
  best =
    couples.max_by(((mother, father)) => appeal(garden, mother, father)) else panic("no plants")
  expect garden.sow(best.0.id, best.1.id, luck)
}

fn fill_bench(edit garden: Garden, keeps_carriers: Bool) {
  for id in garden.bench.map(plant => plant.id) { garden.set_aside(id) }
  showiest = garden.tray.sorted_by(plant => -plant.petals())
  carriers =
    showiest.filter(plant => plant.shows_left > 1).sorted_by(plant => -breeding_worth(plant))
  wish = garden.wish()
  var wanted: List<Plant?> = [showiest.first_where(plant => wish.is_met_by(plant))]
  if keeps_carriers and garden.year() < last_year {
    mother = carriers.first_where(plant => plant.flower().can_bear())
    wanted += [
      mother,
      carriers.first_where(plant => plant.flower().can_father() and plant != mother),
    ]
  }

  for plant in wanted.filter_map(it => it) + showiest { _ = garden.keep(plant.id) }
}

fn play(game: Int, keeps_carriers: Bool, plot: Plot = :classic) -> Garden {
  var garden = Garden(plot: plot)
  while garden.season() == :crossing {
    sow_best(edit garden, game * 100 + garden.year())
    fill_bench(edit garden, keeps_carriers)
    garden.hold_show()
  }

  garden
}

test "keeping only the showiest blooms usually ends the line early" {
  games = List.filled_by(10, game => play(game, false))
  expect games.count(garden => garden.shows.size < last_year) > 5
}

test "keeping two carriers usually lasts ten years, and breeds a centifolia" {
  games = List.filled_by(10, game => play(game, true))

  // In one game the last mother dies, and none of her eight seedlings has a working center.
  expect games.count(garden => garden.shows.size == last_year) == 9
  expect games.count(
    garden => garden.shows.get(last_year - 1)?.has_rosette(:form(:centifolia)) == true
  ) > 5

  // The top rank also takes planning for the rosettes, which this strategy doesn't do.
  expect games.all(garden => rank_of(garden.score()) is :grower | :exhibitor | :breeder)
}

// The lowest, the quartiles and the highest.
fn spread(scores: [Int]) -> List<Int> {
  in_order = scores.sorted()
  List.filled_by(5, quarter => in_order[quarter * (scores.size - 1) / 4])
}

fn rosettes(garden: Garden) -> Int {
  fixed = garden.stock()
  garden.shows.count(show => show.has_rosette(fixed.wish_of(show.year)))
}

test "the gardens are as hard as README.md says" {
  set_time_limit(10m)
  classic = List.filled_by(1000, game => play(game, true))
  numbered = List.filled_by(1000, game => play(game, true, plot: :numbered(game / 10 + 1)))
  expect spread(classic.map(it => it.score())) == [1634, 2633, 2854, 3041, 3718]
  expect classic.sum(rosettes) == 3919
  expect spread(numbered.map(it => it.score())) == [1930, 2899, 3168, 3388, 4103]
  expect numbered.sum(rosettes) == 5170
  averages = numbered.chunks(10).map(games => games.sum(it => it.score()) / 10)
  expect spread(averages) == [2477, 2946, 3149, 3310, 3593]
}

test "a rank starts exactly at its score" {
  expect rank_of(1199) == :potterer and next_rank(1199) == :grower
  expect rank_of(1200) == :grower and next_rank(1200) == :exhibitor
  expect next_rank(3400) is none
}
