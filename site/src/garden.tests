// Only this module can build a Garden that no moves led to, so the page tests get theirs here.
pub fn garden_of(
  bench: List<Plant>,
  tray: List<Plant> = [],
  cross: Cross? = none,
  shows: List<Show> = [],
  plot: Plot = :classic,
) -> Garden {
  Garden { plot, bench, tray, cross, shows }
}

fn sown() -> Garden {
  var garden = Garden()
  expect garden.sow(0, 1, 7)
  garden
}

fn ids(plants: [Plant]) -> List<Int> { plants.map(plant => plant.id) }

test "a cross gives eight secretive seedlings and a labeled gift, once a year" {
  var garden = sown()
  expect garden.tray.count(plant => plant.origin == :seed("Mabel", "Albert") and not plant.is_known)
    == 8
  expect garden.tray[8].origin == :gift("the vicar") and garden.tray[8].is_known
  expect not garden.sow(0, 1, 8)
}

test "each luck deals its own pod, and each seed in it is dealt afresh" {
  pods = List.filled_by(200, luck => {
    var garden = Garden()
    expect garden.sow(1, 2, luck)
    garden.tray[..8].map(plant => plant.genome)
  })

  expect Set.of(pods).size == 200
  expect pods.all(pod => Set.of(pod).size >= 5)
}

test "a full bench takes a plant only after another is set aside" {
  var garden = sown()
  expect garden.keep(3) and garden.keep(4) and not garden.keep(5)
  garden.set_aside(1)
  expect garden.keep(5)
  expect ids(garden.bench) == [0, 2, 3, 4, 5]
  expect ids(garden.tray) == [6, 7, 8, 9, 10, 11, 1]
}

test "the lens works three times a year, and isn't spent on a plant that's known" {
  var garden = sown()
  expect garden.keep(4)
  for id in [0, 3, 3, 11, 4, 5, 6] { garden.examine(id) }
  expect ids(garden.tray.filter(plant => not plant.is_known)) == [6, 7, 8, 9, 10]
  garden.hold_show()
  expect garden.looks_left == 3
}

test "a seedling that's kept without a look is known by spring, and lasts three shows" {
  var garden = sown()
  expect garden.keep(4) and garden.on_bench(4)?.is_known == false
  for year in 1..=3 {
    if year > 1 { expect garden.sow(0, 1, year) }
    garden.hold_show()
    expect garden.on_bench(4)?.is_known == (if year < 3 { true } else { none })
  }

  expect garden.shows.map(show => ids(show.plants)) == List.filled(3, [0, 1, 2, 4])
}

test "with no seedlings kept, the line dies with the heirlooms" {
  var garden = Garden()
  for year in 1..=3 {
    expect garden.sow(0, 0, year)
    expect garden.would_die_out() == (year == 3)
    garden.hold_show()
  }

  expect garden.season() == :over and garden.bench.is_empty()
  expect garden.score() == 3 * (5 + 13 + 13)
}

test "no two plants in a game share a name" (luck: u32) {
  var garden = Garden()
  var names = garden.bench.map(plant => plant.name())
  while garden.season() == :crossing {
    mother = garden.bench.last_where(plant => plant.flower().can_bear()) else panic("no mother")
    father = garden.bench.last_where(plant => plant.flower().can_father()) else panic("no father")
    expect garden.sow(mother.id, father.id, Int(luck) + garden.year())
    names += garden.tray.map(plant => plant.name())
    for id in ids(garden.bench) { garden.set_aside(id) }
    for id in ids(garden.tray.filter(plant => can_breed([plant]))) { _ = garden.keep(id) }
    garden.hold_show()
  }

  expect garden.shows.size == 10
  expect Set.of(names).size == 3 + 10 * 8 + 8
}

test "a numbered garden has its own heirlooms and gifts, and is judged by its own wishes" {
  fixed = stock_of(:numbered(27))
  var garden = Garden(plot: :numbered(27))
  expect garden.bench.map(plant => plant.genome) == fixed.heirlooms[..]
  for year in 1..=3 {
    expect garden.wish() == fixed.wishes[year - 1]
    expect garden.sow(0, 1, year) and garden.tray[8].genome == fixed.gifts[year - 1].genome
    garden.hold_show()
  }
}
