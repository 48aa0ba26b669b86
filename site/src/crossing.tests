import test_tabs { css, open_tab, wait }
import ./flower { Flower }
import ./genome { Genome }
import ./helpers {
  drawn_organs, likeness_of, raise_seedlings, seen_in, start_cross, time_for_a_ring, true_breeding,
}
import ./plant { Plant }
import ./save_helpers { load_game, spring_garden }

with test_tabs

test "nothing can be sown until both parents are chosen, and a choice can be taken back" {
  tab = open_tab("/")
  tab.click("Mabel as mother")
  expect tab.is_visible("Now choose a father") and tab.is_disabled("Sow 8 seeds")
  tab.click("Mabel as father")
  expect tab.is_visible("Mabel × Mabel") and not tab.is_disabled("Sow 8 seeds")
  tab.click("Mabel as mother")
  expect tab.is_visible("Now choose a mother") and tab.is_disabled("Sow 8 seeds")
}

test "the forecast gives the odds of the chosen cross" {
  tab = open_tab("/")
  tab.click("Mabel as mother")
  tab.click("Albert as father")
  expect tab.texts(css(".prospects h3")) == ["50% single", "25% semi-double", "25% green eye"]
  expect tab.texts(css(".swatch")) == ["blush", "crimson", "primrose", "coral"]
  expect tab.is_visible("Chance that a seed suits the judges: 25%")

  // Albert's hidden A7 can now meet itself, and fill ring 6 too.
  tab.click("Albert as mother")
  expect tab.texts(css(".prospects h3")) == ["75% semi-double", "25% green eye"]
  expect tab.texts(css(".prospects p")) == ["13 petals · fertile", "44–65 petals · sterile"]

  // This needs Mabel's C0, and both Ivy's C2 and her A7.
  tab.click("Mabel as mother")
  tab.click("Ivy as father")
  expect tab.is_visible("Chance that a seed suits the judges: 12.5%")
}

// Every seed is plum and pointed, as neither parent is, and most differ from their form's example.
test "each picture in the forecast is the fullest seed of its form that this cross can give" {
  mother = Genome {
    a: (4, 7),
    b: (4, 6),
    c: (4, 0),
    pigment: (:red, :red),
    cut: (:toothed, :toothed),
  }

  father = Genome { a: (6, 6), b: (6, 6), c: (3, 0), pigment: (:blue, :blue) }
  tab = open_tab("/")
  load_game(tab, spring_garden([Plant { id: 0, genome: mother }, Plant { id: 1, genome: father }]))
  tab.click("Mabel as mother")
  tab.click("Albert as father")

  // A shows 4 or 6, and B 4 or 6. C shows 4 in half of the seeds, and else 3 or 0.
  fullest = [
    ("25% semi-double", Flower { a: 6, b: 4, c: 4 }),
    ("25% hose-in-hose", Flower { a: 6, b: 6, c: 4 }),
    ("13% double", Flower { a: 6, b: 4, c: 3 }),
    ("6% green rose", Flower { a: 4, b: 4, c: 0 }),
    ("13% peony", Flower { a: 6, b: 6, c: 3 }),
    ("19% green eye", Flower { a: 6, b: 6, c: 0 }),
  ]
  expect tab.texts(css(".prospects h3")) == fullest.map(it => Text(it.0))
  expect tab.texts(css(".prospects .fertility"))
    == ["fertile", "fertile", "fertile", "sterile", "fertile", "sterile"]
  for at, (_, flower) in fullest {
    seed = Genome { ..true_breeding(flower), pigment: (:red, :blue), cut: (:toothed, :smooth) }
    expect seen_in(tab, ".prospects li:nth-child({at + 1})") == likeness_of(seed)
  }
}

test "buds open ring by ring, and the diagram keeps pace with the picture" {
  tab = open_tab("/")
  start_cross(tab, "Mabel", "Albert")
  wait(100ms)
  for open in 0..=7 {
    expect tab.count(css(".tray .layer")) == 9 * open
    expect tab.count(css(".listed")) == open
    expect drawn_organs(tab, ".close-up") == tab.texts(css(".listed"))
    expect tab.count(css(".tray .fertility")) == (if open == 7 { 9 } else { 0 })
    for giveaway in [".tray .contender", ".tray .secret", ".close-up .genes"] {
      expect (tab.count(css(giveaway)) > 0) == (open == 7)
    }

    if open == 2 {
      expect tab.texts(css(".tray .facts")).all(text => text == "5 petals")
    }

    wait(time_for_a_ring)
  }
}

test "buds that are opened early stay open" {
  tab = open_tab("/")
  start_cross(tab, "Mabel", "Albert")
  expect tab.count(css(".tray .bud")) == 9
  tab.click("Open them now")
  wait(1s)
  expect tab.count(css(".bud")) == 0
}

test "a plant is offered only as the parent that it has the organs for" {
  tab = open_tab("/")
  no_pollen = Plant { id: 0, genome: true_breeding(Flower { a: 5, b: 4, c: 2 }) }
  no_center = Plant { id: 1, genome: true_breeding(Flower { a: 5, b: 7, c: 5 }) }
  load_game(tab, spring_garden([no_pollen, no_center]))
  expect tab.texts(css(".bench .fertility")) == ["mother only", "father only"]
  for (name, variety) in [
    ("Mabel", "Ivory button · 44 petals · mother only"),
    ("Albert", "Ivory powder puff · 10 petals · father only"),
  ] {
    tab.click("Look at {name}")
    expect tab.texts(css(".variety")) == [variety]
  }

  expect tab.is_disabled("Mabel as father") and tab.is_disabled("Albert as mother")

  // Each parent's plain copy covers for the other's bold one.
  raise_seedlings(tab, "Mabel", "Albert")
  expect tab.texts(css(".tray .facts"))[..8].all(text => text == "5 petals · fertile")
  expect tab.texts(css(".tray li:first-child .secret")) == ["B7", "C2"]
  expect tab.is_visible("Raised from Mabel × Albert")
}
