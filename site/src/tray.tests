import test_tabs { BrowserTab, css, open_tab, wait }
import ./flower { Flower }
import ./genome { Genome }
import ./helpers {
  clear_bench, go_to_show, names_in, open_window, raise_seedlings, start_cross, true_breeding,
}
import ./plant { Plant }
import ./save_helpers { heirloom, load_game, open_save, save_of, saved_journal, spring_garden }
import ./shows { Year }

with test_tabs

test "a full bench takes no more until a plant is set aside, which can be undone" {
  tab = open_tab("/")
  raise_seedlings(tab, "Mabel", "Albert")
  tab.click("Keep Alder")
  tab.click("Keep Basil")
  expect tab.is_disabled("Keep Cora") and tab.is_visible("The bench is full")
  tab.click("Set Ivy aside")
  expect tab.is_visible("Room for 1 more plant")
  tab.click("Keep Cora")
  tab.click("Set Alder aside")
  tab.click("Keep Ivy")
  expect names_in(tab, "bench") == ["Mabel", "Albert", "Basil", "Cora", "Ivy"]
  expect names_in(tab, "tray") == ["Dot", "Edie", "Finch", "Gus", "Pippin", "Thimble", "Alder"]
}

fn heading_and_hint(tab: BrowserTab) -> List<Text> { tab.texts(css(".toolbar :is(h2, .hint)")) }

test "the advice follows the bench as it fills, and moves on in the spring" {
  tab = open_tab("/")
  raise_seedlings(tab, "Mabel", "Albert")
  expect heading_and_hint(tab)
    == ["Room for 2 more plants", "Keep blooms to show, and carriers to breed. The rest go."]
  for name in ["Alder", "Basil"] { tab.click("Keep {name}") }
  expect heading_and_hint(tab)
    == ["The bench is full", "Set a plant aside to make room for another."]

  go_to_show(tab)
  tab.click("On to year 2")
  expect heading_and_hint(tab)[1]
    == "You get one cross a year. A fertile plant can be both parents."
}

fn open_fading_singles(count: Int, year: Year) -> BrowserTab {
  single = true_breeding(Flower { a: 5, b: 4, c: 5 })
  bench = List.filled_by(count, id => Plant { id, genome: single, shows_left: 1 })
  tab = open_save(save_of(spring_garden(bench, year: year)))
  raise_seedlings(tab, "Mabel", "Albert")
  tab
}

test "in year 9, the warning that the line will end comes before the advice for a full bench" {
  tab = open_fading_singles(5, 9)
  expect names_in(tab, "tray").size == 8
  expect heading_and_hint(tab)
    == ["The bench is full", "Keep a mother and a father for next year, or the line ends."]
}

test "in year 10 there's no gift and no warning, and the show is held with no question" {
  tab = open_fading_singles(2, 10)
  expect names_in(tab, "tray").size == 8 and tab.count(css(".tag")) == 0
  expect heading_and_hint(tab)[1] == "This is the last show, so keep only the best."
  go_to_show(tab)
  expect tab.texts(css("dialog h2")) == ["The show of year 10"]
}

test "the lens settles three seedlings' secrets, in the tray or on the bench" {
  tab = open_tab("/")
  raise_seedlings(tab, "Mabel", "Albert")
  tab.click("Keep Alder")
  expect tab.texts(css(".genes li"))[0] == "A reaches 5 rings, may hide 7 (50%)"
  expect tab.texts(css(".bench .unsure")).has("A7?")
  tab.click("Use the lens on Alder")
  expect tab.count(css(".bench .unsure")) == 0 and not tab.has_text(css(".genes"), "may hide")
  expect tab.is_visible("2 looks left")
  tab.click("Use the lens on Basil")
  tab.click("Use the lens on Cora")
  expect tab.is_visible("0 looks left") and tab.is_disabled("Use the lens on Dot")
}

test "a kept seedling's question marks are gone by spring, and stay gone after the next sowing" {
  tab = open_tab("/")
  raise_seedlings(tab, "Mabel", "Albert")
  tab.click("Keep Alder")
  expect tab.count(css(".bench .unsure")) > 0
  go_to_show(tab)
  tab.click("On to year 2")
  expect tab.count(css(".bench .unsure")) == 0
  chips = tab.texts(css(".bench .secrets"))

  raise_seedlings(tab, "Mabel", "Albert")
  expect tab.texts(css(".bench .secrets")) == chips
  expect tab.count(css(".tray .unsure")) > 0 and not tab.is_visible("Use the lens on Alder")
}

test "nothing can be moved, examined or shown while it's in bud" {
  tab = open_tab("/")
  start_cross(tab, "Mabel", "Albert")
  for button in [
    "Keep Alder",
    "Set Ivy aside",
    "Use the lens on Alder",
    "Go to the show for 31 points",
  ] {
    expect tab.is_disabled(button)
  }
}

test "while the buds are shut, no room can tell one pod from another" {
  set_time_limit(2m)
  (mother, father) = each(("Mabel", "Albert"), ("Mabel", "Ivy"), ("Ivy", "Ivy"))
  tabs = ["one", "other"].map(browser => open_tab("/", browser: browser))
  for tab in tabs { start_cross(tab, mother, father) }
  pods = tabs.map(tab => saved_journal(tab).garden.tray.map(plant => plant.flower()))
  expect pods[0] != pods[1]

  for button in ["Look at Cora", "Most petals", "Best carriers", "Signals", "Album"] {
    for tab in tabs { tab.click(button) }
    expect tabs[0].screen() == tabs[1].screen()
    expect tabs[0].count(css("*")) == tabs[1].count(css("*"))
  }
}

test "at 1280 by 800, this year's wish is in sight from the tray, however full that is" {
  set_time_limit(2m)
  tab = open_window(1280, 800, is_touch: false, is_still: true)
  bench = List.filled_by(5, id => Plant { ..heirloom(0), id })
  load_game(tab, spring_garden(bench, year: 8, plot: :numbered(27)))
  raise_seedlings(tab, "Mabel", "Albert")
  for name in names_in(tab, "bench")[..each(0, 5)] { tab.click("Set {name} aside") }
  expect tab.texts(css(".wanted")) == [
    "Garden 27, year 8: A double. Three rings of petals, sepals at the rim and nowhere else, and fully fertile.",
  ]

  expect_wish_in_sight(tab)
}

test "at 1280 by 800, the wish is in sight even when the seedlings' chips take two lines" {
  set_time_limit(2m)
  tab = open_window(1280, 800, is_touch: false, is_still: true)
  mother = true_breeding(Flower { a: 3, b: 3, c: 5 })
  father = Genome { a: (6, 7), b: (5, 6), c: (2, 3) }
  bench = List.filled_by(5, id => Plant { id, genome: if id == 0 { mother } else { father } })
  load_game(tab, spring_garden(bench, year: 5))
  raise_seedlings(tab, "Mabel", "Albert")
  clear_bench(tab)
  expect tab.texts(css(".tray .secrets"))[0] == "hides A6/7? B5/6? C2/3?"
  expect_wish_in_sight(tab)
}

// Looks from the bottom of the tray, in each order.
fn expect_wish_in_sight(tab: BrowserTab) {
  for order in ["As sown", "Most petals", "Best carriers"] {
    tab.click(order)
    tab.scroll_by(css(".tray li:last-child"), 0.0, 2000.0)
    wait(1s)
    (wishes, wanted) = (tab.bounding_box(css(".wishes")), tab.bounding_box(css(".wanted")))
    expect wishes.y + wishes.height < 0.0
    expect wanted.y >= 0.0 and wanted.y + wanted.height <= 800.0
  }
}
