// Where the keyboard's focus is after a choice.
import random
import test_tabs { BrowserTab, css, open_tab, wait }
import ./genome { Genome }
import ./helpers { names_in, open_window, press_at, raise_seedlings }
import ./orders { Order }
import ./plant { Plant }
import ./save_helpers {
  heirloom, load_game, saved_journal, sown_garden, spring_garden, stored_save,
}

with test_tabs

fn is_on_card(tab: BrowserTab, list: Str, name: Str) -> Bool {
  at = names_in(tab, list).find(name) else return false
  tab.is_focused(css(".{list} > li:nth-child({at + 1})"))
}

test "the lens leaves the focus on its card, and keeping a plant passes it to the next or the last" {
  tab = open_tab("/")
  raise_seedlings(tab, "Mabel", "Albert")
  tab.press_in("Use the lens on Gus", "enter")
  expect is_on_card(tab, "tray", "Gus")
  for _ in 0..2 { tab.press("tab") }
  expect tab.is_focused("Keep Gus")

  for _ in 0..2 { tab.press("enter") }
  expect names_in(tab, "bench") == ["Mabel", "Albert", "Ivy", "Gus"]
  expect is_on_card(tab, "tray", "Pippin")

  tab.press_in("Keep Thimble", "enter")
  expect is_on_card(tab, "tray", "Pippin") and names_in(tab, "tray").last() == "Pippin"
}

test "setting a plant aside passes the focus to the next card, the last, or the empty bench" {
  tab = open_tab("/")
  raise_seedlings(tab, "Mabel", "Albert")
  tab.press_in("Set Albert aside", "enter")
  expect is_on_card(tab, "bench", "Ivy")
  tab.press_in("Set Ivy aside", "enter")
  expect is_on_card(tab, "bench", "Mabel")
  tab.press_in("Set Mabel aside", "enter")
  expect tab.is_focused(css(".bench"))
}

test "keeping the tray's only plant leaves the focus on the empty tray" {
  tab = open_tab("/")
  load_game(tab, sown_garden([], tray: [heirloom(0)]))
  tab.press_in("Keep Mabel", "enter")
  expect tab.count(css(".tray:focus")) == 1
}

test "the focus stays on a seedling's card, whether or not the lens moves it up the order" {
  set_time_limit(2m)
  mother = Genome { a: (5, 5), b: (5, 5), c: (5, 5) }
  bench: List<Plant> = [
    Plant { id: 0, genome: mother },
    Plant { id: 1, genome: Genome { ..mother, b: (5, 6) } },
  ]
  tab = open_tab("/")
  var hidden = Set<Int>()
  for _ in 0..8 {
    load_game(tab, spring_garden(bench))
    raise_seedlings(tab, "Mabel", "Albert")
    tab.click("Best carriers")
    expect names_in(tab, "tray")[0] == "Thimble"
    expect tab.texts(css(".promise"))
      == [Text("promises 31")] + List.filled(8, Text("promises 5 or more"))
    expect tab.texts(css(".tray .secrets"))[1..].all(chips => chips == "hides B6?")
    expect tab.texts(css(".tray .facts"))[1..].all(facts => facts.starts_with("5 petals"))

    tab.press_in("Use the lens on Pippin", "enter")
    reach = saved_journal(tab).garden.tray[7].genome.carried(:b)
    (at, figure) = if reach == 6 { (1, "promises 10") } else { (8, "promises 5") }
    expect names_in(tab, "tray")[at] == "Pippin" and tab.texts(css(".promise"))[at] == figure
    expect is_on_card(tab, "tray", "Pippin")
    hidden.add(reach)
  }

  expect hidden.size == 2
}

// Each enabled button on a list's cards, with its card's name. They're read from the page, so a new
// kind is tried too.
fn choices_in(tab: BrowserTab, list: Str) -> List<(Text, Text)> {
  var found = List<(Text, Text)>()
  for at, name in names_in(tab, list) {
    buttons = ".{list} > li:nth-child({at + 1}) .actions button"
    for nth in 1..=tab.count(css(buttons)) {
      target = css("{buttons}:nth-child({nth})")
      if tab.is_enabled(target) { found.push((name, tab.name_of(target))) }
    }
  }

  found
}

test "in any order, each choice by keyboard makes one move, and leaves the focus in its place" {
  set_time_limit(2m)
  (order, seed) = (each(Order.all), each(0..4))
  var rng = random.new(seed)
  tab = open_tab("/")
  raise_seedlings(tab, "Mabel", ["Albert", "Ivy"][seed % 2])
  tab.click(order.label)
  for _ in 0..20 {
    list = if names_in(tab, "bench").size > rng.below(5) { "bench" } else { "tray" }
    choices = choices_in(tab, list)
    (name, button) = choices[rng.below(choices.size)]
    (earlier, key) = (names_in(tab, list), ["enter", "space"][rng.below(2)])
    at = earlier.find(name) else panic("it has a card")
    tab.press_in(button, key)
    saved = stored_save(tab)
    tab.press(key)
    expect stored_save(tab) == saved

    if button.contains("lens") {
      expect is_on_card(tab, list, name)
    } else if (earlier.get(at + 1) else earlier[..at].last()) is some(heir) {
      expect is_on_card(tab, list, heir)
    } else {
      expect tab.is_focused(css(".{list}"))
    }
  }
}

// The lens moves a seedling that hides a lot from the end of this tray to its start.
fn open_sorted_tray(width: Int, height: Int, is_touch: Bool) -> BrowserTab {
  tab = open_window(width, height, is_touch: is_touch)
  parent = heirloom(0)
  bench = List.filled_by(4, id => Plant { ..parent, id, is_known: id < 3 })
  tray = List.filled_by(9, at => Plant { ..parent, id: 4 + at, is_known: false })
  load_game(tab, sown_garden(bench, tray: tray))
  tab.click("Best carriers")
  tab
}

// Scrolls the rest of the button's card out of the window, if the page is long enough.
fn scroll_to_top(tab: BrowserTab, button: Str) {
  tab.focus(button)
  tab.scroll_by(button, 0.0, tab.bounding_box(button).y - 40.0)
  wait(1s)
}

const far_choices: List<Text> = [
  "Use the lens on Wren",
  "Use the lens on Edie",
  "Use the lens on Gus",
  "Use the lens on Alder",
  "Keep Wren",
  "Keep Cora",
  "Set Ivy aside",
  "Set Alder aside",
]

test "a choice by touch or mouse doesn't scroll the page" {
  set_time_limit(3m)
  (width, height, is_touch) = each((390, 500, true), (900, 320, false))
  button = each(far_choices)
  tab = open_sorted_tray(width, height, is_touch)
  scroll_to_top(tab, button)
  (page, saved) = (tab.bounding_box(css("html")), stored_save(tab))
  tray = tab.bounding_box(css(".tray"))
  press_at(tab, tab.bounding_box(button), is_touch: is_touch)
  wait(1s)
  expect stored_save(tab) != saved

  // The browser holds the tray still if the bench changes size, and can't scroll past the end.
  now = tab.bounding_box(css("html"))
  is_cut_short = now.height < page.height and (now.y + now.height - F64(height)).abs() < 1.0
  expect now.y == page.y or (tab.bounding_box(css(".tray")).y - tray.y).abs() < 1.0 or is_cut_short
}

test "after a choice by keyboard, the card that has the focus is in sight" {
  set_time_limit(3m)
  (width, height) = each((390, 500), (900, 320))
  button = each(far_choices)
  tab = open_sorted_tray(width, height, false)
  scroll_to_top(tab, button)
  tab.press("enter")
  wait(1s)
  card = tab.bounding_box(css("li:focus"))
  expect card.y > -1.0 and card.y + card.height < F64(height) + 1.0
  expect not card.overlaps(tab.bounding_box(css(".wanted")))
}
