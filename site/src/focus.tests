// Where the keyboard's focus is after a choice.
import test_tabs { BrowserTab, css, open_tab }
import ./genome { Genome }
import ./helpers { load_game, raise_seedlings, saved_journal }
import ./plant { Plant }

with test_tabs

fn names_in(tab: BrowserTab, list: Str) -> List<Text> { tab.texts(css(".{list} h3")) }

fn is_on_card(tab: BrowserTab, list: Str, name: Str) -> Bool {
  at = names_in(tab, list).find(name) else return false
  tab.is_focused(css(".{list} > li:nth-child({at + 1})"))
}

test "the lens leaves the focus on its card, and keeping a plant passes it to the next or the last" {
  tab = open_tab("/")
  raise_seedlings(tab, "Mabel", "Albert")
  tab.press_in("Use the lens on Gus", "enter")
  expect is_on_card(tab, "tray", "Gus")
  for _ in 0..2 { tab.press("tab") }
  expect tab.is_focused("Keep Gus")

  for _ in 0..2 { tab.press("enter") }
  expect names_in(tab, "bench") == ["Mabel", "Albert", "Ivy", "Gus"]
  expect is_on_card(tab, "tray", "Pippin")

  tab.press_in("Keep Thimble", "enter")
  expect is_on_card(tab, "tray", "Pippin") and names_in(tab, "tray").last() == "Pippin"
}

test "setting a plant aside passes the focus to the next card, the last, or the empty bench" {
  tab = open_tab("/")
  raise_seedlings(tab, "Mabel", "Albert")
  tab.press_in("Set Albert aside", "enter")
  expect is_on_card(tab, "bench", "Ivy")
  tab.press_in("Set Ivy aside", "enter")
  expect is_on_card(tab, "bench", "Mabel")
  tab.press_in("Set Mabel aside", "enter")
  expect tab.is_focused(css(".bench"))
}

test "the focus stays on a seedling's card, whether or not the lens moves it up the order" {
  set_time_limit(2m)
  mother = Genome { a: (5, 5), b: (5, 5), c: (5, 5) }
  tab = open_tab("/")
  var hidden = Set<Int>()
  for _ in 0..8 {
    load_game(tab, [
      Plant { id: 0, genome: mother },
      Plant { id: 1, genome: Genome { ..mother, b: (5, 6) } },
    ])
    raise_seedlings(tab, "Mabel", "Albert")
    tab.click("Best carriers")
    expect names_in(tab, "tray")[0] == "Thimble"
    expect tab.texts(css(".promise"))
      == [Text("promises 31")] + List.filled(8, Text("promises 5 or more"))
    expect tab.texts(css(".tray .secrets"))[1..].all(chips => chips == "hides B6?")
    expect tab.texts(css(".tray .facts"))[1..].all(facts => facts.starts_with("5 petals"))

    tab.press_in("Use the lens on Pippin", "enter")
    reach = saved_journal(tab).garden.tray[7].genome.carried(:b)
    (at, figure) = if reach == 6 { (1, "promises 10") } else { (8, "promises 5") }
    expect names_in(tab, "tray")[at] == "Pippin" and tab.texts(css(".promise"))[at] == figure
    expect is_on_card(tab, "tray", "Pippin")
    hidden.add(reach)
  }

  expect hidden.size == 2
}
