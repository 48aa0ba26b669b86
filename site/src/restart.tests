import test_tabs { BrowserTab, css, open_tab, wait }
import ./helpers { clear_bench, go_to_show, likeness_of, raise_seedlings, seen_in, start_garden }
import ./numbered { stock_of }
import ./plot { Plot }
import ./save_helpers { heirloom, load_game, saved_journal, spring_garden, stored_save }

with test_tabs

fn garden_shown(tab: BrowserTab) -> Text { tab.texts(css(".plot")).join("|") }

test "every room says which garden it's in, and each choice leads where it says" {
  tab = open_tab("/")
  expect garden_shown(tab) == "Classic garden"
  start_garden(tab, "27")
  for room in ["Signals", "Album", "Glasshouse"] {
    tab.click(room)
    expect garden_shown(tab) == "Garden 27"
  }

  raise_seedlings(tab, "Mabel", "Albert")
  (choice, title) = each(("This garden again", "Garden 27"), ("The classic", "Classic garden"))
  tab.click("Start over")
  expect tab.has_text(css("dialog"), "You're in garden 27. You'll lose these plants")
  tab.click(choice)
  expect garden_shown(tab) == title and tab.count(css(".tray li, dialog")) == 0
}

test "anything but a number from 1 to 999 is refused, and backing out leaves the game as it was" {
  tab = open_tab("/")
  load_game(tab, spring_garden([heirloom(1)], year: 3))
  (save, screen) = (stored_save(tab), tab.screen())
  tab.click("Start over")
  for typed in ["", "0", "1000", "2.5", "-4", "abc"] {
    tab.type("Garden number", typed)
    expect not tab.has_text(css("dialog"), "whole number")
    tab.click("Start that garden")
    expect tab.texts(css("dialog [role=alert]"))
      == ["A garden's number is a whole number from 1 to 999."]
  }

  if each(true, false) { tab.click("Keep playing") } else { tab.press("escape") }
  expect stored_save(tab) == save and tab.screen() == screen
}

test "a typed number starts that garden, with its heirlooms and its first three wishes" {
  (typed, number) = each(("1", 1), ("999", 999), (" 027 ", 27))
  tab = open_tab("/")
  load_game(tab, spring_garden([heirloom(1)], year: 3))
  tab.click("Start over")
  tab.type("Garden number", typed)
  tab.press("enter")
  expect garden_shown(tab) == "Garden {number}"
  expect tab.texts(css(".standing dd")) == ["1 of 10", "0"]

  fixed = stock_of(:numbered(number))
  expect tab.texts(css(".wishes span")) == fixed.wishes[..3].map(wish => wish.label())
  for at, genome in fixed.heirlooms {
    expect seen_in(tab, ".potted:nth-child({at + 1})") == likeness_of(genome)
  }

  expect tab.has_text(css(".toolbar"), "Try Mabel with Albert.")
  for name in ["Mabel", "Albert"] {
    expect tab.texts(css(".potted", showing: name))[0].contains("C0")
  }
}

test "each surprise is a new numbered garden" {
  tab = open_tab("/")
  start_garden(tab, "27")
  var seen: List<Plot> = [:numbered(27)]
  for _ in 0..5 {
    for button in ["Start over", "A surprise"] { tab.click(button) }
    plot = saved_journal(tab).garden.plot
    expect plot != :classic and not seen.has(plot) and garden_shown(tab) == plot.title()
    seen.push(plot)
  }
}

test "two browsers in one garden get the same wishes and gifts each year, but their own seeds" {
  set_time_limit(3m)
  fixed = stock_of(:numbered(27))
  var first_pods = Set<List<Text>>()
  for at, browser in ["one", "other"] {
    tab = open_tab("/", browser: browser)
    start_garden(tab, "27")
    var parents: (Text, Text) = ("Mabel", "Albert")
    for year in 1..=10 {
      expect tab.texts(css(".wishes span"))
        == fixed.wishes[year - 1..min(year + 2, 10)].map(wish => wish.label())
      raise_seedlings(tab, parents.0, parents.1)
      if year == 1 { first_pods.add(tab.texts(css(".tray li"))) }
      expect saved_journal(tab).garden.tray[8..].map(plant => plant.genome)
        == fixed.gifts[min(year - 1, 8)..min(year, 8)].map(gift => gift.genome)

      // One browser keeps the first fertile plant, and the other keeps the last.
      clear_bench(tab)
      fertile = tab.texts(css(".tray li:not(:has(.sterile, .halved)):nth-child(-n + 8) h3"))
      kept = fertile[at * (fertile.size - 1)]
      tab.click("Keep {kept}")
      parents = (kept, kept)
      go_to_show(tab)
      expect tab.texts(css(".verdict dt"))[1] == fixed.wishes[year - 1].label()
      tab.press("escape")
    }
  }

  expect first_pods.size == 2
}

test "a reload stays in its garden, and another tab follows and drops its own offer" {
  (one, other) = (open_tab("/"), open_tab("/"))
  other.click("Start over")
  start_garden(one, "27")
  wait(1s)
  expect garden_shown(other) == "Garden 27" and other.count(css("dialog")) == 0
  one.reload()
  expect garden_shown(one) == "Garden 27"
  expect one.texts(css(".wishes, .bench")) == other.texts(css(".wishes, .bench"))
}
