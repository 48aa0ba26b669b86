import test_tabs { BrowserTab, css, open_tab }
import ./helpers { go_to_show, heirloom, load_game, raise_seedlings }

with test_tabs

fn idle_year(tab: BrowserTab) {
  raise_seedlings(tab, "Mabel", "Mabel")
  go_to_show(tab)
  tab.press("escape")
}

test "the judges name each wish two years ahead, in the same words that they judge it by" {
  labels: List<Text> = [
    "Any bloom with 40+ petals", "Any crimson bloom", "A double", "Any bloom with 60+ petals",
    "A plum bloom with 20+ petals", "A peony", "A fringed bloom with 40+ petals", "A golden heart",
    "A dusk bloom with 40+ petals", "A centifolia",
  ]
  tab = open_tab("/")
  for year in 1..=last_year {
    ahead = [year, year + 1, year + 2].filter(it => it <= last_year)
    load_game(tab, [heirloom(0)], year: year)
    expect tab.texts(css(".wishes span")) == ahead.map(it => labels[it - 1])
    expect tab.texts(css(".wishes span + small")) == ahead.map(it => wish_of(it).tip())
    raise_seedlings(tab, "Mabel", "Mabel")
    go_to_show(tab)
    expect tab.texts(css(".verdict dt"))[1] == labels[year - 1]
  }
}

test "the show pays for the bench, and the year turns" {
  tab = open_tab("/")
  expect tab.texts(css(".wishes span"))
    == ["Any bloom with 40+ petals", "Any crimson bloom", "A double"]
  raise_seedlings(tab, "Mabel", "Albert")
  tab.click("Go to the show for 31 points")
  expect tab.texts(css(".verdict dd")) == ["31", "missed", "31"]
  tab.click("On to year 2")
  expect tab.texts(css(".standing dd")) == ["2 of 10", "31"]
  expect tab.texts(css(".wishes .current span")) == ["Any crimson bloom"]
  expect tab.is_visible("Its color genes are red + red.")

  // Ivy has no red in her.
  tab.click("Ivy as mother")
  tab.click("Mabel as father")
  expect tab.is_visible("No seed of this cross can win this year's rosette.")
}

test "a prize bloom wins the rosette, and then can't be either parent" {
  tab = open_tab("/")
  raise_seedlings(tab, "Mabel", "Albert")
  champion = tab.texts(css(".tray li:has(.contender) h3"))[0]
  tab.click("Keep {champion}")
  tab.click("Go to the show for 225 points")
  expect tab.texts(css(".verdict dd")) == ["75", "150", "225"]
  expect tab.has_text(css(".verdict figcaption"), champion)
  tab.click("On to year 2")
  expect tab.is_disabled("{champion} as mother") and tab.is_disabled("{champion} as father")
}

test "the gardener is warned before the line dies out, and can think again" {
  tab = open_tab("/")
  for _ in 0..2 { idle_year(tab) }
  expect tab.texts(css(".age")) == ["last show", "last show", "last show"]
  raise_seedlings(tab, "Mabel", "Mabel")
  expect tab.count(css(".dying-out")) == 1
  go_to_show(tab)
  tab.click("Back to the bench")
  expect tab.texts(css(".standing dd")) == ["3 of 10", "62"]

  tab.click(css(".tray li:last-child .actions button"))
  expect tab.count(css(".dying-out")) == 0
  go_to_show(tab)
  expect tab.is_visible("That was the last show for Mabel, Albert, Ivy.")
  tab.click("On to year 4")
  expect tab.texts(css(".age")) == ["2 shows"]
}
