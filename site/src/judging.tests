import test_tabs { BrowserTab, css, open_tab }
import ./genome { Genome }
import ./helpers { go_to_show, likeness_of, raise_seedlings, seen_in }
import ./plant { Plant }
import ./save_helpers { heirloom, load_game, open_save, save_of, spring_garden }
import ./stock { classic }

with test_tabs

fn idle_year(tab: BrowserTab) {
  raise_seedlings(tab, "Mabel", "Mabel")
  go_to_show(tab)
  tab.press("escape")
}

test "the judges name each wish two years ahead, in the same words that they judge it by" {
  set_time_limit(2m)
  labels: List<Text> = [
    "Any bloom with 40+ petals", "Any crimson bloom", "A double", "Any bloom with 60+ petals",
    "A plum bloom with 20+ petals", "A peony", "A fringed bloom with 40+ petals", "A golden heart",
    "A dusk bloom with 40+ petals", "A centifolia",
  ]
  tab = open_tab("/")
  for year in 1..=last_year {
    ahead = [year, year + 1, year + 2].filter(it => it <= last_year)
    load_game(tab, spring_garden([heirloom(0)], year: year))
    expect tab.texts(css(".wishes span")) == ahead.map(it => labels[it - 1])
    expect tab.texts(css(".wishes span + small")) == ahead.map(it => classic.wish_of(it).tip())
    raise_seedlings(tab, "Mabel", "Mabel")
    go_to_show(tab)
    expect tab.texts(css(".verdict dt"))[1] == labels[year - 1]
  }
}

test "the show pays for the bench, and the year turns" {
  tab = open_tab("/")
  expect tab.texts(css(".wishes span"))
    == ["Any bloom with 40+ petals", "Any crimson bloom", "A double"]
  raise_seedlings(tab, "Mabel", "Albert")
  tab.click("Go to the show for 31 points")
  expect tab.texts(css(".verdict dd")) == ["31", "missed", "31"]
  tab.click("On to year 2")
  expect tab.texts(css(".standing dd")) == ["2 of 10", "31"]
  expect tab.texts(css(".wishes .current span")) == ["Any crimson bloom"]
  expect tab.is_visible("Its color genes are red + red.")

  // Ivy has no red in her.
  tab.click("Ivy as mother")
  tab.click("Mabel as father")
  expect tab.is_visible("No seed of this cross can win this year's rosette.")
}

test "a prize bloom wins the rosette, and then can't be either parent" {
  tab = open_tab("/")
  raise_seedlings(tab, "Mabel", "Albert")
  champion = tab.texts(css(".tray li:has(.contender) h3"))[0]
  tab.click("Keep {champion}")
  tab.click("Go to the show for 225 points")
  expect tab.texts(css(".verdict dd")) == ["75", "150", "225"]
  expect tab.has_text(css(".verdict figcaption"), champion)
  tab.click("On to year 2")
  expect tab.texts(css(".standing dd")) == ["2 of 10", "225"]
  expect tab.is_disabled("{champion} as mother") and tab.is_disabled("{champion} as father")
}

test "the gardener is warned before the line dies out, and can think again" {
  tab = open_tab("/")
  for _ in 0..2 { idle_year(tab) }
  expect tab.texts(css(".age")) == ["last show", "last show", "last show"]
  raise_seedlings(tab, "Mabel", "Mabel")
  expect tab.count(css(".dying-out")) == 1
  go_to_show(tab)
  tab.click("Back to the bench")
  expect tab.texts(css(".standing dd")) == ["3 of 10", "62"]

  tab.click(css(".tray li:last-child .actions button"))
  expect tab.count(css(".dying-out")) == 0
  go_to_show(tab)
  expect tab.is_visible("That was the last show for Mabel, Albert, Ivy.")
  tab.click("On to year 4")
  expect tab.texts(css(".age")) == ["2 shows"]
}

// No two of these share a form, a color or an edge.
const single = Plant { id: 0, genome: Genome { a: (5, 5), b: (4, 4), c: (5, 5) } }

const crimson_double = Plant {
  id: 1,
  genome: Genome {
    a: (5, 5),
    b: (5, 5),
    c: (3, 3),
    pigment: (:red, :red),
    cut: (:toothed, :smooth),
  },
}

const gold_eye = Plant {
  id: 2,
  genome: Genome {
    a: (7, 7),
    b: (5, 5),
    c: (0, 0),
    pigment: (:yellow, :yellow),
    cut: (:toothed, :toothed),
  },
}

test "the verdict and the parade draw the plant that they name, wherever it stood" {
  set_time_limit(2m)

  // The double wins in year 3. Nothing wins in year 6, so the fullest bloom is shown.
  (year, best, caption, rosettes) = each(
    (3, crimson_double, "‘Albert’ · Crimson double", 1),
    (6, gold_eye, "‘Ivy’ · Gold green eye", 0),
  )
  bench = each([single, crimson_double, gold_eye], [crimson_double, gold_eye, single])
  tab = open_tab("/")
  load_game(tab, spring_garden(bench.map(plant => Plant { ..plant, shows_left: 1 }), year: year))
  raise_seedlings(tab, "Mabel", "Mabel")
  go_to_show(tab)
  tab.click("Show them anyway")
  expect tab.texts(css(".verdict figcaption")) == [caption]
  expect seen_in(tab, ".verdict") == likeness_of(best.genome)
  expect tab.count(css(".verdict .rosette")) == rosettes

  tab.click("See how you did")
  expect tab.texts(css(".parade li")) == ["{best.name()} Year {year} · {best.petals()} petals"]
  expect seen_in(tab, ".parade") == likeness_of(best.genome)
  expect tab.count(css(".parade .won")) == rosettes
  expect tab.texts(css(".result"))
    == [if rosettes == 1 { "246 points and 1 rosette" } else { "96 points and 0 rosettes" }]
}

test "of two winners that are as full, the one that stands first gets the rosette" {
  green_eye = Genome { a: (5, 5), b: (4, 4), c: (0, 0) }
  bench: List<Plant> = [
    single,
    Plant { id: 1, genome: green_eye },
    Plant { id: 2, genome: green_eye },
  ]
  tab = open_save(save_of(spring_garden(bench)))
  raise_seedlings(tab, "Mabel", "Mabel")
  first = each("Albert", "Ivy")
  if first == "Ivy" {
    for move in ["Set Albert aside", "Keep Albert"] { tab.click(move) }
  }

  go_to_show(tab)
  expect tab.texts(css(".verdict dd")) == ["93", "150", "243"]
  expect tab.texts(css(".verdict figcaption")) == ["‘{first}’ · Ivory green eye"]
}

test "the badges and the odds go by this year's wish" {
  // A cross of the double with itself gives only its like.
  (year, contenders, odds) = each(
    (1, "Ivy", "No seed of this cross can win this year's rosette."),
    (3, "Albert", "Chance that a seed suits the judges: 100%"),
    (6, "", "No seed of this cross can win this year's rosette."),
    (7, "Ivy", "No seed of this cross can win this year's rosette."),
  )
  tab = open_tab("/")
  load_game(tab, spring_garden([single, crimson_double, gold_eye], year: year))
  expect tab.texts(css(".potted:has(.contender) h3")).join(", ") == contenders
  tab.click("Albert as mother")
  tab.click("Albert as father")
  expect tab.texts(css(".rosette-odds")) == [odds]
}
