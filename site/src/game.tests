import test_tabs { BrowserTab, css, open_tab, wait }
import ./genome { Genome }
import ./helpers {
  buttons_of, clear_bench, go_to_show, names_in, open_window, raise_seedlings, start_cross,
}
import ./save_helpers {
  heirloom, load_game, save_of, saved_journal, sown_garden, spring_garden, store_save,
}

with test_tabs

test "README.md's first year runs as shown, whether or not the pod has a green eye" {
  set_time_limit(3m)
  tab = open_tab("/")
  var totals = Set<Int>()
  for _ in 0..30 {
    expect tab.texts(css(".wishes .current span")) == ["Any bloom with 40+ petals"]
    for button in ["Mabel as mother", "Albert as father"] { tab.click(button) }
    expect tab.is_visible("25% green eye")
    for button in ["Sow 8 seeds", "Open them now"] { tab.click(button) }
    expect names_in(tab, "tray")[8..] == ["Thimble"]
    expect tab.attribute(css(".tag"), "data-tip") == "From the vicar"
    tab.click("Keep Thimble")
    expect tab.is_visible("Go to the show for 36 points")

    green_eyes = tab.texts(css(".tray li:has(.contender) h3"))
    expect tab.texts(css(".tray li:has(.contender) .facts")).all(it => it == "44 petals · sterile")
    if green_eyes.first() is some(name) { tab.click("Keep {name}") }
    points = if green_eyes.is_empty() { 36 } else { 230 }
    for button in ["Go to the show for {points} points", "On to year 2"] { tab.click(button) }
    expect tab.texts(css(".standing dd")) == ["2 of 10", "{points}"]
    totals.add(points)
    if totals.size == 2 { break }
    for button in ["Start over", "This garden again"] { tab.click(button) }
  }

  expect totals.size == 2
}

test "a reload keeps the same seedlings, bench and looks" {
  tab = open_tab("/")
  raise_seedlings(tab, "Mabel", "Albert")
  tab.click("Keep Cora")
  tab.click("Use the lens on Dot")
  cards = tab.texts(css(".bench li, .tray li"))
  tab.reload()
  expect tab.texts(css(".bench li, .tray li")) == cards
  expect tab.is_visible("2 looks left")
}

fn seeds_sown(tab: BrowserTab) -> List<Genome> {
  raise_seedlings(tab, "Mabel", "Albert")
  saved_journal(tab).garden.tray[..8].map(plant => plant.genome)
}

test "the same cross gives new seeds in each year, in each game, and after a reload" {
  set_time_limit(2m)
  tab = open_tab("/")
  var pods = List<List<Genome>>()
  for game in 0..6 {
    pods.push(seeds_sown(tab))
    go_to_show(tab)
    tab.click("On to year 2")
    pods.push(seeds_sown(tab))
    tab.click("Start over")
    tab.click("This garden again")
    if game >= 3 { tab.reload() }
  }

  expect Set.of(pods).size == 12
}

test "starting over asks first, even while the buds are opening" {
  tab = open_tab("/")
  start_cross(tab, "Mabel", "Albert")
  tab.click("Start over")
  tab.click("Keep playing")
  expect tab.count(css(".tray li")) == 9
  tab.click("Start over")
  tab.click("This garden again")
  expect tab.count(css(".tray li, .bud")) == 0 and tab.is_visible("Choose a mother and a father")
}

test "starting over asks first while every plant is in the tray" {
  tab = open_tab("/")
  raise_seedlings(tab, "Mabel", "Albert")
  clear_bench(tab)
  tab.click("Start over")
  tab.click("Keep playing")
  expect tab.count(css(".tray li")) == 12
}

test "two tabs play one game, and a stale answer in one doesn't hold another year's show" {
  one = open_tab("/")
  other = open_tab("/")
  other.click("Ivy as mother")
  raise_seedlings(one, "Mabel", "Albert")
  clear_bench(other)
  go_to_show(other)
  expect other.is_visible("Show them anyway")

  one.click("Keep Ivy")
  go_to_show(one)
  one.click("On to year 2")
  raise_seedlings(one, "Ivy", "Ivy")
  wait(1s)
  expect not other.is_visible("Show them anyway")
  expect other.texts(css(".standing dd")) == ["2 of 10", "13"]
  expect other.texts(css(".tray li")) == one.texts(css(".tray li"))
}

test "an old offer to start over can't clear what has since been bred in another tab" {
  one = open_tab("/")
  other = open_tab("/")
  other.click("Start over")
  expect other.is_visible("This garden again")

  raise_seedlings(one, "Mabel", "Albert")
  go_to_show(one)
  wait(1s)
  expect not other.is_visible("This garden again")
  expect other.texts(css(".standing dd")) == ["2 of 10", "31"]

  // It can still be asked for afresh.
  other.click("Start over")
  other.click("This garden again")
  expect one.texts(css(".standing dd")) == ["1 of 10", "0"]
}

test "whatever a press opens is withdrawn when another tab changes the garden" {
  set_time_limit(3m)
  last = Plant { ..heirloom(0), shows_left: 1 }
  start = each(spring_garden([last]), sown_garden([heirloom(0)]), sown_garden([last]))
  tab = open_window(each(1280, 390), 800, is_touch: false)
  load_game(tab, start)
  var dialogs = 0
  for button in buttons_of(tab) {
    load_game(tab, start)
    tab.click(button)
    dialogs += tab.count(css("dialog"))

    store_save(tab, save_of(spring_garden([heirloom(1)])))
    wait(1s)
    expect tab.texts(css("dialog")) == []
    expect saved_journal(tab).garden.bench == [heirloom(1)]
  }

  expect dialogs > 0
}

test "random play never breaks the page" {
  set_time_limit(5m)
  open_tab("/").run_random_steps(300)
}
