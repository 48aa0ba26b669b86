import test_tabs { BrowserTab, css, open_tab }
import ./garden { garden_of }
import ./genome { Genome }
import ./helpers { clear_bench, go_to_show, raise_seedlings, start_garden }
import ./plant { Plant }
import ./save_helpers { save_of, saved_journal, store_save }
import ./shows { Show }

with test_tabs

test "a game of ten years ends with the sum of its shows, which becomes the score to beat" {
  set_time_limit(2m)
  tab = open_tab("/")
  var parent: Text = "Mabel", total = 0, shown = List<Text>()
  for year in 1..=10 {
    raise_seedlings(tab, parent, parent)
    clear_bench(tab)
    parent = tab.texts(css(".tray li:not(:has(.sterile, .halved)) h3"))[0]
    tab.click("Keep {parent}")
    shown.push(parent)
    go_to_show(tab)
    total += tab.texts(css(".total dd"))[0].to_int() else panic("the total is a number")
    if year < 10 { tab.click("On to year {year + 1}") } else { tab.click("See how you did") }
  }

  expect tab.is_visible("You carried the line through all 10 years.")
  expect tab.texts(css(".result"))[0].starts_with("{total} points")
  expect tab.texts(css(".parade h3")) == shown

  tab.click("Start a new line")
  tab.click("This garden again")
  raise_seedlings(tab, "Mabel", "Albert")
  clear_bench(tab)
  go_to_show(tab)
  tab.click("Show them anyway")
  tab.click("See how you did")
  expect tab.is_visible("With no pair left to cross, your line ended after 1 year.")
  expect tab.texts(css(".standing dd")) == ["1 of 10", "0"]
  expect tab.is_visible("0 points and 0 rosettes") and tab.is_visible("Weekend potterer")
  expect tab.is_visible("“Keen grower” starts at 1,200. Your best before this was {total}.")
}

// Stands in for a game that has ended with this score, in the garden that the tab is in.
fn end_with(tab: BrowserTab, score: Int) {
  played = saved_journal(tab)

  // This has five petals, and wins no rosette in these gardens' first year.
  plain = Plant { id: 0, genome: Genome { a: (5, 5), b: (4, 4), c: (5, 5) } }
  shows: List<Show> = [Show { year: 1, plants: List.filled(score / 5, plain) }]
  store_save(tab, save_of(garden_of([], shows: shows, plot: played.garden.plot), rest: played))
  expect tab.texts(css(".result"))[0].starts_with("{score} points")
}

fn earlier_best(tab: BrowserTab) -> Text? {
  Text(try tab.texts(css(".ending > .hint"))[1].cut_text("Your best before this was ").1)
}

test "each garden has its own score to beat, and they share the album" {
  set_time_limit(2m)
  tab = open_tab("/")
  store_save(tab, `{"record":1200}`)
  start_garden(tab, "27")
  var forms = Set<Text>()
  for (score, best, next) in [
    (900, none, "This garden again"),
    (700, some("900."), "This garden again"),
    (100, some("900."), "The classic"),
    (800, some("1,200."), "This garden again"),
  ] {
    raise_seedlings(tab, "Mabel", "Ivy")
    for seedling in saved_journal(tab).garden.tray[..8] { forms.add(seedling.form()?.name else "") }
    end_with(tab, score)
    expect earlier_best(tab) == best.map(it => Text(it))
    tab.click("Start a new line")
    expect not tab.has_text(css("dialog"), "You'll lose")
    tab.click(next)
  }

  tab.click("Album")
  expect tab.is_visible("{forms.size} of 12 forms raised")
}
