import test_tabs { BrowserTab, css, open_tab }
import ./garden { Garden, garden_of }
import ./genome { Genome }
import ./helpers { clear_bench, go_to_show, raise_seedlings, start_garden }
import ./plant { Plant }
import ./save_helpers { open_save, save_of, saved_journal, store_save, stored_save }
import ./shows { Show }

with test_tabs

test "a game of ten years ends with the sum of its shows, which becomes the score to beat" {
  set_time_limit(2m)
  tab = open_tab("/")
  var parent: Text = "Mabel", total = 0, shown = List<Text>()
  for year in 1..=10 {
    raise_seedlings(tab, parent, parent)
    clear_bench(tab)
    parent = tab.texts(css(".tray li:not(:has(.sterile, .halved)) h3"))[0]
    tab.click("Keep {parent}")
    shown.push(parent)
    go_to_show(tab)
    total += tab.texts(css(".total dd"))[0].to_int() else panic("the total is a number")
    if year < 10 { tab.click("On to year {year + 1}") } else { tab.click("See how you did") }
  }

  expect tab.is_visible("You carried the line through all 10 years.")
  expect tab.texts(css(".result"))[0].starts_with("{total} points")
  expect tab.texts(css(".parade h3")) == shown

  tab.click("Start a new line")
  tab.click("This garden again")
  raise_seedlings(tab, "Mabel", "Albert")
  clear_bench(tab)
  go_to_show(tab)
  tab.click("Show them anyway")
  tab.click("See how you did")
  expect tab.is_visible("With no pair left to cross, your line ended after 1 year.")
  expect tab.texts(css(".standing dd")) == ["1 of 10", "0"]
  expect tab.is_visible("0 points and 0 rosettes") and tab.is_visible("Weekend potterer")
  expect tab.is_visible("“Keen grower” starts at 1,200. Your best before this was {total}.")
}

test "an empty bench earns nothing and has no flower, and a new line can be put off" {
  tab = open_tab("/")
  raise_seedlings(tab, "Mabel", "Albert")
  clear_bench(tab)
  go_to_show(tab)
  tab.click("Show them anyway")
  expect tab.texts(css(".verdict dd")) == ["0", "missed", "0"]
  expect tab.count(css(".verdict :is(figure, .bloom)")) == 0
  tab.click("See how you did")
  expect tab.count(css(".parade")) == 1 and tab.count(css(".parade li")) == 0

  (save, ending) = (stored_save(tab), tab.screen())
  tab.click("Start a new line")
  expect tab.texts(css("dialog h2")) == ["Start a new line?"]
  tab.click("Not yet")
  expect stored_save(tab) == save and tab.screen() == ending
}

// Stands in for a game that has ended with this score, in the garden that the tab is in.
fn end_with(tab: BrowserTab, score: Int) {
  played = saved_journal(tab)

  // This has five petals, and wins no rosette in these gardens' first year.
  plain = Plant { id: 0, genome: Genome { a: (5, 5), b: (4, 4), c: (5, 5) } }
  shows: List<Show> = [Show { year: 1, plants: List.filled(score / 5, plain) }]
  store_save(tab, save_of(garden_of([], shows: shows, plot: played.garden.plot), rest: played))
  expect tab.texts(css(".result"))[0].starts_with("{score.with_commas()} points")
}

test "the ending gives the score's rank, and the next one if there is one" {
  (score, title, next) = each(
    (1995, "Keen grower", "“County exhibitor” starts at 2,000."),
    (2000, "County exhibitor", "“Master breeder” starts at 2,900."),
    (2895, "County exhibitor", "“Master breeder” starts at 2,900."),
    (2900, "Master breeder", "“Legend of the glasshouse” starts at 3,400."),
    (3395, "Master breeder", "“Legend of the glasshouse” starts at 3,400."),
    (3400, "Legend of the glasshouse", ""),
  )
  tab = open_save(save_of(Garden()))
  end_with(tab, score)
  expect tab.texts(css(".ending h2")) == [title]
  expect tab.texts(css(".parade + .hint")).join("") == next
}

fn earlier_best(tab: BrowserTab) -> Text? {
  Text(try tab.texts(css(".ending > .hint"))[1].cut_text("Your best before this was ").1)
}

test "each garden has its own score to beat, and they share the album" {
  set_time_limit(2m)
  tab = open_tab("/")
  store_save(tab, `{"record":1200}`)
  start_garden(tab, "27")
  var forms = Set<Text>()
  for (score, best, next) in [
    (900, none, "This garden again"),
    (700, some("900."), "This garden again"),
    (100, some("900."), "The classic"),
    (800, some("1,200."), "This garden again"),
  ] {
    raise_seedlings(tab, "Mabel", "Ivy")
    for seedling in saved_journal(tab).garden.tray[..8] { forms.add(seedling.form()?.name else "") }
    end_with(tab, score)
    expect earlier_best(tab) == best.map(it => Text(it))
    tab.click("Start a new line")
    expect not tab.has_text(css("dialog"), "You'll lose")
    tab.click(next)
  }

  tab.click("Album")
  expect tab.is_visible("{forms.size} of 12 forms raised")
}
