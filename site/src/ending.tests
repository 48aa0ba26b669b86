import test_tabs { BrowserTab, css, open_tab }
import ./helpers { go_to_show, raise_seedlings }

with test_tabs

fn clear_bench(tab: BrowserTab) {
  for name in tab.texts(css(".bench h3")) { tab.click("Set {name} aside") }
}

test "a game of ten years ends with the sum of its shows, which becomes the score to beat" {
  set_time_limit(2m)
  tab = open_tab("/")
  var parent: Text = "Mabel", total = 0, shown = List<Text>()
  for year in 1..=10 {
    raise_seedlings(tab, parent, parent)
    clear_bench(tab)
    parent = tab.texts(css(".tray li:not(:has(.sterile, .halved)) h3"))[0]
    tab.click("Keep {parent}")
    shown.push(parent)
    go_to_show(tab)
    total += tab.texts(css(".total dd"))[0].to_int() else panic("the total is a number")
    if year < 10 { tab.click("On to year {year + 1}") } else { tab.click("See how you did") }
  }

  expect tab.is_visible("You carried the line through all 10 years.")
  expect tab.texts(css(".result"))[0].starts_with("{total} points")
  expect tab.texts(css(".parade h3")) == shown

  tab.click("Start a new line")
  raise_seedlings(tab, "Mabel", "Albert")
  clear_bench(tab)
  go_to_show(tab)
  tab.click("Show them anyway")
  tab.click("See how you did")
  expect tab.is_visible("With no pair left to cross, your line ended after 1 year.")
  expect tab.texts(css(".standing dd")) == ["1 of 10", "0"]
  expect tab.is_visible("0 points and 0 rosettes") and tab.is_visible("Weekend potterer")
  expect tab.is_visible("“Keen grower” starts at 1,200. Your best before this was {total}.")
}
