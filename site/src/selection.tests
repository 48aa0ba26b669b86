// Which plant the close-up shows, and where it opens.
import test_tabs { BrowserTab, css, open_tab }
import ./helpers { go_to_show, open_window, start_cross }

with test_tabs

fn in_close_up(tab: BrowserTab) -> List<Text> { tab.texts(css(".close-up h2")) }

test "the close-up follows a sowing and a look, and goes back to the first pot if its plant goes" {
  tab = open_tab("/")
  expect in_close_up(tab) == ["‘Mabel’"]
  start_cross(tab, "Mabel", "Albert")
  expect in_close_up(tab) == ["‘Alder’"] and tab.texts(css(".variety")) == ["Still opening"]
  expect tab.texts(css(".close-up .folded")) == List.filled(7, Text("in bud"))

  for button in ["Open them now", "Look at Cora"] { tab.click(button) }
  expect in_close_up(tab) == ["‘Cora’"]
  is_kept = each(false, true)
  if is_kept { tab.click("Keep Cora") }
  go_to_show(tab)
  tab.click("On to year 2")
  expect in_close_up(tab) == [if is_kept { "‘Cora’" } else { "‘Mabel’" }]
}

test "the close-up opens in a sheet at just the widths that have no room for it beside the bench" {
  set_time_limit(2m)
  (width, in_sheet, beside) = each((1088, "‘Ivy’", ""), (1089, "", "‘Ivy’"))
  tab = open_window(width, 800, is_touch: false)
  tab.click("Look at Ivy")
  expect tab.texts(css("dialog .close-up h2")).join("") == in_sheet
  expect tab.texts(css("aside .close-up h2")).join("") == beside
  expect tab.count(css("dialog")) == (if width == 1088 { 1 } else { 0 })
}
