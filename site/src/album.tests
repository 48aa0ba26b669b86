import test_tabs { css, open_tab, wait }
import ./helpers { start_cross }

with test_tabs

test "new forms are announced once they've opened, and stay in the album after a restart" {
  tab = open_tab("/")
  tab.click("Album")
  expect tab.is_visible("0 of 12 forms raised") and tab.count(css(".missing")) == 12

  tab.click("Glasshouse")
  start_cross(tab, "Mabel", "Albert")
  expect tab.count(css(".toast")) == 0
  wait(5s)
  expect tab.has_text(css(".toast"), "New in your album: single, semi-double, green eye")

  tab.click("Start over")
  tab.click("Clear the bench")
  tab.click("Album")
  expect tab.is_visible("3 of 12 forms raised")
  expect tab.texts(css(".album li:not(.missing) h3")) == ["single", "semi-double", "green eye"]
  expect tab.count(css(".album li:not(.missing) .petal")) == 5 + 13 + 44
}
