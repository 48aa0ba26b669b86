import test_tabs { css, open_tab }

test "a flower of each form is drawn" with test_tabs {
  tab = open_tab("/")
  expect tab.count(css(".bloom")) == 12
  expect tab.count(css("figure:last-child .petal")) == 100
}
