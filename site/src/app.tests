import test_tabs { css, open_tab, wait }

test "the coast is painted" with test_tabs {
  tab = open_tab("/")
  wait(1s)
  expect tab.color_at(css("canvas"), 10.0, 790.0).a == 255
}
