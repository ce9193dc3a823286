import test_tabs { css, open_tab }

test "the page opens on a sheet" with test_tabs {
  tab = open_tab("/")
  expect tab.is_visible("A Sheet of Square Ice") and tab.count(css("canvas")) == 1
}
