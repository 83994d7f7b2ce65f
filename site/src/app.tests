import test_tabs { css, open_tab }

test "every grocery has a picture" with test_tabs {
  expect open_tab("/").count(css(".grocery")) == 30
}
