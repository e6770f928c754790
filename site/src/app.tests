import test_tabs { css, open_tab }

with test_tabs

test "the page opens on the three favourites" {
  tab = open_tab("/")
  expect tab.texts(css(".headline h2")) == ["30 of 96 members have an outing"]
}
