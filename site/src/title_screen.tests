import test_tabs { css, open_tab, wait }

with test_tabs

test "the shed behind the title opens with 14 lambs, and the fifteenth comes in its 25th second" {
  tab = open_tab("/")
  expect (tab.count(css(".piece.ewe")), tab.count(css(".piece.lamb"))) == (8, 14)
  wait(24s)
  expect tab.count(css(".piece.lamb")) == 14
  wait(1s)
  expect tab.count(css(".piece.lamb")) == 15
}
