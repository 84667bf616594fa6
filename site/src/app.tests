import test_tabs { css, open_tab }

with test_tabs

test "the portrait shows five cousins, and every coat with its size" {
  tab = open_tab("/")
  expect tab.texts(css(".plate")) == ["Ada", "Bert", "Cora", "Dot", "Pip"]
  expect tab.texts(css(".coat .tag")) == ["8", "9", "7", "6", "2", "11", "10"]
  expect tab.count(css(".head.cold")) == 1
}
