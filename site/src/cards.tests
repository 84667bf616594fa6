import test_tabs { css, open_tab }

with test_tabs

test "each card gives a cousin's coat, growth and opinions" {
  tab = open_tab("/")
  expect tab.texts(css(".wearing")) == [
    "red 8 6 winters left",
    "blue 9 5 winters left",
    "green 7 3 winters left",
    "yellow 6 4 winters left",
    "green 2 too small",
  ]
  expect tab.texts(css(".cousin:nth-child(5) .size")) == ["3", "4", "6"]
  expect tab.texts(css(".cousin:nth-child(5) .date")) == ["’51", "’52", "’53"]
  expect tab.texts(css(".loves .swatch")) == ["blue", "brown", "blue", "green", "red"]
  expect tab.texts(css(".cousin:nth-child(4) .hates")) == ["Never red brown"]

  // Ada outgrows her coat after one winter, Cora after two, and Pip already has.
  expect tab.texts(css(".warm .size")) == ["8", "7", "7", "8", "6", "6", "4", "4", "5"]
}
