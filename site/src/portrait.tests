import test_tabs { BrowserTab, css, open_tab }
import ./steps { buy_for_ada, go, patch }

with test_tabs

// How far across the portrait a coat is drawn. The cousins stand at 108, 304, 500, 696 and 892.
fn x_of(tab: BrowserTab, coat: Str) -> Int {
  style = tab.attribute(css("{coat} .posed"), "style") else panic("the coat has no pose")
  digits = (style.cut('(').1 else panic("the pose has no position")).cut('p').0
  digits.to_int() else panic("the position isn't a whole number")
}

test "each coat is drawn on its wearer, or on a hook of its own" {
  tab = open_tab("/")
  buy_for_ada(tab)
  colors = ["brown", "red", "blue", "green", "yellow"]
  expect colors.map(color => x_of(tab, ".coat[data-color={color}]:not(.hung)"))
    == [108, 304, 500, 696, 892]

  // Two green coats hang before the yellow one.
  expect tab.texts(css(".hung")) == ["1", "11", "10"]
  expect x_of(tab, ".hung[data-color=yellow]") == 304 + 2 * 88
}

test "the faces show who's cold, and who has a favorite color on" {
  tab = open_tab("/")
  expect tab.count(css(".heads > :nth-child(5) .cold")) == 1 and tab.count(css(".content")) == 4
  buy_for_ada(tab)
  expect tab.count(css(".delighted")) == 2 and tab.count(css(".cold")) == 0
  expect tab.count(css(".heads > :nth-child(3) .delighted")) == 1
}

test "holes are drawn until they're patched" {
  tab = open_tab("/")
  buy_for_ada(tab)
  expect tab.count(css(".coat .holes")) == 1 and tab.count(css(".coat .patch")) == 0
  tab.click("Patch")
  tab.click("green 11, holes")
  go(tab, patch)
  expect tab.count(css(".coat .holes")) == 0 and tab.count(css(".hung .patch")) == 1
}

test "a worn-through coat makes its wearer cold" {
  tab = open_tab("/")
  tab.click("Album")
  tab.click("The Parks")

  // Buying for Theo leaves Joon in a coat that had one winter left.
  for step in ["For Theo", "6 huge"] { tab.click(step) }
  go(tab, steps.buy)
  expect tab.texts(css(".wearing"))[1] == "yellow 7 has holes"
  expect tab.count(css(".heads > :nth-child(2) .cold")) == 1
}
