import test_tabs { css, open_tab }
import ./steps { buy_for_ada }

with test_tabs

test "the rules open over the game, which takes no keys meanwhile" {
  tab = open_tab("/")
  buy_for_ada(tab)
  tab.press("?")
  expect tab.is_visible("Hand-me-downs") and tab.is_visible("The neighbors")
  tab.press("u")
  tab.press("escape")
  expect not tab.is_visible("Hand-me-downs") and tab.is_visible("Autumn 1952")
}

test "How to play lists Redo's key" {
  tab = open_tab("/")
  for step in ["How to play", "Keys"] { tab.click(step) }
  expect tab.texts(css(".shortcuts"))[0].contains("Redo R")
}

test "How to play explains carrying stars" {
  tab = open_tab("/")
  tab.click("How to play")
  expect tab.is_visible("Carrying your stars") and tab.has_text(css(".help"), "Copy my stars")
}
