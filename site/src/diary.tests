import test_tabs { css, open_tab }
import ./steps { buy, buy_for_ada, patch_for_bert, win_hartleys_by_green_coat }

with test_tabs

test "the diary lists each year, and goes back to any of them" {
  tab = open_tab("/")
  expect tab.count(css(".diary")) == 0
  win_hartleys_by_green_coat(tab)
  expect tab.texts(css(".diary span")) == [
    "Ada gets a new brown 9. 4 coats handed on.",
    "The attic’s green 11 is patched to last 6 winters.",
    "Ada gets the green 11 from the attic. 2 coats handed on.",
  ]
  tab.click("Go back to 1952")
  expect tab.is_visible("Autumn 1952") and tab.texts(css(".diary button")) == ["1951"]
}

test "the diary says how long a patched coat will last, though it had five winters left" {
  tab = open_tab("/")
  buy_for_ada(tab)
  patch_for_bert(tab, 5)
  expect tab.texts(css(".diary span"))[1] == "Bert’s red 7 is patched to last 6 winters."
}

test "the diary stays out of the way while a year is acted out" {
  tab = open_tab("/")
  tab.click("For Ada")
  tab.click(buy)
  expect not tab.is_visible("Go back to 1951")
  tab.click("Skip ahead")
  expect tab.is_visible("Go back to 1951")
}
