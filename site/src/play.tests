import test_tabs { becomes_true, css, open_tab, wait }
import ./steps {
  bring_down, buy, buy_for_ada, go, open_chapter, patch_for_bert, press_keys,
  win_hartleys_by_green_coat, worn,
}

with test_tabs

test "Undo takes back one year, and Start over takes back them all" {
  tab = open_tab("/")
  win_hartleys_by_green_coat(tab)
  tab.click("Undo")
  expect tab.is_visible("Autumn 1953")
    and tab.is_visible("Bert and Pip will be cold unless you help.")
  tab.click("Start over")
  expect tab.is_visible("Autumn 1951") and tab.is_visible("Bought 0 · par 1")
  expect tab.count(css(".coat")) == 7
}

test "a move is acted out a link at a time, and then winter passes" {
  tab = open_tab("/")
  tab.click("For Ada")
  tab.click(buy)
  wait(400ms)
  expect worn(tab) == ["brown 8", "blue 9", "green 7", "yellow 6", "green 2"]
  expect tab.texts(css(".lines .line")) == ["Ada gets a new brown 8."]
  wait(900ms)
  expect worn(tab) == ["brown 8", "red 7", "green 7", "yellow 6", "green 2"]
  expect becomes_true(10s, () => tab.is_visible("Winter 1951"))
  expect tab.count(css(".snow")) == 1 and tab.count(css(".lines .line")) == 6
  expect becomes_true(2s, () => tab.is_visible("Autumn 1952"))
  expect tab.count(css(".snow")) == 0
}

test "Undo in the middle of a chain stops it for good" {
  tab = open_tab("/")
  tab.click("For Ada")
  tab.click(buy)
  wait(1500ms)
  tab.click("Undo")
  always(() => worn(tab) == ["red 8", "blue 9", "green 7", "yellow 6", "green 2"], () => wait(10s))
  expect tab.is_visible("Autumn 1951") and tab.is_visible("Bought 0 · par 1")
}

test "the portrait takes no choices while a move is acted out" {
  tab = open_tab("/")
  tab.click("For Ada")
  tab.click(buy)
  tab.click(css(".plate", text: "Dot"))
  tab.click(css(".hung[data-color=yellow]"))
  wait(10s)
  expect tab.count(css(".chosen")) == 0 and tab.is_disabled(buy)
}

test "the diary lists each year, and goes back to any of them" {
  tab = open_tab("/")
  expect tab.count(css(".diary")) == 0
  win_hartleys_by_green_coat(tab)
  expect tab.texts(css(".diary span")) == [
    "Ada gets a new brown 9. 4 coats handed on.",
    "The attic’s green 11 is patched to last 6 winters.",
    "Ada gets the green 11 from the attic. 2 coats handed on.",
  ]
  tab.click("Go back to 1952")
  expect tab.is_visible("Autumn 1952") and tab.texts(css(".diary button")) == ["1951"]
}

test "the diary says how long a patched coat will last, though it had five winters left" {
  tab = open_tab("/")
  buy_for_ada(tab)
  patch_for_bert(tab, 5)
  expect tab.texts(css(".diary span"))[1] == "Bert’s red 7 is patched to last 6 winters."
}

test "the diary stays out of the way while a year is acted out" {
  tab = open_tab("/")
  tab.click("For Ada")
  tab.click(buy)
  expect not tab.is_visible("Go back to 1951")
  tab.click("Skip ahead")
  expect tab.is_visible("Go back to 1951")
}

test "a story that keeps everyone warm can still run out of winters" {
  tab = open_tab("/")
  open_chapter(tab, "The Okafors")
  for step in ["Attic", "yellow 10, 5 winters", "For Ngozi"] { tab.click(step) }
  go(tab, bring_down)
  for _ in 0..2 {
    tab.click("For Obi")
    go(tab, buy)
  }

  tab.click("For Obi")
  expect tab.texts(css(".outlook.bad"))
    == ["This is the last year, and Zuri wouldn’t have the red coat."]
  go(tab, buy)
  expect tab.is_visible(
    "Everyone kept warm, but 1961 was the last chance to get the red coat onto Zuri."
  )
  expect tab.texts(css(".purse.over")) == ["Bought 3 · par 1"]
  expect tab.texts(css(".ending button")) == ["Try 1960 again"]
}

test "a hint goes away with the position that it was for" {
  tab = open_tab("/")
  buy_for_ada(tab)
  tab.press("h")
  expect tab.count(css(".hint")) == 1
  tab.press("u")
  expect tab.count(css(".hint")) == 0 and tab.is_disabled(buy)

  press_keys(tab, "p3wh")
  expect tab.texts(css(".hint button")) == ["Try 1951 again"]
  tab.press("u")
  expect tab.count(css(".hint")) == 0
}
