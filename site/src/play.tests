import test_tabs { becomes_true, css, open_tab, wait }
import ./steps { buy, open_chapter, win_hartleys_by_green_coat, worn }

with test_tabs

test "Undo takes back one year, and Start over takes back them all" {
  tab = open_tab("/")
  win_hartleys_by_green_coat(tab)
  tab.click("Undo")
  expect tab.is_visible("Autumn 1953")
    and tab.is_visible("Bert and Pip will be cold unless you help.")
  tab.click("Start over")
  expect tab.is_visible("Autumn 1951") and tab.is_visible("Bought 0 · par 1")
  expect tab.count(css(".coat")) == 7
}

test "a move is acted out a link at a time, and then winter passes" {
  tab = open_tab("/")
  tab.click("For Ada")
  tab.click(buy)
  wait(400ms)
  expect worn(tab) == ["brown 8", "blue 9", "green 7", "yellow 6", "green 2"]
  expect tab.texts(css(".lines .line")) == ["Ada gets a new brown 8."]
  wait(900ms)
  expect worn(tab) == ["brown 8", "red 7", "green 7", "yellow 6", "green 2"]
  expect becomes_true(10s, () => tab.is_visible("Winter 1951"))
  expect tab.count(css(".snow")) == 1 and tab.count(css(".lines .line")) == 6
  expect becomes_true(2s, () => tab.is_visible("Autumn 1952"))
  expect tab.count(css(".snow")) == 0
}

test "Undo in the middle of a chain stops it for good" {
  tab = open_tab("/")
  tab.click("For Ada")
  tab.click(buy)
  wait(1500ms)
  tab.click("Undo")
  always(() => worn(tab) == ["red 8", "blue 9", "green 7", "yellow 6", "green 2"], () => wait(10s))
  expect tab.is_visible("Autumn 1951") and tab.is_visible("Bought 0 · par 1")
}

test "the portrait takes no choices while a move is acted out" {
  tab = open_tab("/")
  tab.click("For Ada")
  tab.click(buy)
  tab.click(css(".plate", text: "Dot"))
  tab.click(css(".hung[data-color=yellow]"))
  wait(10s)
  expect tab.count(css(".chosen")) == 0 and tab.is_disabled(buy)
}

test "opening another chapter drops the move that was being chosen or acted out" {
  tab = open_tab("/")
  tab.click("For Ada")
  tab.click(buy)
  open_chapter(tab, "The Rossis")
  expect tab.is_visible("Autumn 1965") and worn(tab)[0] == "red 10"
  tab.click("For Gina")
  open_chapter(tab, "The Parks")
  expect tab.is_disabled(buy)
}
