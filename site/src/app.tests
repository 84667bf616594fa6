import test_tabs { css, open_tab }
import ./steps {
  bring_down_for_bert, buy, follow_hints_by_key, go, open_chapter, patch_for_bert, press_keys, worn,
}

with test_tabs

test "the first game in README.md goes as it says" {
  tab = open_tab("/")
  for step in ["Buy", "For Ada", "brown", "9 roomy"] { tab.click(step) }
  go(tab, buy)
  expect worn(tab)[1] == "red 7"
    and tab.is_visible("Everyone is set for the winter, so plan ahead.")
  patch_for_bert(tab, 5)
  bring_down_for_bert(tab)
  expect tab.is_visible("Pip has the red coat!") and worn(tab)[4] == "red 6"
  expect tab.is_visible("Bought 1 · par 1") and tab.count(css(".ending .earned")) == 3
}

test "a year can be played from the keyboard, and a key pressed again doesn't play another" {
  tab = open_tab("/")
  press_keys(tab, "p3")
  expect tab.texts(css(".lines .line")) == ["Cora’s green 7 is patched to last 6 winters."]
  press_keys(tab, "b1wwww")
  expect tab.is_visible("Autumn 1952") and worn(tab)[0] == "brown 8"
  press_keys(tab, "uu")
  follow_hints_by_key(tab, 1)
  expect tab.is_visible("Autumn 1952") and tab.count(css(".diary li")) == 1
}

test "the longest story fits a small phone, and a short window keeps the button in reach" {
  set_time_limit(120s)
  tab = open_tab("/")
  open_chapter(tab, "The Riveras")
  tab.click("Patch")
  tab.resize(340, 700)
  expect not tab.overflows_horizontally(css("html"))

  open_chapter(tab, "The Hartleys")
  tab.resize(1280, 600)
  tab.press("1")
  button = tab.bounding_box(buy)
  expect button.y + button.height <= 600.0
}

test "the top bar's six buttons fit beside the title, on a phone and a tablet" {
  set_time_limit(120s)
  tab = open_tab("/")
  for width in [320, 360, 390, 768, 841] {
    tab.resize(width, 700)
    (title, tools) = (tab.bounding_box(css("h1")), tab.bounding_box(css(".tools")))
    expect title.x + title.width <= tools.x and tools.x + tools.width <= F64(width)
    expect tab.bounding_box(css(".page > header")).height == 52.0
    expect tab.bounding_box("Redo").width >= 32.0 and not tab.overflows_horizontally(css("html"))
  }
}

test "random play never breaks the page" {
  set_time_limit(120s)
  tab = open_tab("/")
  tab.run_random_steps(120)
}
