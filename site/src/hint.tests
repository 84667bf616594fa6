import random
import test_tabs { BoundingBox, BrowserTab, css, open_tab }
import ./chapters { chapters }
import ./steps { buy, buy_coats, buy_for_ada, go, open_chapter, patch, press_keys }

with test_tabs

test "following Grandmother's hints wins any chapter at par" {
  set_time_limit(120s)
  chapter = chapters[each(0..8)]
  tab = open_tab("/")
  open_chapter(tab, chapter.title)
  for _ in 0..chapter.family.years() {
    if tab.is_disabled("Hint") { break }
    tab.click("Hint")
    expect tab.texts(css(".hint"))[0].contains(tab.texts(css(".lines .line"))[0])
    expect tab.texts(css(".hint"))[0].contains("You can finish with {chapter.par} coat")
    tab.click(css(".go"))
    expect tab.count(css(".hint")) == 0
    tab.click("Skip ahead")
  }

  expect tab.count(css(".ending .earned")) == 3
  expect tab.is_visible("Bought {chapter.par} · par {chapter.par}")
}

test "Grandmother says when par is out of reach, and when a year has to be taken back" {
  tab = open_tab("/")
  buy_for_ada(tab)
  buy_coats(tab, [("Pip", "yellow", "6 huge")])
  tab.click("Patch")
  tab.click("Cora, 3 winters")
  go(tab, patch)

  tab.click("Hint")
  expect tab.texts(css(".hint button")) == ["Try 1953 again"]
  tab.click(css(".hint button"))
  expect tab.is_visible("Autumn 1953")
  tab.click("Hint")
  expect tab.texts(css(".hint"))[0].contains("The best you can do now is 2 coats bought.")
}

test "a story in which everyone is still warm can be lost, and she finds the year that lost it" {
  tab = open_tab("/")
  open_chapter(tab, "The Parks")
  buy_coats(tab, [
    ("Theo", "blue", "6 huge"),
    ("Joon", "yellow", "7 snug"),
    ("Joon", "yellow", "9 roomy"),
    ("Theo", "yellow", "9 huge"),
  ])

  tab.click("Hint")
  expect tab.is_visible("Autumn 1986") and tab.count(css(".ending")) == 0
  expect tab.texts(css(".hint")) == ["There’s no way through from here, dear. Try 1984 again"]

  tab.click("Try 1984 again")
  expect tab.is_visible("Autumn 1984") and tab.texts(css(".diary button")) == ["1982", "1983"]
  expect tab.is_visible("Bought 2 · par 2") and tab.count(css(".hint")) == 0
  for _ in 0..4 {
    if tab.is_disabled("Hint") { break }
    tab.click("Hint")
    expect tab.texts(css(".hint"))[0].contains("The best you can do now is 3 coats bought.")
    go(tab, css(".go"))
  }

  expect tab.is_visible("Nobody was ever cold, and you bought 3 coats. It can be done with 2.")
}

fn scrolled(tab: BrowserTab) -> F64 { -tab.bounding_box(css(".page")).y }

fn scroll_to(tab: BrowserTab, top: F64) { tab.scroll_by(css("html"), 0.0, top - scrolled(tab)) }

fn is_in_window(box: BoundingBox, height: Int) -> Bool {
  box.y >= 0.0 and box.y + box.height <= F64(height)
}

test "a hint is in view on a phone that's held sideways, and a large window doesn't scroll" {
  set_time_limit(120s)
  (width, height) = each((844, 390), (1280, 900))
  tab = open_tab("/")
  tab.resize(width, height)
  tab.click("Hint")
  expect tab.texts(css(".hint p"))
    == ["Try this, dear. Ada gets a new brown 9. You can finish with 1 coat bought."]
  expect is_in_window(tab.bounding_box(css(".hint p")), height)
  expect (scrolled(tab) == 0.0) == (height == 900)
}

test "on a phone that's held sideways, her way back can be pressed without scrolling" {
  set_time_limit(120s)
  tab = open_tab("/")
  tab.resize(844, 390)
  open_chapter(tab, "The Okafors")
  buy_coats(tab, [("Emeka", "blue", "7 snug")])
  scroll_to(tab, 0.0)
  tab.click("Hint")
  expect tab.texts(css(".hint p")) == ["There’s no way through from here, dear. Try 1958 again"]
  expect tab.bounding_boxes(css(".hint p, .hint button")).all(box => is_in_window(box, 390))
  tab.click(css(".hint button"))
  expect tab.is_visible("Autumn 1958")
}

// The portrait and the warning can each stay put while the page scrolls.
fn is_in_sight(tab: BrowserTab, words: BoundingBox, height: Int) -> Bool {
  is_in_window(words, height)
    and not tab.bounding_boxes(css(".picture, .save-warning")).any(it => it.overlaps(words))
}

type Occasion = first_year | asked_again | acting_out | losing | lost

test "in any window, however it's scrolled, a hint is in sight and only scrolls if it must" {
  set_time_limit(4m)
  is_full = each(false, true)
  var rng = random.new(Int(is_full))

  // Either the warning is at the foot of the window, or a link's notice is above the portrait.
  tab = open_tab(if is_full { "/" } else { "/?stars=" })
  tab.set_storage_full(is_full)
  for (width, height) in [
    (320, 320), (320, 600), (600, 600), (844, 390), (1060, 700), (1061, 320),
  ] {
    tab.resize(width, height)
    for occasion in Occasion.all {
      keys = match occasion {
        :first_year => "hwu"
        :asked_again => "hwuh"
        :acting_out => "hw"
        :losing => "p3w"
        :lost => "p3ww"
      }

      press_keys(tab, keys)
      scroll_to(tab, F64([0, rng.below(300), 200 + rng.below(500), 5000][rng.below(4)]))
      before = scrolled(tab)
      if before == 0.0 and rng.below(2) == 0 { tab.click("Hint") } else { tab.press("h") }

      words = tab.bounding_box(css(".hint p"))
      expect is_in_sight(tab, words, height)
      expect tab.is_visible(css(".hint button")) == (occasion is :losing | :lost)
      expect not tab.bounding_boxes(css(".sheet")).any(it => it.overlaps(words))
      if scrolled(tab) != before {
        scroll_to(tab, before)
        expect not is_in_sight(tab, tab.bounding_box(css(".hint p")), height)
      }

      tab.press("u")
    }
  }
}

test "a hint goes away with the position that it was for" {
  tab = open_tab("/")
  buy_for_ada(tab)
  tab.press("h")
  expect tab.count(css(".hint")) == 1
  tab.press("u")
  expect tab.count(css(".hint")) == 0 and tab.is_disabled(buy)

  press_keys(tab, "p3wh")
  expect tab.texts(css(".hint button")) == ["Try 1951 again"]
  tab.press("u")
  expect tab.count(css(".hint")) == 0
}
