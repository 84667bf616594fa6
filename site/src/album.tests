import test_tabs { BrowserTab, css, open_tab }
import ./steps {
  album_stars, bring_down, buy, buy_for_ada, go, open_chapter, patch, win_hartleys_by_green_coat,
  worn,
}

with test_tabs

// The same as the best plan, but with a new coat in place of the patched one.
fn win_with_two(tab: BrowserTab) {
  buy_for_ada(tab)
  tab.click("Patch")
  tab.click("Dot, 2 winters")
  go(tab, patch)
  tab.click("For Ada")
  go(tab, buy)
}

test "the album keeps the best win, through an undo and a costlier one" {
  tab = open_tab("/")
  expect album_stars(tab) == ["0 of 24 stars"]
  win_with_two(tab)
  expect tab.is_visible("Nobody was ever cold, and you bought 2 coats. It can be done with 1.")
  expect tab.count(css(".ending .earned")) == 2 and album_stars(tab) == ["2 of 24 stars"]

  tab.click("Play it again")
  win_hartleys_by_green_coat(tab)
  tab.click("Play it again")
  win_with_two(tab)
  tab.click("Undo")
  expect album_stars(tab) == ["3 of 24 stars"]
}

test "each chapter keeps its own place, through a reload in the middle of a chain" {
  tab = open_tab("/")
  win_hartleys_by_green_coat(tab)
  tab.click("Pass it on to the Okafors")
  expect tab.texts(css(".aim"))
    == ["Keep everyone warm, and get Grandmother’s red coat onto Zuri by 1961."]
  tab.click("Attic")
  tab.click("yellow 10, 5 winters")
  tab.click("For Ngozi")
  tab.click(bring_down)
  tab.reload()
  expect tab.is_visible("Autumn 1959") and worn(tab)[0] == "yellow 10"

  open_chapter(tab, "The Hartleys")
  expect tab.is_visible("Pip has the red coat!")
}

test "opening another chapter drops the move that was being chosen or acted out" {
  tab = open_tab("/")
  tab.click("For Ada")
  tab.click(buy)
  open_chapter(tab, "The Rossis")
  expect tab.is_visible("Autumn 1965") and worn(tab)[0] == "red 10"
  tab.click("For Gina")
  open_chapter(tab, "The Parks")
  expect tab.is_disabled(buy)
}

test "the game goes on when the browser won't save it" {
  tab = open_tab("/")
  tab.set_storage_full(true)
  win_hartleys_by_green_coat(tab)
  expect tab.is_visible("Pip has the red coat!")
}

test "the album gives each chapter's length and par" {
  tab = open_tab("/")
  tab.click("Album")
  expect tab.texts(css(".photo b"))[7] == "The Riveras, 2014"
  expect tab.texts(css(".facts small"))[..3]
    == ["3 years · par 1", "4 years · par 1", "5 years · par 2"]
}
