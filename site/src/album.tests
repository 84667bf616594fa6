import test_tabs { BrowserTab, css, open_tab }
import ./steps { album_stars, buy, buy_for_ada, go, patch, win_hartleys_by_green_coat }

with test_tabs

// The same as the best plan, but with a new coat in place of the patched one.
fn win_with_two(tab: BrowserTab) {
  buy_for_ada(tab)
  tab.click("Patch")
  tab.click("Dot, 2 winters")
  go(tab, patch)
  tab.click("For Ada")
  go(tab, buy)
}

test "the album keeps the best win, through an undo and a costlier one" {
  tab = open_tab("/")
  expect album_stars(tab) == ["0 of 24 stars"]
  win_with_two(tab)
  expect tab.is_visible("Nobody was ever cold, and you bought 2 coats. It can be done with 1.")
  expect tab.count(css(".ending .earned")) == 2 and album_stars(tab) == ["2 of 24 stars"]

  tab.click("Play it again")
  win_hartleys_by_green_coat(tab)
  tab.click("Play it again")
  win_with_two(tab)
  tab.click("Undo")
  expect album_stars(tab) == ["3 of 24 stars"]
}

test "the album gives each chapter's length and par" {
  tab = open_tab("/")
  tab.click("Album")
  expect tab.texts(css(".photo b"))[7] == "The Riveras, 2014"
  expect tab.texts(css(".facts small"))[..3]
    == ["3 years · par 1", "4 years · par 1", "5 years · par 2"]
}
