import test_tabs { BrowserTab, becomes_true, css, open_tab }
import ./steps {
  album_stars, bring_down, buy, buy_for_ada, follow_hints_by_key, go, open_chapter, patch,
  press_keys, save_in, win_hartleys_by_green_coat, worn, write_save,
}

with test_tabs

const two_years = `{"records":[[1951,{"moves":[{"buy":[0,"brown",9]},{"patch":0}]}]]}`

// The same as the best plan, but with a new coat in place of the patched one.
fn win_with_two(tab: BrowserTab) {
  buy_for_ada(tab)
  tab.click("Patch")
  tab.click("Dot, 2 winters")
  go(tab, patch)
  tab.click("For Ada")
  go(tab, buy)
}

test "the album keeps the best win, through an undo and a costlier one" {
  tab = open_tab("/")
  expect album_stars(tab) == ["0 of 24 stars"]
  win_with_two(tab)
  expect tab.is_visible("Nobody was ever cold, and you bought 2 coats. It can be done with 1.")
  expect tab.count(css(".ending .earned")) == 2 and album_stars(tab) == ["2 of 24 stars"]

  tab.click("Play it again")
  win_hartleys_by_green_coat(tab)
  tab.click("Play it again")
  win_with_two(tab)
  tab.click("Undo")
  expect album_stars(tab) == ["3 of 24 stars"]
}

test "each chapter keeps its own place, through a reload in the middle of a chain" {
  tab = open_tab("/")
  win_hartleys_by_green_coat(tab)
  tab.click("Pass it on to the Okafors")
  expect tab.texts(css(".aim"))
    == ["Keep everyone warm, and get Grandmother’s red coat onto Zuri by 1961."]
  tab.click("Attic")
  tab.click("yellow 10, 5 winters")
  tab.click("For Ngozi")
  tab.click(bring_down)
  tab.reload()
  expect tab.is_visible("Autumn 1959") and worn(tab)[0] == "yellow 10"

  open_chapter(tab, "The Hartleys")
  expect tab.is_visible("Pip has the red coat!")
}

test "opening another chapter drops the move that was being chosen or acted out" {
  tab = open_tab("/")
  tab.click("For Ada")
  tab.click(buy)
  open_chapter(tab, "The Rossis")
  expect tab.is_visible("Autumn 1965") and worn(tab)[0] == "red 10"
  tab.click("For Gina")
  open_chapter(tab, "The Parks")
  expect tab.is_disabled(buy)
}

test "a move in one tab shows in another, and clears what that one was choosing" {
  (first, second) = (open_tab("/"), open_tab("/"))
  second.click("For Bert")
  buy_for_ada(first)
  expect becomes_true(1s, () => second.is_visible("Autumn 1952"))
  expect second.is_disabled(buy) and worn(second) == worn(first)
  second.click("Undo")
  expect becomes_true(1s, () => first.is_visible("Autumn 1951"))
}

test "a damaged save leaves a game that can be played" {
  tab = open_tab("/")
  write_save(
    tab,
    each(
      "nonsense",
      `{"open_year":7,"records":[[1951,{"moves":[{"patch":99}]}]]}`,
      `{"records":[[1951,{"moves":[{"bring_down":[5,9]}]}]]}`,
      `{"records":[[1951,{"best":-9223372036854775808}]]}`,
    ),
  )
  tab.reload()
  expect album_stars(tab).size == 1
  buy_for_ada(tab)
  expect tab.is_visible("Autumn 1952")
}

test "the game goes on when the browser won't save it" {
  tab = open_tab("/")
  tab.set_storage_full(true)
  win_hartleys_by_green_coat(tab)
  expect tab.is_visible("Pip has the red coat!")
}

test "another tab can open a short chapter while this one acts out a long one" {
  (first, second) = (open_tab("/"), open_tab("/"))
  open_chapter(first, "The Riveras")
  follow_hints_by_key(first, 4)
  press_keys(first, "hw")
  expect first.is_visible("Autumn 2018") and first.is_visible("Skip ahead")
  open_chapter(second, "The Hartleys")
  expect becomes_true(1s, () => first.is_visible("Autumn 1951"))
  expect worn(first) == ["red 8", "blue 9", "green 7", "yellow 6", "green 2"]
}

test "a move that's made before another tab's save is heard of doesn't replace that tab's years" {
  tab = open_tab("/")
  tab.click("For Ada")
  write_save(tab, two_years, is_heard: false)
  tab.click(buy)
  expect save_in(tab) == two_years
  expect tab.is_visible("Autumn 1953")
}

test "a year isn't acted out over a chapter that another tab has just opened" {
  tab = open_tab("/")
  open_chapter(tab, "The Riveras")
  follow_hints_by_key(tab, 4)
  tab.press("h")
  saved = save_in(tab) else panic("nothing was saved")
  in_hartleys = saved.replace(`"open_year":2014`, `"open_year":1951`)
  write_save(tab, in_hartleys, is_heard: false)
  tab.press("w")
  expect tab.is_visible("Autumn 1951")
  expect worn(tab) == ["red 8", "blue 9", "green 7", "yellow 6", "green 2"]
}

// Each button that changes the saved moves is tried against each kind of change in another tab.
test "a tab that's behind leaves the save as it is, and catches up" {
  tab = open_tab("/")
  write_save(tab, two_years)
  for step in ["Attic", "yellow 10, 6 winters", "For Bert"] { tab.click(step) }

  // The other tab has played differently, gone back, gone on to win, or opened another chapter.
  saved = each(
    `{"records":[[1951,{"moves":[{"buy":[0,"brown",9]},{"patch":1}]}]]}`,
    `{"records":[[1951,{"moves":[{"buy":[0,"brown",9]}]}]]}`,
    `{"records":[[1951,{"moves":[{"buy":[0,"brown",9]},{"patch":0},{"bring_down":[6,1]}],"best":1}]]}`,
    `{"open_year":1982,"records":[[1951,{"moves":[{"buy":[0,"brown",9]},{"patch":0}]}]]}`,
  )
  write_save(tab, saved, is_heard: false)
  tab.click(each(bring_down, "Undo", "Start over", "Go back to 1952"))
  expect save_in(tab) == saved
  expect tab.screen() == open_tab("/").screen()
}

test "in a tab that's behind, Redo leaves the save as it is, and catches up" {
  tab = open_tab("/")
  write_save(tab, two_years)
  tab.click("Start over")

  // The other tab has redone a year, or has kept different years, or none.
  saved = each(
    `{"records":[[1951,{"moves":[{"buy":[0,"brown",9]}],"kept":[{"patch":0}]}]]}`,
    `{"records":[[1951,{"moves":[],"kept":[{"buy":[0,"brown",10]}]}]]}`,
    `{"records":[[1951,{"moves":[]}]]}`,
  )
  write_save(tab, saved, is_heard: false)
  tab.click("Redo")
  expect save_in(tab) == saved
  expect tab.screen() == open_tab("/").screen()
}

test "the album gives each chapter's length and par" {
  tab = open_tab("/")
  tab.click("Album")
  expect tab.texts(css(".photo b"))[7] == "The Riveras, 2014"
  expect tab.texts(css(".facts small"))[..3]
    == ["3 years · par 1", "4 years · par 1", "5 years · par 2"]
}
