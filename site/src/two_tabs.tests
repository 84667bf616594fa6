// How a browser's tabs keep to the same story. Where the save is damaged or refused as well, see
// damaged_saves.tests and saving.tests.
import test_tabs { becomes_true, css, open_tab, wait }
import ./carrying { carried, desk_link, small_link }
import ./steps {
  address, album_stars, bring_down, buy, buy_for_ada, copy_stars, follow_hints, follow_hints_by_key,
  notices, open_chapter, open_house, press_keys, save_in, win_hartleys_by_green_coat,
  win_hartleys_by_yellow_coat, worn, write_save,
}

with test_tabs

const two_years = `{"records":[[1951,{"moves":[{"buy":[0,"brown",9]},{"patch":0}]}]]}`

test "a move in one tab shows in another, and clears what that one was choosing" {
  (first, second) = (open_tab("/"), open_tab("/"))
  second.click("For Bert")
  buy_for_ada(first)
  expect becomes_true(1s, () => second.is_visible("Autumn 1952"))
  expect second.is_disabled(buy) and worn(second) == worn(first)
  second.click("Undo")
  expect becomes_true(1s, () => first.is_visible("Autumn 1951"))
}

test "another tab can open a short chapter while this one acts out a long one" {
  (first, second) = (open_tab("/"), open_tab("/"))
  open_chapter(first, "The Riveras")
  follow_hints_by_key(first, 4)
  press_keys(first, "hw")
  expect first.is_visible("Autumn 2018") and first.is_visible("Skip ahead")
  open_chapter(second, "The Hartleys")
  expect becomes_true(1s, () => first.is_visible("Autumn 1951"))
  expect worn(first) == ["red 8", "blue 9", "green 7", "yellow 6", "green 2"]
}

test "one tab can redo what another took back" {
  first = open_tab("/")
  win_hartleys_by_yellow_coat(first)
  second = open_tab("/")
  first.click("Start over")
  expect becomes_true(1s, () => not second.is_disabled("Redo"))
  second.click("Redo")
  expect becomes_true(1s, () => first.is_visible("Autumn 1952"))
  for _ in 0..2 { first.click("Redo") }
  expect becomes_true(1s, () => second.is_visible("Pip has the red coat!"))
  expect second.is_disabled("Redo")
}

test "two tabs that play at once end up in the same story, and keep the win" {
  (first, second) = (open_tab("/"), open_tab("/"))
  win_hartleys_by_green_coat(first)
  for key in "uhwuhwuuhwhw".chars {
    first.press("{key}")
    second.press("{key}")
  }

  wait(20s)
  expect worn(first) == worn(second)
  expect first.texts(css(".diary li")) == second.texts(css(".diary li"))
  for tab in [first, second] { expect album_stars(tab) == ["3 of 24 stars"] }
}

test "two tabs that play a house at once stay in the same story" {
  set_time_limit(120s)
  (first, second) = (open_tab("/"), open_tab("/"))
  open_house(first, 7, "Middle Lane")
  expect becomes_true(1s, () => address(second) == ["7 Middle Lane"])
  for key in "hwuhwrhwuuhw".chars {
    first.press("{key}")
    second.press("{key}")
  }

  expect becomes_true(20s, () => first.screen() == second.screen())
  expect first.count(css(".diary li")) > 0
}

test "a link that's opened in a new tab takes the first tab along, and keeps its move" {
  first = open_tab("/")
  buy_for_ada(first)
  second = open_tab("/?street=easy-street&house=12")
  expect becomes_true(1s, () => address(first) == ["12 Easy Street"])
  open_chapter(second, "The Hartleys")
  expect second.is_visible("Autumn 1952")
}

test "a link that's opened in a new tab gives the first its stars, and keeps its move" {
  set_time_limit(120s)
  first = open_tab("/?street=middle-lane&house=7")
  follow_hints(first, 1)
  second = open_tab(small_link())
  follow_hints(first, 1)
  expect becomes_true(1s, () => second.is_visible("Year 3 of 5"))
  expect album_stars(first) == ["2 of 24 stars"] and album_stars(second) == ["2 of 24 stars"]
  expect notices(first).is_empty() and notices(second) == [carried]
}

test "a move that's made before another tab's save is heard of doesn't replace that tab's years" {
  tab = open_tab("/")
  tab.click("For Ada")
  write_save(tab, two_years, is_heard: false)
  tab.click(buy)
  expect save_in(tab) == two_years
  expect tab.is_visible("Autumn 1953")
}

test "a year isn't acted out over a chapter that another tab has just opened" {
  tab = open_tab("/")
  open_chapter(tab, "The Riveras")
  follow_hints_by_key(tab, 4)
  tab.press("h")
  saved = save_in(tab) else panic("nothing was saved")
  in_hartleys = saved.replace(`"open_year":2014`, `"open_year":1951`)
  write_save(tab, in_hartleys, is_heard: false)
  tab.press("w")
  expect tab.is_visible("Autumn 1951")
  expect worn(tab) == ["red 8", "blue 9", "green 7", "yellow 6", "green 2"]
}

// Each button that changes the saved moves is tried against each kind of change in another tab.
test "a tab that's behind leaves the save as it is, and catches up" {
  tab = open_tab("/")
  write_save(tab, two_years)
  for step in ["Attic", "yellow 10, 6 winters", "For Bert"] { tab.click(step) }

  // The other tab has played differently, gone back, gone on to win, or opened another chapter.
  saved = each(
    `{"records":[[1951,{"moves":[{"buy":[0,"brown",9]},{"patch":1}]}]]}`,
    `{"records":[[1951,{"moves":[{"buy":[0,"brown",9]}]}]]}`,
    `{"records":[[1951,{"moves":[{"buy":[0,"brown",9]},{"patch":0},{"bring_down":[6,1]}],"best":1}]]}`,
    `{"open_year":1982,"records":[[1951,{"moves":[{"buy":[0,"brown",9]},{"patch":0}]}]]}`,
  )
  write_save(tab, saved, is_heard: false)
  tab.click(each(bring_down, "Undo", "Start over", "Go back to 1952"))
  expect save_in(tab) == saved
  expect tab.screen() == open_tab("/").screen()
}

test "in a tab that's behind, Redo leaves the save as it is, and catches up" {
  tab = open_tab("/")
  write_save(tab, two_years)
  tab.click("Start over")

  // The other tab has redone a year, or has kept different years, or none.
  saved = each(
    `{"records":[[1951,{"moves":[{"buy":[0,"brown",9]}],"kept":[{"patch":0}]}]]}`,
    `{"records":[[1951,{"moves":[],"kept":[{"buy":[0,"brown",10]}]}]]}`,
    `{"records":[[1951,{"moves":[]}]]}`,
  )
  write_save(tab, saved, is_heard: false)
  tab.click("Redo")
  expect save_in(tab) == saved
  expect tab.screen() == open_tab("/").screen()
}

test "a tab that hasn't heard of carried stars doesn't save over them" {
  other = open_tab(small_link(), browser: "another")
  tab = open_tab("/")
  tab.click("For Ada")
  write_save(tab, save_in(other) else panic("no save"), is_heard: false)
  tab.click(css(".go"))
  expect album_stars(tab) == ["2 of 24 stars"] and tab.is_visible("Autumn 1951")
}

test "a tab that hasn't heard of another's win copies its stars too" {
  set_time_limit(120s)
  other = open_tab(desk_link(), browser: "another")
  tab = open_tab(small_link())
  write_save(tab, save_in(other) else panic("no save"), is_heard: false)
  expect copy_stars(tab) == desk_link()
}
