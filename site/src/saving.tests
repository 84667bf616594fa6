// What becomes of years and stars that the browser won't save.
import test_tabs { BrowserTab, open_tab }
import ./steps { album_stars, copy_stars, follow_hints, open_chapter, street_stars }

with test_tabs

fn win_easy_street_in_another_tab() {
  other = open_tab("/?street=easy-street&house=1")
  follow_hints(other, 4)
  other.close()
}

fn stars(tab: BrowserTab) -> (Text, Text) { (album_stars(tab)[0], street_stars(tab)[0]) }

test "a tab that once couldn't save copies another's stars, and saves its own next win" {
  set_time_limit(120s)
  tab = open_tab("/")
  follow_hints(tab, 3)
  tab.set_storage_full(true)
  for step in ["Pass it on to the Okafors", "Dismiss"] { tab.click(step) }
  tab.set_storage_full(false)
  win_easy_street_in_another_tab()
  expect stars(open_tab(copy_stars(tab), browser: "phone")) == ("3 of 24 stars", "3 stars")

  open_chapter(tab, "The Okafors")
  follow_hints(tab, 4)
  tab.reload()
  expect tab.is_visible("Zuri has the red coat!") and stars(tab) == ("6 of 24 stars", "3 stars")
}

test "stars that couldn't be saved are saved later, beside another tab's" {
  set_time_limit(120s)
  tab = open_tab("/")
  tab.set_storage_full(true)
  follow_hints(tab, 3)
  tab.click("Dismiss")
  tab.set_storage_full(false)
  win_easy_street_in_another_tab()

  open_chapter(tab, "The Okafors")
  follow_hints(tab, 1)
  tab.reload()
  expect tab.is_visible("Year 2 of 4") and stars(tab) == ("3 of 24 stars", "3 stars")
}
