// What the page keeps of a damaged save, and what it says about the rest.
import test_tabs { BrowserTab, css, open_blank_tab }
import ./steps { album_stars, bring_down_for_bert, open_chapter }

with test_tabs

const key = "hand-me-down-coats"
const mauve = `{"records":[[1951,{"moves":[{"buy":[0,"brown",9]},{"patch":0}],"best":1}],[1958,{"moves":[{"buy":[0,"mauve",9]}],"best":2}]]}`
const okafors_lost = "The saved story of the Okafors couldn’t be read, so it starts afresh."
const album_lost = "The saved album couldn’t be read, so it starts empty."

fn open_with(save: Str) -> BrowserTab {
  tab = open_blank_tab()
  tab.store(:local, key, save)
  tab.visit("/")
  tab
}

fn notices(tab: BrowserTab) -> List<Text> { tab.texts(css(".toast")) }

test "a wrong word in the Okafors' story leaves the Hartleys their years and stars" {
  tab = open_with(mauve)
  expect tab.is_visible("Autumn 1953") and album_stars(tab) == ["3 of 24 stars"]
  expect notices(tab) == [okafors_lost]
  open_chapter(tab, "The Okafors")
  expect tab.is_visible("Autumn 1958")

  open_chapter(tab, "The Hartleys")
  bring_down_for_bert(tab)
  tab.reload()
  expect tab.is_visible("Pip has the red coat!") and album_stars(tab) == ["3 of 24 stars"]
  expect notices(tab).is_empty() and tab.stored(:local, "{key}.unread") == mauve
}

test "a sound save opens with all of its stars, and no notice" {
  tab = open_with(mauve.replace("mauve", "blue"))
  expect tab.is_visible("Autumn 1953") and album_stars(tab) == ["5 of 24 stars"]
  expect notices(tab).is_empty()
}

test "a save that's nonsense opens an empty album, and says so" {
  tab = open_with("nonsense")
  expect tab.is_visible("Autumn 1951") and album_stars(tab) == ["0 of 24 stars"]
  expect notices(tab) == [album_lost]
}
