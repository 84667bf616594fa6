// Carrying stars from one browser to another.
import json
import test_tabs { BrowserTab, becomes_true, css, open_tab, wait }
import ./progress { Progress, Record }
import ./steps {
  address, album_stars, buy_for_ada, follow_hints, open_house, street_stars, win_the_hartleys,
}
import ./tally { Tally }

with test_tabs

const key = "hand-me-down-coats"
const carried = "Your stars have been carried over."
const unread = "That link’s stars couldn’t be read. Copy it again."

fn notices(tab: BrowserTab) -> List<Text> { tab.texts(css(".notice p")) }

// It has two stars for the Hartleys, and three for 1 Easy Street.
fn small_link() -> Text {
  var progress = Progress {}
  progress.records[1951] = Record { best: 2 }
  progress.records[1_000_001] = Record { best: 2 }
  Tally.of(progress).link_path()
}

test "a link's notice stays until it's dismissed, and the link leaves the address bar" {
  (link, notice) = each((small_link(), carried), (Text("/?stars=%ff"), unread))
  tab = open_tab(link)
  expect notices(tab) == [notice] and tab.address() == "/"
  buy_for_ada(tab)
  wait(10m)
  expect notices(tab) == [notice]
  tab.click("Dismiss")
  expect notices(tab).is_empty()
}

test "a link takes no star away, and opening it again changes nothing" {
  tab = open_tab("/")
  win_the_hartleys(tab)
  tab.visit(small_link())
  expect album_stars(tab) == ["3 of 24 stars"] and tab.is_visible("Pip has the red coat!")
  expect street_stars(tab) == ["3 stars", "0 stars", "0 stars"]
  saved = tab.stored(:local, key)
  tab.visit(small_link())
  expect notices(tab) == [carried] and tab.stored(:local, key) == saved
}

test "a link that's cut short changes nothing, even in the name of its stars" {
  set_time_limit(120s)
  link = small_link()
  tab = open_tab("/?street=middle-lane&house=7")
  saved = tab.stored(:local, key)
  for size in [1, 2, 3, 4, 5, 6, 7, 8, 9, 10, 16, 160, 1511, 1512, 1518, 1519] {
    tab.visit(link[..size])
    expect tab.stored(:local, key) == saved and address(tab) == ["7 Middle Lane"]
    expect notices(tab) == if size >= "/?stars".size { [unread] } else { [] }
  }
}

test "a link that's opened in a new tab gives the first its stars, and keeps its move" {
  set_time_limit(120s)
  first = open_tab("/?street=middle-lane&house=7")
  follow_hints(first, 1)
  second = open_tab(small_link())
  follow_hints(first, 1)
  expect becomes_true(1s, () => second.is_visible("Year 3 of 5"))
  expect album_stars(first) == ["2 of 24 stars"] and album_stars(second) == ["2 of 24 stars"]
  expect notices(first).is_empty() and notices(second) == [carried]
}

test "a tab that hasn't heard of carried stars doesn't save over them" {
  other = open_tab(small_link(), browser: "another")
  tab = open_tab("/")
  tab.click("For Ada")
  tab.store(:local, key, other.stored(:local, key) else panic("no save"), is_heard: false)
  tab.click(css(".go"))
  expect album_stars(tab) == ["2 of 24 stars"] and tab.is_visible("Autumn 1951")
}

test "over a damaged save, a link keeps the sound stories, and one that's cut short saves nothing" {
  damaged = `{"records":[[1951,7],[1958,{"moves":[],"best":1}]]}`
  loss = "The saved story of the Hartleys couldn’t be read, so it starts afresh."
  tab = open_tab("/")
  tab.store(:local, key, damaged, is_heard: false)
  tab.visit(small_link()[..100])
  expect notices(tab) == [loss, unread] and tab.stored(:local, key) == damaged

  tab.visit(small_link())
  expect notices(tab) == [loss, carried] and tab.stored(:local, "{key}.unread") == damaged
  tab.reload()
  expect notices(tab).is_empty() and album_stars(tab) == ["5 of 24 stars"]
}
