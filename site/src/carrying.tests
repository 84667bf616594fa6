// Carrying stars from one browser to another, as from the one on a player's desk to their phone.
import json
import test_tabs { BrowserTab, becomes_true, css, open_tab, wait }
import ./links { Copier, RefusingCopier }
import ./progress { Progress, Record }
import ./steps {
  address, album_stars, bring_down, buy_coats, buy_for_ada, copy_stars, follow_hints, go,
  listed_houses, notices, open_house, open_next_house, save_in, street_stars,
  win_2_easy_street_for_two_stars, win_hartleys_by_yellow_coat, win_hartleys_for_one_star,
  write_save,
}
import ./tally { Tally, all_won }

with test_tabs

pub const carried = "Your stars have been carried over."
pub const unread = "That link’s stars couldn’t be read. Copy it again."

// It has two stars for the Hartleys, and three for 1 Easy Street.
pub fn small_link() -> Text {
  var progress = Progress {}
  progress.records[1951] = Record { best: 2 }
  progress.records[1_000_001] = Record { best: 2 }
  Tally.of(progress).link_path()
}

test "a link's notice stays until it's dismissed, and the link leaves the address bar" {
  (link, notice) = each((small_link(), carried), (Text("/?stars=%ff"), unread))
  tab = open_tab(link)
  expect notices(tab) == [notice] and tab.address() == "/"
  buy_for_ada(tab)
  wait(10m)
  expect notices(tab) == [notice]
  tab.click("Dismiss")
  expect notices(tab).is_empty()
}

test "a link takes no star away, and opening it again changes nothing" {
  tab = open_tab("/")
  win_hartleys_by_yellow_coat(tab)
  tab.visit(small_link())
  expect album_stars(tab) == ["3 of 24 stars"] and tab.is_visible("Pip has the red coat!")
  expect street_stars(tab) == ["3 stars", "0 stars", "0 stars"]
  saved = save_in(tab)
  tab.visit(small_link())
  expect notices(tab) == [carried] and save_in(tab) == saved
}

test "a link that's cut short changes nothing, even in the name of its stars" {
  set_time_limit(120s)
  link = small_link()
  tab = open_tab("/?street=middle-lane&house=7")
  saved = save_in(tab)
  for size in [1, 2, 3, 4, 5, 6, 7, 8, 9, 10, 16, 160, 1511, 1512, 1518, 1519] {
    tab.visit(link[..size])
    expect save_in(tab) == saved and address(tab) == ["7 Middle Lane"]
    expect notices(tab) == if size >= "/?stars".size { [unread] } else { [] }
  }
}

// Its link is `desk_link()`, which the other cases use so that it's only played once.
test "the desk's link has its stars, and nothing of its moves" {
  set_time_limit(4m)
  desk = open_tab("/")
  buy_coats(desk, [("Ada", "brown", "8 snug"), ("Ada", "brown", "9 snug")])
  for (number, street, years) in [(1, "Easy Street", 4), (999, "Steep Hill", 6)] {
    open_house(desk, number, street)
    follow_hints(desk, years)
  }

  open_house(desk, 2, "Easy Street")
  win_2_easy_street_for_two_stars(desk)
  open_house(desk, 5, "Easy Street")
  buy_coats(desk, [
    ("Nia", "brown", "9 roomy"), ("Dara", "brown", "5 roomy"), ("Nia", "brown", "11 roomy"),
  ])
  for step in [Text("Attic"), "For Faye"] { desk.click(step) }
  desk.click(css(".tile b", text: "red 6"))
  go(desk, bring_down)
  open_house(desk, 3, "Easy Street")
  follow_hints(desk, 1)
  expect copy_stars(desk) == desk_link()
}

pub fn desk_link() -> Text {
  var progress = all_won()
  progress.records.retain(
    (story, _) => story is 1951 | 1_000_001 | 1_000_002 | 1_000_005 | 3_000_999
  )
  for (story, over_par) in [(1951, 1), (1_000_002, 1), (1_000_005, 2)] {
    progress.records[story].best = progress.records[story].best.map(par => par + over_par)
  }

  Tally.of(progress).link_path()
}

fn expect_the_desks_stars(tab: BrowserTab, also_listed: [Text] = []) {
  tab.click("Album")
  expect tab.texts(css(".album .total")) == ["2 of 24 stars"]
  expect tab.count(css(".photo:first-child .earned")) == 2
  expect tab.texts(css(".street-stars")) == ["6 stars", "0 stars", "3 stars"]
  expect listed_houses(tab)
    == [Text("1 Easy Street"), "2 Easy Street", "5 Easy Street"] + also_listed + ["999 Steep Hill"]
  rows = ["nth-child(1)", "nth-child(2)", "nth-child(3)", "last-child"]
  expect rows.map(row => tab.count(css(".played tr:{row} .earned"))) == [3, 2, 1, 3]
  tab.click("Close")
}

test "in a new browser, carried stars count like any others, and bring no years" {
  set_time_limit(120s)
  tab = open_tab(desk_link())
  expect notices(tab) == [carried] and tab.texts(css(".goal h2")) == ["The Hartleys"]
  expect tab.is_visible("Autumn 1951") and tab.is_disabled("Undo") and tab.is_disabled("Redo")
  expect_the_desks_stars(tab)
  open_next_house(tab, "Easy Street")
  expect address(tab) == ["3 Easy Street"] and tab.is_visible("Year 1 of 4")
}

test "carried stars outlast a reload, and a better win raises them" {
  set_time_limit(120s)
  tab = open_tab(desk_link())
  tab.reload()
  expect notices(tab).is_empty()
  expect_the_desks_stars(tab)
  follow_hints(tab, 3)
  expect album_stars(tab) == ["3 of 24 stars"]
}

test "a link raises a lower win, and the open house stays open with its kept year" {
  set_time_limit(120s)
  tab = open_tab("/")
  win_hartleys_for_one_star(tab)
  expect album_stars(tab) == ["1 of 24 stars"]
  open_house(tab, 7, "Middle Lane")
  follow_hints(tab, 2)
  tab.click("Undo")
  tab.visit(desk_link())
  expect_the_desks_stars(tab, also_listed: ["7 Middle Lane"])
  expect address(tab) == ["7 Middle Lane"] and tab.is_visible("Year 2 of 5")
  tab.click("Redo")
  expect tab.is_visible("Year 3 of 5")
}

test "carried stars can be carried on" {
  set_time_limit(120s)
  expect_the_desks_stars(open_tab(copy_stars(open_tab(desk_link())), browser: "third"))
}

test "a link without its last character gives no stars" {
  link = desk_link()
  tab = open_tab(link[..link.size - 1])
  expect notices(tab) == [unread] and album_stars(tab) == ["0 of 24 stars"]
  expect street_stars(tab) == ["0 stars", "0 stars", "0 stars"]
  tab.click("Album")
  expect tab.is_visible("The houses where you’ve made a move will be listed here.")
}

test "there's nothing to copy until a story is won" {
  set_time_limit(120s)
  tab = open_tab("/")
  for (years, is_disabled) in [(0, true), (1, true), (2, false)] {
    follow_hints(tab, years)
    tab.click("Album")
    expect tab.is_disabled("Copy my stars") == is_disabled
    tab.click("Close")
  }
}

test "with everything won, the link is short enough for a message, and carries it all" {
  set_time_limit(4m)
  desk = open_tab("/")
  write_save(desk, json.encode(all_won()))
  phone = open_tab(copy_stars(desk), browser: "phone")
  phone.click("Album")
  expect phone.is_visible("24 of 24 stars")
  expect phone.texts(css(".street-stars")) == ["2,997 stars", "2,997 stars", "2,997 stars"]
  expect phone.texts(css(".all-won")) == ["All won!", "All won!", "All won!"]
}

test "a link that the browser won't copy is shown, and fits a phone"
    with Copier = RefusingCopier {} {
  set_time_limit(120s)
  tab = open_tab(desk_link())
  tab.resize(320, 700)
  for step in ["Album", "Copy my stars"] { tab.click(step) }
  expect becomes_true(1s, () => tab.has_text(css(".copied"), "This browser wouldn’t copy it."))
  expect tab.texts(css(".url")) is [shown]
    and shown.starts_with("http")
    and shown.ends_with(desk_link())
  expect not tab.overflows_horizontally(css("html"))
    and not tab.overflows_horizontally(css(".album"))
}

test "a link with an address too brings its stars, whether or not there's such a house" {
  set_time_limit(120s)
  desk = open_tab("/")
  follow_hints(desk, 3)
  link = copy_stars(desk)

  phone = open_tab("{link}&street=easy-street&house=12", browser: "phone")
  expect address(phone) == ["12 Easy Street"] and notices(phone) == [carried]
  expect album_stars(phone) == ["3 of 24 stars"]

  tablet = open_tab("{link}&street=easy-street&house=0", browser: "tablet")
  expect tablet.texts(css(".goal h2")) == ["The Hartleys"]
  expect notices(tablet) == [
    carried,
    "That link doesn’t lead to a house. There’s no house 0. They’re numbered from 1 to 999.",
  ]
  expect album_stars(tablet) == ["3 of 24 stars"]
}
