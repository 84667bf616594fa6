import json
import test_tabs { becomes_true, css, open_tab }
import ./chapters { Chapter }
import ./neighbors { house_at }
import ./steps {
  address, album_stars, buy_for_ada, follow_hints, listed_houses, open_chapter, open_house,
  open_next_house, save_in, street_stars, win_2_easy_street_for_two_stars,
  win_hartleys_by_yellow_coat, worn, write_save,
}
import ./visits { won_street }

with test_tabs

// The page runs as JavaScript and this test doesn't, so it also shows that the two draw alike.
test "a typed address opens its family, and the hints win it at par" {
  set_time_limit(120s)
  street = Street.all[each(0..3)]
  house = house_at(Address { street, number: 12 })
  cousins = house.family.cousins
  tab = open_tab("/")
  expect address(tab).is_empty()
  open_house(tab, 12, street.label)
  expect address(tab) == ["12 {street.label}"] and tab.texts(css(".goal h2")) == [house.title]
  expect tab.is_visible("Year 1 of {street.years}")
  expect tab.texts(css(".plate")) == cousins.map(it => it.name)
  expect tab.texts(css(".chart .size")) == cousins.flat_map(it => it.sizes.map(size => "{size}"))
  expect worn(tab) == cousins.map(it => "{it.coat.color.name} {it.coat.size}")

  follow_hints(tab, street.years)
  tab.reload()
  expect tab.is_visible("Bought {house.par} · par {house.par}")
  expect tab.count(css(".ending .earned")) == 3 and album_stars(tab) == ["0 of 24 stars"]
  expect not tab.screen().contains("Pass it on") and not tab.screen().contains("last page")
}

test "a number that's on no house gets a sentence, and changes nothing" {
  tab = open_tab("/")
  buy_for_ada(tab)
  saved = save_in(tab)
  tab.click("Album")
  for (typed, sentence) in [
    ("0", "There’s no house 0. They’re numbered from 1 to 999."),
    ("1000", "There’s no house 1000. They’re numbered from 1 to 999."),
    ("-3", "There’s no house -3. They’re numbered from 1 to 999."),
    ("2.5", "A house number is a whole number from 1 to 999, written in digits."),
    ("twelve", "A house number is a whole number from 1 to 999, written in digits."),
    ("", "The address needs a house number, from 1 to 999."),
  ] {
    tab.type("House number", typed)
    expect tab.count(css(".mistake")) == 0
    tab.press_in("House number", "enter")
    expect tab.texts(css(".mistake")) == [sentence]
  }

  tab.click("Close")
  expect tab.is_visible("Autumn 1952") and save_in(tab) == saved
}

// Returns the lowest such house on Easy Street.
fn house_where(is_wanted: fn(Chapter) -> Bool) -> Int {
  for number in 2..=999 {
    if is_wanted(house_at(Address { street: :easy, number })) { return number }
  }

  panic("there's no such house")
}

test "families that share a first year or a surname keep their own years" {
  set_time_limit(120s)
  first = house_at(Address { street: :easy, number: 1 })
  other = each(
    house_where(it => it.family.first_year == 1951),
    house_where(it => it.family.first_year == first.family.first_year),
    house_where(it => it.title == first.title),
  )

  tab = open_tab("/")
  win_hartleys_by_yellow_coat(tab)
  open_house(tab, 1, "Easy Street")
  follow_hints(tab, 2)
  open_house(tab, other, "Easy Street")
  expect tab.is_visible("Year 1 of 4") and tab.is_disabled("Redo")
  follow_hints(tab, 1)
  tab.click("Undo")

  open_house(tab, 1, "Easy Street")
  expect tab.is_visible("Year 3 of 4") and tab.is_disabled("Redo")
  open_chapter(tab, "The Hartleys")
  expect tab.is_visible("Pip has the red coat!") and album_stars(tab) == ["3 of 24 stars"]
}

test "on a first visit the next house is number 1, and its win offers number 2" {
  set_time_limit(120s)
  tab = open_tab("/")
  expect street_stars(tab) == ["0 stars", "0 stars", "0 stars"]
  open_next_house(tab, "Easy Street")
  expect address(tab) == ["1 Easy Street"] and tab.is_visible("Year 1 of 4")
  follow_hints(tab, 4)
  expect tab.count(css(".diary li")) is 3 | 4 and tab.count(css(".ending .earned")) == 3
  expect tab.is_visible("Bought 2 · par 2")
  expect street_stars(tab) == ["3 stars", "0 stars", "0 stars"]
  expect album_stars(tab) == ["0 of 24 stars"]
  tab.click("Next house: 2 Easy Street")
  expect address(tab) == ["2 Easy Street"] and tab.is_visible("Year 1 of 4")
}

test "a win offers a lower house that was skipped, and none once the street is won" {
  set_time_limit(120s)
  tab = open_tab("/")
  write_save(tab, json.encode(won_street(:easy, but: [5, 999])))
  open_house(tab, 999, "Easy Street")
  follow_hints(tab, 4)
  tab.click("Next house: 5 Easy Street")
  follow_hints(tab, 4)
  expect tab.texts(css(".ending button")) == ["Play it again"]
  expect tab.is_visible("Every house on Easy Street has had its turn with the red coat.")
  expect street_stars(tab) == ["2,997 stars", "0 stars", "0 stars"]
  tab.click("Album")
  expect not tab.is_visible("Next house on Easy Street") and tab.count(css(".all-won")) == 1
}

test "the album lists the houses where a move was made, in order, to open again" {
  set_time_limit(120s)
  tab = open_tab("/")
  tab.click("Album")
  expect tab.is_visible("The houses where you’ve made a move will be listed here.")
  tab.click("Close")
  for (number, years) in [(3, 4), (1, 4), (2, 1), (4, 0)] {
    open_house(tab, number, "Easy Street")
    follow_hints(tab, years)
  }

  tab.click("Album")
  expect listed_houses(tab) == ["1 Easy Street", "2 Easy Street", "3 Easy Street"]
  expect [1, 2, 3].map(row => tab.count(css(".played tr:nth-child({row}) .earned"))) == [3, 0, 3]
  expect tab.is_visible(house_at(Address { street: :easy, number: 2 }).title)
  tab.click("Next house on Easy Street")
  expect address(tab) == ["2 Easy Street"] and tab.is_visible("Year 2 of 4")

  // A house stays in the list when its move is taken back.
  tab.click("Undo")
  open_next_house(tab, "Middle Lane")
  expect address(tab) == ["1 Middle Lane"] and tab.is_visible("Year 1 of 5")
  tab.click("Album")
  expect listed_houses(tab).size == 3
  tab.click("3 Easy Street")
  expect address(tab) == ["3 Easy Street"] and tab.count(css(".ending .earned")) == 3
}

test "with hundreds of houses, the list comes a page at a time, and can be searched" {
  set_time_limit(120s)
  tab = open_tab("/")
  write_save(tab, json.encode(won_street(:steep)))
  tab.resize(320, 700)
  tab.click("Album")
  expect listed_houses(tab) == List.filled_by(25, at => Text("{at + 1} Steep Hill"))
  expect not tab.overflows_horizontally(css(".album"))
  tab.type("Search your houses", "876")
  expect becomes_true(1s, () => listed_houses(tab) == ["876 Steep Hill"])
  tab.click("876 Steep Hill")
  expect address(tab) == ["876 Steep Hill"]
}

test "the page goes between a late year of a long house and a short chapter" {
  set_time_limit(120s)
  tab = open_tab("/?street=steep-hill&house=7")
  follow_hints(tab, 4)
  open_chapter(tab, "The Hartleys")
  expect tab.is_visible("Year 1 of 3")
  open_house(tab, 7, "Steep Hill")
  tab.resize(390, 800)
  expect tab.is_visible("Year 5 of 6") and tab.count(css(".grows")) == 5
}

test "a house says where the red coat is, until a year has been played" {
  (number, blurb) = each(
    (1, "The red coat is on loan, and Opal has it on."),
    (3, "The red coat is on loan, and it's in the attic."),
  )

  tab = open_tab("/?street=easy-street&house={number}")
  expect tab.is_visible(blurb)
  follow_hints(tab, 1)
  expect not tab.is_visible(blurb)
  tab.click("Undo")
  expect tab.is_visible(blurb)
}

test "the list of houses can be sorted by their stars, either way" {
  set_time_limit(120s)
  tab = open_tab("/?street=easy-street&house=1")
  follow_hints(tab, 4)
  tab.click("Next house: 2 Easy Street")
  win_2_easy_street_for_two_stars(tab)
  tab.click("Next house: 3 Easy Street")
  follow_hints(tab, 1)

  for step in ["Album", "Stars"] { tab.click(step) }
  expect listed_houses(tab) == ["3 Easy Street", "2 Easy Street", "1 Easy Street"]
  tab.click("Stars")
  expect listed_houses(tab) == ["1 Easy Street", "2 Easy Street", "3 Easy Street"]
}
