import random
import test_tabs { becomes_true, css, open_tab }
import ./steps {
  address, album_stars, buy_for_ada, follow_hints, follow_hints_by_key, notices, open_chapter,
  open_house, save_in, win_hartleys_by_yellow_coat,
}

with test_tabs

test "a copied link opens the same family for anyone, with their own progress" {
  set_time_limit(120s)
  tab = open_tab("/")
  open_house(tab, 999, "Steep Hill")
  unplayed = tab.screen()
  follow_hints(tab, 2)
  tab.click("Copy link")
  expect becomes_true(1s, () => tab.is_visible("Copied."))
  link = tab.copied() else panic("nothing was copied")
  path = "/?street=steep-hill&house=999"
  expect link.split('/').list() is ["http:" | "https:", "", _, _] and link.ends_with(path)

  visitor = open_tab("/", browser: "another")
  open_house(visitor, 998, "Steep Hill")
  follow_hints(visitor, 1)
  open_house(visitor, 999, "Easy Street")
  visitor.visit(path)
  expect visitor.is_visible("Year 1 of 6") and visitor.screen() == unplayed

  open_house(tab, 1, "Steep Hill")
  expect not tab.is_visible("Copied.")
  tab.visit(path)
  expect address(tab) == ["999 Steep Hill"] and tab.is_visible("Year 3 of 6")
}

pub data RefusingCopier {}

pub RefusingCopier is Copier {
  fn write(self, _link: Str) -> Copier.write { :refused }
}

test "a house's link that the browser won't copy is shown, and the Album starts at its street"
    with Copier = RefusingCopier {} {
  tab = open_tab("/?street=steep-hill&house=7")
  tab.click("Copy link")
  expect becomes_true(1s, () => tab.count(css(".url")) == 1)
  link = tab.texts(css(".url"))[0]
  expect link.starts_with("http") and link.ends_with("/?street=steep-hill&house=7")
  expect tab.texts(css(".copied")) == ["This browser wouldn’t copy it. The link is {link}"]
  tab.click("Album")
  expect tab.value("Street") == "steep"
}

test "a link costs no other story, and a reload stays with the family that was being played" {
  set_time_limit(120s)
  tab = open_tab("/")
  win_hartleys_by_yellow_coat(tab)
  tab.visit("/?street=middle-lane&house=7")
  follow_hints(tab, 2)
  tab.click("Undo")
  tab.reload()
  expect address(tab) == ["7 Middle Lane"]
  open_chapter(tab, "The Hartleys")
  tab.reload()
  expect tab.is_visible("Pip has the red coat!") and album_stars(tab) == ["3 of 24 stars"]

  open_house(tab, 7, "Middle Lane")
  expect tab.is_visible("Year 2 of 5")
  tab.click("Redo")
  expect tab.is_visible("Year 3 of 5")
  open_house(tab, 7, "Easy Street")
  expect tab.is_visible("Year 1 of 4") and tab.is_disabled("Redo")
}

test "a link to an address that doesn't exist gets a sentence, and changes nothing" {
  (query, sentence) = each(
    (
      "street=elm-street&house=7",
      "There’s no such street. The neighbors live on Easy Street, Middle Lane and Steep Hill.",
    ),
    (
      "house=7",
      "There’s no such street. The neighbors live on Easy Street, Middle Lane and Steep Hill.",
    ),
    ("street=steep-hill", "The address needs a house number, from 1 to 999."),
    ("street=steep-hill&house=1000", "There’s no house 1000. They’re numbered from 1 to 999."),
    (
      "street=steep-hill&house=%ff",
      "A house number is a whole number from 1 to 999, written in digits.",
    ),
  )

  tab = open_tab("/")
  buy_for_ada(tab)
  saved = save_in(tab)
  tab.visit("/?{query}")
  expect notices(tab) == ["That link doesn’t lead to a house. {sentence}"]
  expect tab.is_visible("Autumn 1952") and save_in(tab) == saved
  tab.click("Dismiss")
  expect tab.count(css(".notice")) == 0
}

// The stories differ in length, and the houses share a number or a street.
table Place | query: Str                    | years: Int {
  hartleys  | ""                            | 3
  easy_7    | "?street=easy-street&house=7" | 4
  steep_7   | "?street=steep-hill&house=7"  | 6
  steep_8   | "?street=steep-hill&house=8"  | 6
}

type Step = go_to(Place) | bad_link | play | undo | redo | reload

// The model counts the years that stand and that are kept in each story. No house can be won in
// two, and nor can the Hartleys.
test "whatever is done in one story, each of the others stays as it was left" {
  set_time_limit(4m)
  var rng = random.new(each(0..4))
  choices = Place.all.map(place => Step.go_to(place))
    + [:bad_link, :play, :play, :play, :undo, :undo, :redo, :reload]
  steps = List.filled_by(40, _ => choices[rng.below(choices.size)])

  tab = open_tab("/")
  var here = Place.hartleys, standing = [0; 4], kept = [0; 4]
  for step in steps + Place.all.map(place => Step.go_to(place)) {
    at = Int(here)
    match step {
      :go_to(place) => {
        if place == :hartleys {
          open_chapter(tab, "The Hartleys")
        } else {
          tab.visit("/{place.query}")
        }

        here = place
      }
      :bad_link => tab.visit("/?street=easy-street&house=0")
      :reload => tab.reload()
      :play => if standing[at] < 2 {
        follow_hints_by_key(tab, 1)
        (standing[at], kept[at]) = (standing[at] + 1, max(0, kept[at] - 1))
      }
      :undo => {
        tab.press("u")
        if standing[at] > 0 { (standing[at], kept[at]) = (standing[at] - 1, kept[at] + 1) }
      }
      :redo => {
        tab.press("r")
        if kept[at] > 0 { (standing[at], kept[at]) = (standing[at] + 1, kept[at] - 1) }
      }
    }

    expect tab.is_visible("Year {standing[Int(here)] + 1} of {here.years}")
    expect tab.is_disabled("Redo") == (kept[Int(here)] == 0)
  }
}
