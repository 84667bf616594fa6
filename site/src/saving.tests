// What outlasts a reload, and what becomes of years and stars that the browser won't save.
import json
import random
import test_tabs { BrowserTab, becomes_true, css, open_tab }
import ./chapters { chapters }
import ./game { Game }
import ./progress { Progress, Record }
import ./solver { cheapest_win }
import ./steps {
  album_stars, bring_down, copy_stars, follow_hints, follow_hints_by_key, open_chapter, save_in,
  set_aside_in, street_stars, win_hartleys_by_green_coat, win_hartleys_for_one_star, worn,
  write_save,
}
import ./tally { Tally }

with test_tabs

test "each chapter keeps its own place, through a reload in the middle of a chain" {
  tab = open_tab("/")
  win_hartleys_by_green_coat(tab)
  tab.click("Pass it on to the Okafors")
  expect tab.texts(css(".aim"))
    == ["Keep everyone warm, and get Grandmother’s red coat onto Zuri by 1961."]
  tab.click("Attic")
  tab.click("yellow 10, 5 winters")
  tab.click("For Ngozi")
  tab.click(bring_down)
  tab.reload()
  expect tab.is_visible("Autumn 1959") and worn(tab)[0] == "yellow 10"

  open_chapter(tab, "The Hartleys")
  expect tab.is_visible("Pip has the red coat!")
}

test "the game goes on when the browser won't save it" {
  tab = open_tab("/")
  tab.set_storage_full(true)
  win_hartleys_by_green_coat(tab)
  expect tab.is_visible("Pip has the red coat!")
}

fn win_easy_street_in_another_tab() {
  other = open_tab("/?street=easy-street&house=1")
  follow_hints(other, 4)
  other.close()
}

fn stars(tab: BrowserTab) -> (Text, Text) { (album_stars(tab)[0], street_stars(tab)[0]) }

test "a tab that once couldn't save copies another's stars, and saves its own next win" {
  set_time_limit(120s)
  tab = open_tab("/")
  follow_hints(tab, 3)
  tab.set_storage_full(true)
  for step in ["Pass it on to the Okafors", "Dismiss"] { tab.click(step) }
  tab.set_storage_full(false)
  win_easy_street_in_another_tab()
  expect stars(open_tab(copy_stars(tab), browser: "phone")) == ("3 of 24 stars", "3 stars")

  open_chapter(tab, "The Okafors")
  follow_hints(tab, 4)
  tab.reload()
  expect tab.is_visible("Zuri has the red coat!") and stars(tab) == ("6 of 24 stars", "3 stars")
}

test "stars that couldn't be saved are saved later, beside another tab's" {
  set_time_limit(120s)
  tab = open_tab("/")
  tab.set_storage_full(true)
  follow_hints(tab, 3)
  tab.click("Dismiss")
  tab.set_storage_full(false)
  win_easy_street_in_another_tab()

  open_chapter(tab, "The Okafors")
  follow_hints(tab, 1)
  tab.reload()
  expect tab.is_visible("Year 2 of 4") and stars(tab) == ("3 of 24 stars", "3 stars")
}

test "an unsaved win gives way to another tab's costlier one, and keeps its own stars" {
  set_time_limit(120s)
  tab = open_tab("/")
  tab.set_storage_full(true)
  follow_hints(tab, 3)
  tab.click("Dismiss")
  tab.set_storage_full(false)
  other = open_tab("/")
  win_hartleys_for_one_star(other)
  other.close()
  expect becomes_true(1s, () => tab.is_visible("Bought 3 · par 1"))
  expect album_stars(tab) == ["3 of 24 stars"]

  tab.click("Undo")
  tab.reload()
  expect tab.is_visible("Autumn 1953") and tab.is_visible("Bought 2 · par 1")
  expect album_stars(tab) == ["3 of 24 stars"]
}

test "unsaved years are saved once there's room, even if it was made by clearing the save" {
  tab = open_tab("/")
  follow_hints(tab, 1)
  tab.set_storage_full(true)
  follow_hints(tab, 2)
  if each(false, true) { write_save(tab, none) }
  tab.set_storage_full(false)
  open_chapter(tab, "The Hartleys")
  tab.reload()
  expect tab.is_visible("Pip has the red coat!") and album_stars(tab) == ["3 of 24 stars"]
}

// There's room again, and another tab has written `save`, which this one hasn't heard of.
fn behind_with_an_unsaved_win(save: Str) -> BrowserTab {
  tab = open_tab("/")
  tab.set_storage_full(true)
  follow_hints(tab, 3)
  tab.set_storage_full(false)
  write_save(tab, save, is_heard: false)
  tab
}

test "an unsaved win's stars are saved by a move that only brings the tab up to date" {
  damaged = `{"open_year":1958,"records":[[1958,{"moves":[{"patch":5}],"best":2}],[1965,7]]}`
  save = each(damaged, damaged.replace(",[1965,7]", ""))
  tab = behind_with_an_unsaved_win(save)
  tab.click("Undo")
  expect story_in(tab) == (1958, 1) and (set_aside_in(tab) == save) == (save == damaged)
  tab.reload()
  expect story_in(tab) == (1958, 1) and album_stars(tab) == ["5 of 24 stars"]
}

test "a link has both the stars that a tab couldn't save and those that it hasn't heard of" {
  tab = behind_with_an_unsaved_win(`{"records":[[1958,{"moves":[],"best":2}]]}`)
  expect album_stars(open_tab(copy_stars(tab), browser: "phone")) == ["5 of 24 stars"]
}

// Every chapter is a year short of a win, so that short sessions have many of them.
pub const nearly_won = Progress {
  open_key: 1951,
  records: Map.of(chapters, chapter => {
    plan = cheapest_win(chapter.family, Game(chapter.family)) else panic("it can't be won")
    (chapter.key(), Record { moves: plan[..plan.size - 1] })
  }),
}

pub fn progress_in(tab: BrowserTab) -> Progress {
  json.try_decode<Progress>(save_in(tab) else panic("nothing is saved"))
    else panic("the save is damaged")
}

pub fn has_stars_of(progress: Progress, other: Progress) -> Bool {
  chapters.all(it => progress.stars_of(it.challenge()) >= other.stars_of(it.challenge()))
}

// The open chapter's key, and how many of its years stand.
pub fn story_in(tab: BrowserTab) -> (Int, Int) {
  title = tab.texts(css(".goal h2"))[0]
  chapter = chapters.first_where(it => it.title == title) else panic("{title} isn't a chapter")
  (chapter.key(), tab.count(css(".diary li")))
}

// `wins` has each win that a tab has shown, and `played` has the stories that it has played since
// the other tab last saved.
data Sitting { tab: BrowserTab, wins: Progress = Progress {}, played: List<Int> = [] }

type Step = move | open | copy_link | fill_or_make_room

test "however storage fills and empties, two tabs save when they can, and cost each other nothing" {
  set_time_limit(4m)
  var rng = random.new(each(0..4)), is_full = false
  var sittings = [Sitting { tab: open_tab("/") }, Sitting { tab: open_tab("/") }]
  for it in sittings { write_save(it.tab, json.encode(nearly_won)) }
  steps = [Step.move, :move, :move, :open, :open, :copy_link, :fill_or_make_room]
  for _ in 0..40 {
    (here, step) = (rng.below(2), steps[rng.below(steps.size)])
    (tab, other) = (copy sittings[here].tab, copy sittings[1 - here].tab)
    before = progress_in(tab)
    match step {
      :fill_or_make_room => {
        is_full = not is_full
        tab.set_storage_full(is_full)
      }
      :open => open_chapter(tab, chapters[rng.below(chapters.size)].title)
      :move => {
        (story, _) = story_in(tab)
        sittings[here].played.push(story)
        if tab.is_disabled("Hint") { tab.press("u") } else { follow_hints_by_key(tab, 1) }
        if tab.is_disabled("Hint") { sittings[here].wins.records[story] = Record { best: 0 } }
      }
      :copy_link => if not has_stars_of(Progress {}, before) {
        var carried = Progress {}
        tally = Tally.read(copy_stars(tab)["/?stars=".size..]) else panic("the link can't be read")
        tally.add_to(edit carried)
        expect has_stars_of(carried, before) and has_stars_of(carried, sittings[here].wins)
      }
    }

    // No saved star is lost, and saved years only change by being played.
    after = progress_in(tab)
    expect has_stars_of(after, before)
    for story, record in before.records {
      expect sittings[here].played.has(story)
        or after.record_of(story) == Record { ..record, best: after.record_of(story).best }
    }

    // Once there's room, what the tab shows is saved, and so is every star that it has won.
    if not is_full and step is :move | :open {
      (story, years) = story_in(tab)
      expect after.open_key == story and after.record_of(story).moves.size == years
      expect has_stars_of(after, sittings[here].wins)
    }

    if after != before {
      sittings[1 - here].played.clear()
      expect becomes_true(1s, () => story_in(other) == story_in(tab))
    }
  }
}
