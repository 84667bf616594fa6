// What becomes of years and stars that the browser won't save.
import json
import random
import test_tabs { BrowserTab, becomes_true, css, open_tab, wait }
import ./chapters { chapters }
import ./game { Game }
import ./progress { Progress, Record }
import ./solver { cheapest_win }
import ./steps {
  album_stars, copy_stars, follow_hints, follow_hints_by_key, open_chapter, open_house, press_keys,
  save_in, set_aside_in, street_stars, write_save,
}
import ./tally { Tally }

with test_tabs

const warning = "Your changes couldn't be saved on this device."

fn win_easy_street_in_another_tab() {
  other = open_tab("/?street=easy-street&house=1")
  follow_hints(other, 4)
  other.close()
}

fn stars(tab: BrowserTab) -> (Text, Text) { (album_stars(tab)[0], street_stars(tab)[0]) }

test "a tab that once couldn't save copies another's stars, and saves its own next win" {
  set_time_limit(120s)
  tab = open_tab("/")
  follow_hints(tab, 3)
  tab.set_storage_full(true)
  for step in ["Pass it on to the Okafors", "Dismiss"] { tab.click(step) }
  tab.set_storage_full(false)
  win_easy_street_in_another_tab()
  expect stars(open_tab(copy_stars(tab), browser: "phone")) == ("3 of 24 stars", "3 stars")

  open_chapter(tab, "The Okafors")
  follow_hints(tab, 4)
  tab.reload()
  expect tab.is_visible("Zuri has the red coat!") and stars(tab) == ("6 of 24 stars", "3 stars")
}

test "stars that couldn't be saved are saved later, beside another tab's" {
  set_time_limit(120s)
  tab = open_tab("/")
  tab.set_storage_full(true)
  follow_hints(tab, 3)
  tab.click("Dismiss")
  tab.set_storage_full(false)
  win_easy_street_in_another_tab()

  open_chapter(tab, "The Okafors")
  follow_hints(tab, 1)
  tab.reload()
  expect tab.is_visible("Year 2 of 4") and stars(tab) == ("3 of 24 stars", "3 stars")
}

test "unsaved years are saved once there's room, even if it was made by clearing the save" {
  tab = open_tab("/")
  follow_hints(tab, 1)
  tab.set_storage_full(true)
  follow_hints(tab, 2)
  if each(false, true) { write_save(tab, none) }
  tab.set_storage_full(false)
  open_chapter(tab, "The Hartleys")
  tab.reload()
  expect tab.is_visible("Pip has the red coat!") and album_stars(tab) == ["3 of 24 stars"]
}

// There's room again, and another tab has written `save`, which this one hasn't heard of.
fn behind_with_an_unsaved_win(save: Str) -> BrowserTab {
  tab = open_tab("/")
  tab.set_storage_full(true)
  follow_hints(tab, 3)
  tab.set_storage_full(false)
  write_save(tab, save, is_heard: false)
  tab
}

test "an unsaved win's stars are saved by a move that only brings the tab up to date" {
  damaged = `{"open_year":1958,"records":[[1958,{"moves":[{"patch":5}],"best":2}],[1965,7]]}`
  save = each(damaged, damaged.replace(",[1965,7]", ""))
  tab = behind_with_an_unsaved_win(save)
  tab.click("Undo")
  expect story_in(tab) == (1958, 1) and (set_aside_in(tab) == save) == (save == damaged)
  tab.reload()
  expect story_in(tab) == (1958, 1) and album_stars(tab) == ["5 of 24 stars"]
}

test "a link has both the stars that a tab couldn't save and those that it hasn't heard of" {
  tab = behind_with_an_unsaved_win(`{"records":[[1958,{"moves":[],"best":2}]]}`)
  expect album_stars(open_tab(copy_stars(tab), browser: "phone")) == ["5 of 24 stars"]
}

test "a dismissed warning comes back with each win that can't be saved" {
  set_time_limit(120s)
  tab = open_tab("/")
  tab.set_storage_full(true)
  follow_hints(tab, 1)
  tab.click("Dismiss")
  follow_hints(tab, 1)
  expect not tab.is_visible(warning)
  follow_hints(tab, 1)
  expect tab.is_visible("Pip has the red coat!") and tab.is_visible(warning)

  tab.click("Dismiss")
  open_house(tab, 1, "Easy Street")
  expect not tab.is_visible(warning)
  follow_hints(tab, 4)
  expect tab.is_visible("Tess has the red coat!") and tab.is_visible(warning)
}

test "the warning stays until a save works, and then shows again at the next that doesn't" {
  tab = open_tab("/")
  tab.set_storage_full(true)
  follow_hints(tab, 1)
  wait(10m)
  expect tab.is_visible(warning)
  if each(false, true) { tab.click("Dismiss") }
  tab.set_storage_full(false)
  tab.click("Undo")
  expect not tab.is_visible(warning)
  tab.set_storage_full(true)
  tab.click("Redo")
  expect tab.is_visible(warning)
}

test "the warning is in the window, clear of the move's button, and can be dismissed over the album" {
  set_time_limit(120s)
  tab = open_tab("/")
  tab.set_storage_full(true)
  follow_hints(tab, 1)
  tab.press("1")
  for (width, height) in [(1280, 600), (320, 700), (390, 800)] {
    tab.resize(width, height)
    (bar, button) = (tab.bounding_box(css(".save-warning")), tab.bounding_box(css(".go")))
    expect bar.y + bar.height == F64(height) and button.y + button.height <= bar.y
  }

  for step in ["Album", "Dismiss"] { tab.click(step) }
  expect not tab.is_visible(warning) and tab.is_visible("The family album")
}

// Every chapter is a year short of a win, so that short sessions have many of them.
const nearly_won = Progress {
  open_key: 1951,
  records: Map.of(chapters, chapter => {
    plan = cheapest_win(chapter.family, Game(chapter.family)) else panic("it can't be won")
    (chapter.key(), Record { moves: plan[..plan.size - 1] })
  }),
}

fn progress_in(tab: BrowserTab) -> Progress {
  json.try_decode<Progress>(save_in(tab) else panic("nothing is saved"))
    else panic("the save is damaged")
}

fn has_stars_of(progress: Progress, other: Progress) -> Bool {
  chapters.all(it => progress.stars_of(it.key(), it.par) >= other.stars_of(it.key(), it.par))
}

// The open chapter's key, and how many of its years stand.
fn story_in(tab: BrowserTab) -> (Int, Int) {
  title = tab.texts(css(".goal h2"))[0]
  chapter = chapters.first_where(it => it.title == title) else panic("{title} isn't a chapter")
  (chapter.key(), tab.count(css(".diary li")))
}

// `wins` has each win that a tab has shown, and `played` has the stories that it has played since
// the other tab last saved.
data Sitting { tab: BrowserTab, wins: Progress = Progress {}, played: List<Int> = [] }

type Step = move | open | copy_link | fill_or_make_room

test "however storage fills and empties, two tabs save when they can, and cost each other nothing" {
  set_time_limit(4m)
  var rng = random.new(each(0..4)), is_full = false
  var sittings = [Sitting { tab: open_tab("/") }, Sitting { tab: open_tab("/") }]
  for it in sittings { write_save(it.tab, json.encode(nearly_won)) }
  steps = [Step.move, :move, :move, :open, :open, :copy_link, :fill_or_make_room]
  for _ in 0..40 {
    (here, step) = (rng.below(2), steps[rng.below(steps.size)])
    (tab, other) = (copy sittings[here].tab, copy sittings[1 - here].tab)
    before = progress_in(tab)
    match step {
      :fill_or_make_room => {
        is_full = not is_full
        tab.set_storage_full(is_full)
      }
      :open => open_chapter(tab, chapters[rng.below(chapters.size)].title)
      :move => {
        (story, _) = story_in(tab)
        sittings[here].played.push(story)
        if tab.is_disabled("Hint") { tab.press("u") } else { follow_hints_by_key(tab, 1) }
        if tab.is_disabled("Hint") { sittings[here].wins.records[story] = Record { best: 0 } }
      }
      :copy_link => if not has_stars_of(Progress {}, before) {
        var carried = Progress {}
        tally = Tally.read(copy_stars(tab)["/?stars=".size..]) else panic("the link can't be read")
        tally.add_to(edit carried)
        expect has_stars_of(carried, before) and has_stars_of(carried, sittings[here].wins)
      }
    }

    // No saved star is lost, and saved years only change by being played.
    after = progress_in(tab)
    expect has_stars_of(after, before)
    for story, record in before.records {
      expect sittings[here].played.has(story)
        or after.record_of(story) == Record { ..record, best: after.record_of(story).best }
    }

    // Once there's room, what the tab shows is saved, and so is every star that it has won.
    if not is_full and step is :move | :open {
      (story, years) = story_in(tab)
      expect after.open_key == story and after.record_of(story).moves.size == years
      expect has_stars_of(after, sittings[here].wins)
    }

    if after != before {
      sittings[1 - here].played.clear()
      expect becomes_true(1s, () => story_in(other) == story_in(tab))
    }
  }
}

type Deed = play | play_and_dismiss | undo | redo | open | follow_link | fill_or_make_room

fn dismiss_all(tab: BrowserTab) {
  if tab.count(css(".notice.success")) > 0 { tab.click(css(".notice.success button")) }
  if tab.is_visible(warning) { tab.click("Dismiss") }
}

// Every notice is dismissed as soon as it has been seen, even while the year is being acted out.
test "stars that are won or carried over in any way are saved, or show with a warning" {
  set_time_limit(4m)
  var rng = random.new(each(0..4)), is_full = true
  tab = open_tab("/")
  write_save(tab, json.encode(nearly_won))
  tab.set_storage_full(true)
  deeds = Deed.all[..] + [Deed.play, :play_and_dismiss, :undo, :redo, :open]
  for _ in 0..40 {
    (deed, chapter) = (deeds[rng.below(deeds.size)], chapters[rng.below(chapters.size)])
    was_won = tab.is_disabled("Hint")
    var gained = Progress {}
    match deed {
      :play | :play_and_dismiss => if not was_won {
        press_keys(tab, "hw")
        if deed == :play_and_dismiss { dismiss_all(tab) }
        if rng.below(2) == 0 { tab.press("w") } else { wait(20s) }
      }
      :undo => if was_won { tab.press("u") }
      :redo => tab.press("r")
      :open => open_chapter(tab, chapter.title)
      :follow_link => {
        gained.records[chapter.key()] = Record { best: chapter.par + 1 }
        tab.visit(Tally.of(gained).link_path())
      }
      :fill_or_make_room => {
        is_full = not is_full
        tab.set_storage_full(is_full)
      }
    }

    if deed is :play | :play_and_dismiss | :redo and not was_won and tab.is_disabled("Hint") {
      gained.records[story_in(tab).0] = Record { best: 0 }
    }

    expect has_stars_of(progress_in(tab), gained) or tab.is_visible(warning)
    expect is_full or not tab.is_visible(warning)
    dismiss_all(tab)
  }
}
