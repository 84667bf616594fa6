// When and where the page warns that the browser won't save.
import json
import random
import test_tabs { BrowserTab, css, open_tab, wait }
import ./chapters { chapters }
import ./progress { Progress, Record }
import ./saving { has_stars_of, nearly_won, progress_in, story_in }
import ./steps {
  album_stars, copy_stars, follow_hints, notices, open_chapter, open_house, press_keys, write_save,
}
import ./tally { Tally }

with test_tabs

const warning = "Your changes couldn't be saved on this device."

fn dismiss_all(tab: BrowserTab) {
  if tab.count(css(".notice.success")) > 0 { tab.click(css(".notice.success button")) }
  if tab.is_visible(warning) { tab.click("Dismiss") }
}

test "a dismissed warning comes back with each win that can't be saved" {
  set_time_limit(120s)
  tab = open_tab("/")
  tab.set_storage_full(true)
  follow_hints(tab, 1)
  tab.click("Dismiss")
  follow_hints(tab, 1)
  expect not tab.is_visible(warning)
  follow_hints(tab, 1)
  expect tab.is_visible("Pip has the red coat!") and tab.is_visible(warning)

  tab.click("Dismiss")
  open_house(tab, 1, "Easy Street")
  expect not tab.is_visible(warning)
  follow_hints(tab, 4)
  expect tab.is_visible("Tess has the red coat!") and tab.is_visible(warning)
}

test "the warning stays until a save works, and then shows again at the next that doesn't" {
  tab = open_tab("/")
  tab.set_storage_full(true)
  follow_hints(tab, 1)
  wait(10m)
  expect tab.is_visible(warning)
  if each(false, true) { tab.click("Dismiss") }
  tab.set_storage_full(false)
  tab.click("Undo")
  expect not tab.is_visible(warning)
  tab.set_storage_full(true)
  tab.click("Redo")
  expect tab.is_visible(warning)
}

test "a link's stars that can't be saved bring one warning, and are saved once there's room" {
  set_time_limit(120s)
  desk = open_tab("/", browser: "desk")
  follow_hints(desk, 3)
  link = copy_stars(desk)

  tab = open_tab("/")
  tab.set_storage_full(true)
  tab.visit(link)
  expect notices(tab) == ["Your stars have been carried over.", warning]
  dismiss_all(tab)
  follow_hints(tab, 1)
  expect notices(tab).is_empty()

  tab.set_storage_full(false)
  tab.click("Undo")
  tab.reload()
  expect tab.is_visible("Autumn 1951") and not tab.is_disabled("Redo")
  expect album_stars(tab) == ["3 of 24 stars"]
}

test "the warning is in the window, clear of the move's button, and can be dismissed over the album" {
  set_time_limit(120s)
  tab = open_tab("/")
  tab.set_storage_full(true)
  follow_hints(tab, 1)
  tab.press("1")
  for (width, height) in [(1280, 600), (320, 700), (390, 800)] {
    tab.resize(width, height)
    (bar, button) = (tab.bounding_box(css(".save-warning")), tab.bounding_box(css(".go")))
    expect bar.y + bar.height == F64(height) and button.y + button.height <= bar.y
  }

  for step in ["Album", "Dismiss"] { tab.click(step) }
  expect not tab.is_visible(warning) and tab.is_visible("The family album")
}

type Deed = play | play_and_dismiss | undo | redo | open | follow_link | fill_or_make_room

// Every notice is dismissed as soon as it has been seen, even while the year is being acted out.
test "stars that are won or carried over in any way are saved, or show with a warning" {
  set_time_limit(4m)
  var rng = random.new(each(0..4)), is_full = true
  tab = open_tab("/")
  write_save(tab, json.encode(nearly_won))
  tab.set_storage_full(true)
  deeds = Deed.all[..] + [Deed.play, :play_and_dismiss, :undo, :redo, :open]
  for _ in 0..40 {
    (deed, chapter) = (deeds[rng.below(deeds.size)], chapters[rng.below(chapters.size)])
    was_won = tab.is_disabled("Hint")
    var gained = Progress {}
    match deed {
      :play | :play_and_dismiss => if not was_won {
        press_keys(tab, "hw")
        if deed == :play_and_dismiss { dismiss_all(tab) }
        if rng.below(2) == 0 { tab.press("w") } else { wait(20s) }
      }
      :undo => if was_won { tab.press("u") }
      :redo => tab.press("r")
      :open => open_chapter(tab, chapter.title)
      :follow_link => {
        gained.records[chapter.key()] = Record { best: chapter.par + 1 }
        tab.visit(Tally.of(gained).link_path())
      }
      :fill_or_make_room => {
        is_full = not is_full
        tab.set_storage_full(is_full)
      }
    }

    if deed is :play | :play_and_dismiss | :redo and not was_won and tab.is_disabled("Hint") {
      gained.records[story_in(tab).0] = Record { best: 0 }
    }

    expect has_stars_of(progress_in(tab), gained) or tab.is_visible(warning)
    expect is_full or not tab.is_visible(warning)
    dismiss_all(tab)
  }
}
