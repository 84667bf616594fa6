import json
import test_tabs { BrowserTab, becomes_true, css, open_tab }
import ./chapters { chapters }
import ./progress { Progress, Record }
import ./search { wander }
import ./solver { cheapest_win }
import ./steps {
  album_stars, bring_down, bring_down_for_bert, buy, buy_coats, buy_for_ada, follow_hints, go,
  open_chapter, patch, patch_for_bert, win_hartleys_by_green_coat, worn, write_save,
}
import ./story { Story }

with test_tabs

fn offer(tab: BrowserTab) -> List<Text> { tab.texts(css(".ending button")) }

// The first move loses the story, though nobody is cold until the second.
fn chill_the_okafors(tab: BrowserTab) {
  open_chapter(tab, "The Okafors")
  buy_coats(tab, [("Ify", "purple", "8 huge")])
  expect tab.is_visible("Autumn 1959") and not tab.screen().contains("Try 1958 again")
  expect tab.count(css(".ending, .hint")) == 0
  for step in ["Patch", "Ngozi, 3 winters"] { tab.click(step) }
  go(tab, patch)
}

test "a cold winter offers the year that lost the story, and Redo comes back from it" {
  tab = open_tab("/")
  chill_the_okafors(tab)
  expect tab.is_visible("Ngozi, Obi and Zuri shivered all through 1959.")
  expect offer(tab) == ["Try 1958 again"] and tab.is_focused("Try 1958 again")
  tab.click("Try 1958 again")
  expect tab.is_visible("Autumn 1958") and tab.is_disabled(buy)
  expect tab.count(css(".chosen, .hint")) == 0
  for _ in 0..2 { tab.click("Redo") }
  expect tab.is_visible("Ngozi, Obi and Zuri shivered all through 1959.")
}

test "Undo still takes back one year of a lost story" {
  tab = open_tab("/")
  chill_the_okafors(tab)
  tab.click("Undo")
  expect tab.is_visible("Autumn 1959")
}

test "the year that's offered is the last one, if that could have been won" {
  tab = open_tab("/")
  buy_for_ada(tab)
  for _ in 0..2 { patch_for_bert(tab, 5) }
  expect tab.is_visible("Bert and Pip shivered all through 1953.")
  tab.click("Try 1953 again")
  bring_down_for_bert(tab)
  expect tab.count(css(".ending .earned")) == 3 and album_stars(tab) == ["3 of 24 stars"]
}

// One tab is shown each story in turn, so an offer that's left over from the last one would show.
test "in every chapter, a lost story offers the latest year that can be won, as Grandmother does" {
  set_time_limit(240s)
  family = chapters[each(0..8)].family
  tab = open_tab("/")
  var losses = 0
  for seed in 0..4 {
    moves = wander(family, seed)
    story = Story.replay(family, moves)
    if story.game.ending == :won { continue }
    losses += 1
    turn = story.entries.find_last_where(it => cheapest_win(family, it.before) is not none)
    year = family.first_year + (turn else panic("the chapter can't be won"))

    var progress = Progress { open_key: family.first_year }
    progress.records[family.first_year] = Record { moves }
    write_save(tab, json.encode(progress))
    expect becomes_true(1s, () => offer(tab) == ["Try {year} again"])
    tab.click("Hint")
    expect tab.texts(css(".hint button")) == offer(tab)
  }

  // The Hartleys always win if everyone is kept warm.
  expect losses > 0 or family.first_year == 1951
}

test "a win at par earns three stars" {
  tab = open_tab("/")
  win_hartleys_by_green_coat(tab)
  expect tab.is_visible("Pip has the red coat!") and worn(tab)[4] == "red 6"
  expect tab.is_visible("Nobody was ever cold, and you bought 1 coat. It can’t be done with fewer.")
  expect tab.count(css(".ending .earned")) == 3
}

test "a cold winter is foretold, ends the story, and can be taken back" {
  tab = open_tab("/")
  tab.click("Patch")
  tab.click("Cora, 3 winters")
  expect tab.texts(css(".outlook.bad")) == ["Pip would be cold this winter."]
  go(tab, patch)
  expect tab.is_visible("Pip shivered all through 1951.")
  tab.click("Try 1951 again")
  expect tab.is_visible("Autumn 1951") and tab.is_disabled("Undo")
  expect tab.texts(css(".wearing"))[2] == "green 7 3 winters left"
}

test "a story that keeps everyone warm can still run out of winters" {
  tab = open_tab("/")
  open_chapter(tab, "The Okafors")
  for step in ["Attic", "yellow 10, 5 winters", "For Ngozi"] { tab.click(step) }
  go(tab, bring_down)
  for _ in 0..2 {
    tab.click("For Obi")
    go(tab, buy)
  }

  tab.click("For Obi")
  expect tab.texts(css(".outlook.bad"))
    == ["This is the last year, and Zuri wouldn’t have the red coat."]
  go(tab, buy)
  expect tab.is_visible(
    "Everyone kept warm, but 1961 was the last chance to get the red coat onto Zuri."
  )
  expect tab.texts(css(".purse.over")) == ["Bought 3 · par 1"]
  expect tab.texts(css(".ending button")) == ["Try 1960 again"]
}

test "a win in the last chapter offers no other" {
  set_time_limit(120s)
  tab = open_tab("/")
  open_chapter(tab, "The Riveras")
  follow_hints(tab, 8)
  expect tab.is_visible("That’s the last page of the album, and the coat is still going.")
  expect offer(tab) == ["Play it again"] and album_stars(tab) == ["3 of 24 stars"]
}
