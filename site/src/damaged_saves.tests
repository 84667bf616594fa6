// What the page keeps of a damaged save, and what it says about the rest.
import json
import test_tabs { becomes_true, css, open_tab, wait }
import ./carrying { carried, small_link, unread }
import ./chapters { chapters }
import ./game { Game }
import ./solver { cheapest_win }
import ./steps {
  address, album_stars, bring_down_for_bert, buy_for_ada, follow_hints, notices, open_chapter,
  open_next_house, open_with, save_in, set_aside_in, street_stars, win_hartleys_by_yellow_coat,
  write_save,
}

with test_tabs

const mauve = `{"records":[[1951,{"moves":[{"buy":[0,"brown",9]},{"patch":0}],"best":1}],[1958,{"moves":[{"buy":[0,"mauve",9]}],"best":2}]]}`
const okafors_lost = "The saved story of the Okafors couldn’t be read, so it starts afresh."
const album_lost = "The saved album couldn’t be read, so it starts empty."

test "a wrong word in the Okafors' story leaves the Hartleys their years and stars" {
  tab = open_with(mauve)
  expect tab.is_visible("Autumn 1953") and album_stars(tab) == ["3 of 24 stars"]
  expect notices(tab) == [okafors_lost]
  open_chapter(tab, "The Okafors")
  expect tab.is_visible("Autumn 1958")

  open_chapter(tab, "The Hartleys")
  bring_down_for_bert(tab)
  tab.reload()
  expect tab.is_visible("Pip has the red coat!") and album_stars(tab) == ["3 of 24 stars"]
  expect notices(tab).is_empty() and set_aside_in(tab) == mauve
}

test "a sound save opens with all of its stars, and no notice" {
  tab = open_with(mauve.replace("mauve", "blue"))
  expect tab.is_visible("Autumn 1953") and album_stars(tab) == ["5 of 24 stars"]
  expect notices(tab).is_empty() and tab.is_disabled("Redo")
}

test "a save that's nonsense opens an empty album, and says so" {
  tab = open_with("nonsense")
  expect tab.is_visible("Autumn 1951") and album_stars(tab) == ["0 of 24 stars"]
  expect notices(tab) == [album_lost]
}

test "a first visit brings no notice" { expect notices(open_tab("/")).is_empty() }

test "damage to which story is open gets no notice, and is set aside at the next move" {
  damaged = `{"open_year":"soon","records":[[1958,{"moves":[],"best":2}]]}`
  tab = open_with(damaged)
  expect tab.texts(css(".goal h2")) == ["The Hartleys"] and notices(tab).is_empty()
  expect album_stars(tab) == ["2 of 24 stars"]
  expect save_in(tab) == damaged and set_aside_in(tab) is none
  follow_hints(tab, 1)
  expect set_aside_in(tab) == damaged
}

test "the notice stays until it's dismissed, and the next move doesn't bring it back" {
  tab = open_with(mauve)
  wait(1h)
  expect notices(tab) == [okafors_lost]
  tab.click("Dismiss")
  bring_down_for_bert(tab)
  expect tab.is_visible("Pip has the red coat!") and notices(tab).is_empty()
  expect set_aside_in(tab) == mauve
}

test "the notice names each family once, and mentions a story that's nobody's" {
  tab = open_with(`{"records":[[2014,7],[1958,7],[1958,7],[1951,{"best":1}],[1965],["1973",{}]]}`)
  expect album_stars(tab) == ["3 of 24 stars"]
  expect notices(tab) == [
    "The saved stories of the Okafors, the Rossis and the Riveras couldn’t be read, so they start afresh. "
      + "A saved story couldn’t be read, and there’s no telling whose it was.",
  ]
}

test "damage that comes while the page is open costs no more, whether or not it's heard of" {
  tab = open_tab("/")
  write_save(tab, mauve, is_heard: each(true, false))
  open_chapter(tab, "The Rossis")
  expect becomes_true(1s, () => notices(tab) == [okafors_lost])
  tab.reload()
  open_chapter(tab, "The Hartleys")
  expect tab.is_visible("Autumn 1953") and album_stars(tab) == ["3 of 24 stars"]
  expect notices(tab).is_empty() and set_aside_in(tab) == mauve
}

test "a tab follows the save from one damaged text to another, and to none" {
  tab = open_with("nonsense")
  write_save(tab, mauve)
  expect becomes_true(1s, () => tab.is_visible("Autumn 1953") and notices(tab) == [okafors_lost])
  write_save(tab, none)
  expect becomes_true(1s, () => tab.is_visible("Autumn 1951"))
}

test "a tab that's behind a damaged save leaves it as it is, and catches up" {
  tab = open_with(mauve)
  shorter = mauve.replace(`,{"patch":0}`, "")
  write_save(tab, shorter, is_heard: false)
  tab.click("Start over")
  expect tab.is_visible("Autumn 1952") and save_in(tab) == shorter
}

test "two tabs that open a damaged save go on with the same story" {
  (first, second) = (open_with(mauve), open_tab("/"))
  expect notices(second) == [okafors_lost]
  first.click("Undo")
  expect becomes_true(1s, () => second.is_visible("Autumn 1952"))
  second.click("Undo")
  expect becomes_true(1s, () => first.is_visible("Autumn 1951"))
  expect album_stars(first) == ["3 of 24 stars"]
}

test "what's left of a damaged save can be played when the browser won't save" {
  tab = open_with(mauve)
  tab.set_storage_full(true)
  tab.click("Undo")
  tab.click("Undo")
  expect tab.is_visible("Autumn 1951") and album_stars(tab) == ["3 of 24 stars"]
}

test "a damaged house starts afresh alone, and the notice names its address" {
  set_time_limit(120s)
  tab = open_tab("/")
  win_hartleys_by_yellow_coat(tab)
  for _ in 0..2 {
    open_next_house(tab, "Easy Street")
    follow_hints(tab, 4)
  }

  expect street_stars(tab)[0] == "6 stars"
  saved = save_in(tab) else panic("nothing was saved")
  damaged = saved.replace(`[1000002,{"moves":[{"`, `[1000002,{"moves":[{"un`)
  write_save(tab, damaged, is_heard: false)
  tab.reload()
  expect notices(tab) == ["The saved story of 2 Easy Street couldn’t be read, so it starts afresh."]
  expect street_stars(tab)[0] == "3 stars" and album_stars(tab) == ["3 of 24 stars"]
  open_next_house(tab, "Easy Street")
  expect address(tab) == ["2 Easy Street"] and tab.is_visible("Year 1 of 4")
  follow_hints(tab, 1)
  expect set_aside_in(tab) == damaged
}

test "the notice names each house once, after the chapters, and no house that doesn't exist" {
  tab = open_with(
    `{"open_year":1001000,"records":[[3000001,7],[1000010,{}],[1000010,{}],[1000009,7],[1958,7],[1001000,7],[2000001,{"best":2}]]}`
  )
  expect tab.is_visible("Autumn 1951") and street_stars(tab) == ["0 stars", "3 stars", "0 stars"]
  expect notices(tab) == [
    "The saved stories of the Okafors, 9 Easy Street, 10 Easy Street and 1 Steep Hill couldn’t be read, so they start afresh. "
      + "A saved story couldn’t be read, and there’s no telling whose it was.",
  ]
}

test "a damaged save leaves a game that can be played" {
  tab = open_tab("/")
  write_save(
    tab,
    each(
      "nonsense",
      `{"open_year":7,"records":[[1951,{"moves":[{"patch":99}]}]]}`,
      `{"records":[[1951,{"moves":[{"bring_down":[5,9]}]}]]}`,
      `{"records":[[1951,{"best":-9223372036854775808}]]}`,
    ),
  )
  tab.reload()
  expect album_stars(tab).size == 1
  buy_for_ada(tab)
  expect tab.is_visible("Autumn 1952")
}

test "a link that's opened over a damaged save keeps the sound stories, and the notice" {
  tab = open_tab("/")
  write_save(tab, `{"records":[[1951,{"moves":[],"best":1}],[1958,7]]}`, is_heard: false)
  tab.visit("/?street=easy-street&house=12")
  expect address(tab) == ["12 Easy Street"] and album_stars(tab) == ["3 of 24 stars"]
  expect notices(tab) == ["The saved story of the Okafors couldn’t be read, so it starts afresh."]
}

test "over a damaged save, a link keeps the sound stories, and one that's cut short saves nothing" {
  damaged = `{"records":[[1951,7],[1958,{"moves":[],"best":1}]]}`
  loss = "The saved story of the Hartleys couldn’t be read, so it starts afresh."
  tab = open_tab("/")
  write_save(tab, damaged, is_heard: false)
  tab.visit(small_link()[..100])
  expect notices(tab) == [loss, unread] and save_in(tab) == damaged

  tab.visit(small_link())
  expect notices(tab) == [loss, carried] and set_aside_in(tab) == damaged
  tab.reload()
  expect notices(tab).is_empty() and album_stars(tab) == ["5 of 24 stars"]
}

test "a kept move that the rules refuse can't be redone" {
  tab = open_tab("/")
  write_save(tab, `{"records":[[1951,{"moves":[],"kept":[{"buy":[0,"brown",9]},{"patch":99}]}]]}`)
  for _ in 0..2 { tab.press("r") }
  expect tab.is_visible("Autumn 1952") and tab.is_disabled("Redo")
}

// What a save has for one chapter. In each pattern, MOVES stands for two years of good moves.
table Fate    | pattern: Str {
  absent      | ""
  sound       | `{"moves":[MOVES],"best":PAR}`
  bad_color   | `{"moves":[MOVES,{"buy":[0,"mauve",9]}],"best":PAR}`
  bad_cousin  | `{"moves":[{"bring_down":[5,9]},MOVES],"best":PAR}`
  bad_redo    | `{"moves":[MOVES],"kept":[{"darn":0}],"best":PAR}`
  bad_score   | `{"moves":[MOVES],"best":-1}`
  two_scores  | `{"moves":[MOVES],"best":PAR,"best":9}`
  bad_name    | `{"movse":[MOVES],"best":PAR}`
  not_a_story | `null`
}

const openings: List<Text> = chapters.map(chapter => {
  plan = cheapest_win(chapter.family, Game(chapter.family)) else panic("it can't be won")
  plan[..2].map(move => json.encode(move)).join(",")
})

test "whichever chapters are damaged, the others keep their years and stars" (
  fates: [Fate; 8],
  open: u8,
) {
  set_time_limit(120s)
  var records = List<Text>()
  for i, chapter in chapters {
    if fates[i] == :absent { continue }
    record = fates[i].pattern.replace("MOVES", openings[i]).replace("PAR", "{chapter.par}")
    records.push("[{chapter.family.first_year},{record}]")
  }

  shown = open % 8
  first_year = chapters[shown].family.first_year
  tab = open_with("\{\"open_year\":{first_year},\"records\":[{records.join(",")}]}")
  expect tab.is_visible("Autumn {first_year + if fates[shown] == :sound { 2 } else { 0 }}")
  expect album_stars(tab) == ["{3 * fates.count(it => it == :sound)} of 24 stars"]

  said = notices(tab).join("")
  for i, chapter in chapters {
    expect said.contains(chapter.title.replace("The ", "")) == (fates[i] is not :absent | :sound)
  }

  expect said.is_empty() == fates.all(it => it is :absent | :sound)
}
