// What the page keeps of a damaged save, and what it says about the rest.
import json
import test_tabs { BrowserTab, css, open_blank_tab }
import ./chapters { chapters }
import ./game { Game }
import ./solver { cheapest_win }
import ./steps { album_stars, bring_down_for_bert, open_chapter }

with test_tabs

const key = "hand-me-down-coats"
const mauve = `{"records":[[1951,{"moves":[{"buy":[0,"brown",9]},{"patch":0}],"best":1}],[1958,{"moves":[{"buy":[0,"mauve",9]}],"best":2}]]}`
const okafors_lost = "The saved story of the Okafors couldn’t be read, so it starts afresh."
const album_lost = "The saved album couldn’t be read, so it starts empty."

fn open_with(save: Str) -> BrowserTab {
  tab = open_blank_tab()
  tab.store(:local, key, save)
  tab.visit("/")
  tab
}

fn notices(tab: BrowserTab) -> List<Text> { tab.texts(css(".toast")) }

test "a wrong word in the Okafors' story leaves the Hartleys their years and stars" {
  tab = open_with(mauve)
  expect tab.is_visible("Autumn 1953") and album_stars(tab) == ["3 of 24 stars"]
  expect notices(tab) == [okafors_lost]
  open_chapter(tab, "The Okafors")
  expect tab.is_visible("Autumn 1958")

  open_chapter(tab, "The Hartleys")
  bring_down_for_bert(tab)
  tab.reload()
  expect tab.is_visible("Pip has the red coat!") and album_stars(tab) == ["3 of 24 stars"]
  expect notices(tab).is_empty() and tab.stored(:local, "{key}.unread") == mauve
}

test "a sound save opens with all of its stars, and no notice" {
  tab = open_with(mauve.replace("mauve", "blue"))
  expect tab.is_visible("Autumn 1953") and album_stars(tab) == ["5 of 24 stars"]
  expect notices(tab).is_empty()
}

test "a save that's nonsense opens an empty album, and says so" {
  tab = open_with("nonsense")
  expect tab.is_visible("Autumn 1951") and album_stars(tab) == ["0 of 24 stars"]
  expect notices(tab) == [album_lost]
}

// What a save has for one chapter. In each pattern, MOVES stands for two years of good moves.
table Fate    | pattern: Str {
  absent      | ""
  sound       | `{"moves":[MOVES],"best":PAR}`
  bad_color   | `{"moves":[MOVES,{"buy":[0,"mauve",9]}],"best":PAR}`
  bad_cousin  | `{"moves":[{"bring_down":[5,9]},MOVES],"best":PAR}`
  bad_score   | `{"moves":[MOVES],"best":-1}`
  two_scores  | `{"moves":[MOVES],"best":PAR,"best":9}`
  not_a_story | `null`
}

const openings: List<Text> = chapters.map(chapter => {
  plan = cheapest_win(chapter.family, Game(chapter.family)) else panic("it can't be won")
  plan[..2].map(move => json.encode(move)).join(",")
})

test "whichever chapters are damaged, the others keep their years and stars" (
  fates: [Fate; 8],
  open: u8,
) {
  set_time_limit(120s)
  var records = List<Text>()
  for i, chapter in chapters {
    if fates[i] == :absent { continue }
    record = fates[i].pattern.replace("MOVES", openings[i]).replace("PAR", "{chapter.par}")
    records.push("[{chapter.family.first_year},{record}]")
  }

  shown = open % 8
  first_year = chapters[shown].family.first_year
  tab = open_with("\{\"open_year\":{first_year},\"records\":[{records.join(",")}]}")
  expect tab.is_visible("Autumn {first_year + if fates[shown] == :sound { 2 } else { 0 }}")
  expect album_stars(tab) == ["{3 * fates.count(it => it == :sound)} of 24 stars"]

  said = notices(tab).join("")
  for i, chapter in chapters {
    expect said.contains(chapter.title.replace("The ", "")) == (fates[i] is not :absent | :sound)
  }

  expect said.is_empty() == fates.all(it => it is :absent | :sound)
}
