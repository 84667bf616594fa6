import test_tabs { BrowserTab, css, open_tab }
import ./coats { Coat }
import ./family { Family }
import ./game { Game }
import ./sample { coat, sample }
import ./search { legal_moves }
import ./steps {
  album_stars, bring_down, buy, buy_coats, buy_for_ada, go, open_chapter, patch, press_keys,
  win_hartleys_by_yellow_coat, worn, write_save,
}
import ./story { Entry }
import ./words { headline }

type Step = play(coat: Bool) | redo | back(years: u8)

// The model is one line of moves, with a count of how many of them stand.
test "a history follows a plain model" (steps: List<Step>) {
  var history = History {}, line = List<Move>(), standing = 0
  for step in steps {
    match step {
      :play(coat) => {
        move = Move.patch(if coat { 1 } else { 0 })
        history = history.after(move)
        if line.get(standing) != move { line = line[..standing] + [move] }
        standing += 1
      }
      :redo => if history.kept.first() is some(move) {
        history = history.after(move)
        standing += 1
      }
      :back(years) => {
        standing -= Int(years) % (standing + 1)
        history = history.back_to(standing)
      }
    }

    expect history.moves == line[..standing] and history.kept == line[standing..]
  }
}

// The others each differ from the first in one way, and the last is like the one that Cat has on.
type Spare = plain | other_color | other_size | other_winters | patched | like_a_worn_one
type Spares = List<Spare> where it.size <= 5

fn Spare.coat(self) -> Coat {
  match self {
    :plain => coat(:blue, 7, 3)
    :other_color => coat(:yellow, 7, 3)
    :other_size => coat(:blue, 6, 3)
    :other_winters => coat(:blue, 7, 2)
    :patched => Coat { ..coat(:blue, 7, 3), patches: 1 }
    :like_a_worn_one => coat(:yellow, 6, 3)
  }
}

// The diary's line, what each cousin then wears, and what's in the attic, whichever hooks it's on.
fn looks_of(family: Family, move: Move) -> (Text, List<Coat>, List<Coat>) {
  entry = Entry.of(family, Game(family), move)
  wardrobe = entry.after.wardrobe
  attic = wardrobe.attic().map(id => wardrobe.coats[id])
  (
    headline(family, entry),
    wardrobe.worn.map(id => wardrobe.coats[id]),
    attic.sorted_by(it => (Int(it.color), it.size, it.winters, it.patches)),
  )
}

test "the kept years stay exactly when the chosen move looks the same as Redo's" (spares: Spares) {
  family = Family { ..sample(), attic: (spares + [:plain]).map(it => it.coat()) }
  moves = legal_moves(family, Game(family)).map(((move, _)) => (move, looks_of(family, move)))
  for (redone, redone_looks) in moves {
    history = History { kept: [redone, :patch(5)] }
    for (chosen, looks) in moves {
      expected = if looks == redone_looks {
        History { moves: [redone], kept: [:patch(5)] }
      } else {
        History { moves: [chosen] }
      }

      expect history.after_choosing(chosen, family.wardrobe()) == expected
    }
  }
}

test "each chapter keeps its own years to redo, through a reload" with test_tabs {
  tab = open_tab("/")
  win_hartleys_by_yellow_coat(tab)
  tab.click("Go back to 1951")
  expect tab.count(css(".diary li")) == 0 and album_stars(tab) == ["3 of 24 stars"]
  open_chapter(tab, "The Okafors")
  expect tab.is_disabled("Redo")
  tab.reload()
  open_chapter(tab, "The Hartleys")
  for heading in ["Autumn 1952", "Autumn 1953", "Pip has the red coat!"] {
    tab.click("Redo")
    expect tab.is_visible(heading) and not tab.is_visible("Skip ahead")
  }

  expect tab.is_visible("Bought 1 · par 1") and tab.is_disabled("Redo")
}

test "making the kept move by hand keeps the later years" with test_tabs {
  tab = open_tab("/")
  win_hartleys_by_yellow_coat(tab)
  tab.click("Undo")
  tab.click("Start over")
  buy_for_ada(tab)
  for _ in 0..2 { tab.press("r") }
  expect tab.is_visible("Pip has the red coat!")
}

test "any other move drops the kept years" with test_tabs {
  tab = open_tab("/")
  win_hartleys_by_yellow_coat(tab)
  tab.click("Start over")
  buy_coats(tab, [("Ada", "brown", "10 huge")])
  expect tab.is_disabled("Redo")
  tab.click("Undo")
  tab.click("Redo")
  expect tab.is_visible("Autumn 1952") and worn(tab)[0] == "brown 10" and tab.is_disabled("Redo")
}

// The attic of 538 Easy Street starts with two of "yellow 7, 3 winters".
fn give_carla_a_twin(tab: BrowserTab, place: Int) {
  tab.click("Attic")
  tab.click(css(".tile:nth-child({place})[aria-label='yellow 7, 3 winters']"))
  tab.click("For Carla")
  go(tab, bring_down)
}

test "bringing down the twin of Redo's coat keeps the later years, and they redo to the same story"
    with test_tabs {
  tab = open_tab("/?street=easy-street&house=538")
  give_carla_a_twin(tab, 1)
  for step in ["Patch", "Carla, 2 winters"] { tab.click(step) }
  go(tab, patch)
  before = tab.screen()

  tab.click("Start over")
  give_carla_a_twin(tab, 2)
  expect not tab.is_disabled("Redo")
  tab.click("Redo")
  expect tab.texts(css(".diary span"))[1] == "Carla’s yellow 7 is patched to last 6 winters."
  expect tab.is_visible("Carla and Lucy shivered all through 1976.") and tab.screen() == before

  for step in ["Start over", "For Carla"] { tab.click(step) }
  go(tab, buy)
  expect tab.is_disabled("Redo")
}

// Both of 855 Steep Hill's blue 10s have holes, so only the one that's patched can be brought down.
test "patching the twin of Redo's coat keeps a later year that needs the patch" with test_tabs {
  tab = open_tab("/")
  write_save(
    tab,
    `{"open_year":3000855,"records":[[3000855,{"moves":[],"kept":[{"patch":6},{"bring_down":[6,0]}]}]]}`,
  )
  tab.click("Patch")
  tab.click(css("[aria-label=Attic] .tile:first-child"))
  go(tab, patch)
  tab.click("Redo")
  expect tab.texts(css(".diary span"))[1].starts_with("Amir gets the blue 10 from the attic.")
}

test "every way back from a win can be redone, to the same page and stars" with test_tabs {
  (way, years) = each(("Undo", 1), ("Go back to 1952", 2), ("Start over", 3), ("Play it again", 3))
  tab = open_tab("/")
  win_hartleys_by_yellow_coat(tab)
  before = tab.screen()
  tab.click(way)
  for _ in 0..years { tab.click("Redo") }
  expect tab.screen() == before and tab.is_disabled("Redo")
  expect album_stars(tab) == ["3 of 24 stars"]
}

test "choosing a move or asking for a hint drops nothing, and Redo clears both" with test_tabs {
  tab = open_tab("/")
  win_hartleys_by_yellow_coat(tab)
  tab.click("Start over")
  press_keys(tab, "p3hr")
  expect worn(tab)[0] == "brown 9" and tab.count(css(".hint")) == 0 and tab.is_disabled(buy)
  for _ in 0..3 { tab.press("r") }
  expect tab.is_visible("Pip has the red coat!") and tab.count(css(".diary li")) == 3
}

test "Redo cuts short a year that's being acted out, and plays the next" with test_tabs {
  tab = open_tab("/")
  win_hartleys_by_yellow_coat(tab)
  for step in ["Start over", "For Ada", "9 roomy", buy, "Redo"] { tab.click(step) }
  expect tab.is_visible("Autumn 1953") and not tab.is_visible("Skip ahead")
}
