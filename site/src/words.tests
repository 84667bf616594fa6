import ./game { Game, Move }
import ./sample { sample }

fn told(family: Family, move: Move) -> List<Text> {
  entry = Entry.of(family, Game(family), move)
  lines_of(family, entry).map(line => Text("{line.text} {line.aside}".trim()))
}

fn outlook_of(family: Family, move: Move) -> Text {
  outlook(family, Entry.of(family, Game(family), move))
}

test "a chain is told a coat at a time" {
  expect told(sample(), :bring_down(5, 2)) == [
    "Cat gets the brown 7 from the attic.",
    "Cat’s yellow 6 shrinks to 5 and goes to Dan.",
    "Dan’s purple 5 shrinks to 4 and goes to Eve.",
    "Eve’s green 3 shrinks to 2 and goes to the attic.",
  ]
}

test "a patch says whose coat it is" {
  expect told(sample(), :patch(2)) == ["Cat’s yellow 6 is patched to last 6 winters."]
  expect told(sample(), :patch(6)) == ["The attic’s blue 10 is patched to last 6 winters."]
}

test "a cousin who's passed over is given a reason" {
  var family = sample()
  family.cousins[1].loves = :blue
  family.cousins[2].sizes = [6, 9, 9]  // It's this year's size that counts.
  expect told(family, :buy(0, :blue, 9))[1]
    == "Ann’s red 8 shrinks to 7 and goes to the attic. Ben won’t give up a warm blue coat. Cat never wears red. Dan never wears red."
}

test "a tie, a second change and a hole are explained" {
  var family = sample()
  family.cousins[3].sizes[0] = 6
  family.cousins[2].coat.size = 8
  family.cousins[3].coat.winters = 0
  expect told(family, :buy(1, :blue, 7))[1..] == [
    "Ben’s blue 7 shrinks to 6 and goes to Cat. Dan is the same size, but younger.",
    "Cat’s yellow 8 shrinks to 7 and goes to Dan. Ben has already changed.",
    "Dan’s purple 5 shrinks to 4 and goes to the attic. Nobody takes a coat with holes.",
  ]
}

test "the outlook names who'd be cold now, or else next year" {
  var family = sample()
  expect outlook_of(family, :patch(0)) == "Ann would be cold this winter."
  expect outlook_of(family, :buy(0, :blue, 9)) == "Everyone is warm, and will be next year too."
  for edit cousin in family.cousins[2..] { cousin.sizes[1] = 7 }
  expect outlook_of(family, :buy(0, :blue, 9))
    == "Everyone is warm. Next year, Cat, Dan and Eve will need looking after."
  for edit cousin in family.cousins { cousin.sizes.truncate(1) }
  expect outlook_of(family, :buy(0, :blue, 9))
    == "This is the last year, and Eve wouldn’t have the red coat."
}
