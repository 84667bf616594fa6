import random
import ./chapters { chapters }
import ./coats { Color }
import ./sample { coat, sample }
import ./search { fewest_purchases, legal_moves }

test "the solver's plan wins, as cheaply as a search of everything" {
  var family = sample()
  family.cousins[0].coat.size = each(6..13)
  family.attic[1].winters = each(0, 1)

  var game = Game(family)
  plan = cheapest_win(family, game)
  expect plan.map(moves => purchases_in(moves)) == fewest_purchases(family, game)
  for move in plan else return { _ = game.play(family, move) }
  expect game.ending == :won
}

test "a story that's over has no moves left to find" {
  var game = Game(sample())
  _ = game.play(sample(), :patch(0))
  expect game.ending == :someone_cold and cheapest_win(sample(), game) is none
}

// Compares the solver with the full search here, and at every position that can follow. Returns the
// fewest purchases that the whole story can be won with.
fn check_every_position(family: Family, game: Game) -> Int? {
  var totals = List<Int>()
  if game.ending == :won { totals.push(game.purchases) }
  if game.ending is none {
    for (_, next) in legal_moves(family, game) {
      totals.push(check_every_position(family, next) else continue)
    }
  }

  plan = cheapest_win(family, game)
  expect plan.map(moves => game.purchases + purchases_in(moves)) == totals.min()
  totals.min()
}

// Nothing about these is sensible: a chart may go down, and anyone may start in red, of any size.
fn odd_family(edit rng: random.Rng) -> Family {
  var family = sample()
  for edit cousin in family.cousins {
    cousin.sizes = [2 + rng.below(7), 2 + rng.below(7)]
    cousin.loves = Color.all[rng.below(6)]
    cousin.hates = [Color.all[rng.below(6)]]
    cousin.coat = coat(Color.all[rng.below(6)], 7 + rng.below(6), 1 + rng.below(6))
  }

  family.attic = [coat(:red, 4 + rng.below(8), rng.below(3))]
  family
}

test "the solver is right at every position of an odd family" (seed: u32) {
  var rng = random.new(seed)
  family = odd_family(edit rng)
  _ = check_every_position(family, Game(family))
}

test "the red coat is in reach if the youngest has it on, however big it is" {
  var family = sample()
  family.cousins[0].coat = coat(:blue, 9, 3)
  family.cousins[4].coat = coat(:red, 14, 3)
  expect cheapest_win(family, Game(family)).map(moves => purchases_in(moves)) == 0
}

test "the red coat is in reach if it fits the youngest in any year, and not just the last" {
  var family = sample()
  family.cousins[0].coat = coat(:blue, 9, 3)
  family.cousins[4].sizes = [9, 3, 3]
  family.attic = [coat(:red, 10, 3)]
  expect cheapest_win(family, Game(family)) == [Move.bring_down(5, 4)]
}

test "the solver is right at every position that can be reached in the album" {
  set_time_limit(5m)
  chapter = chapters[each(0..8)]
  expect check_every_position(chapter.family, Game(chapter.family)) == chapter.par
}
