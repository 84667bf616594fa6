import ./coats { Color }
import ./sample { sample }

// Tries all moves in a wide range, with none of the solver's shortcuts.
fn fewest_purchases(family: Family, game: Game) -> Int? {
  if game.ending is some(ending) {
    return if ending == :won { game.purchases } else { none }
  }

  var moves = List<Move>()
  for id in 0..12 { moves.push(:patch(id)) }
  for rank in 0..cousin_count {
    for id in 0..12 { moves.push(:bring_down(id, rank)) }
    for color in Color.all {
      for size in 1..16 { moves.push(:buy(rank, color, size)) }
    }
  }

  var totals = List<Int>()
  for move in moves {
    var next = game
    _ = next.play(family, move) catch _ { continue }
    totals.push(fewest_purchases(family, next) else continue)
  }

  totals.min()
}

test "the solver's plan wins, as cheaply as a search of everything" {
  var family = sample()
  family.cousins[0].coat.size = each(6..13)
  family.attic[1].winters = each(0, 1)

  var game = Game(family)
  plan = cheapest_win(family, game)
  expect plan.map(moves => purchases_in(moves)) == fewest_purchases(family, game)
  for move in plan else return { _ = game.play(family, move) }
  expect game.ending == :won
}

test "a story that's over has no moves left to find" {
  var game = Game(sample())
  _ = game.play(sample(), :patch(0))
  expect game.ending == :someone_cold and cheapest_win(sample(), game) is none
}
