// A search that takes no shortcuts, for the solver and the hints to be compared with.
import ./coats { Color }
import ./family { Family }
import ./game { Game, Move }
import ./wardrobe { cousin_count }

// Tries all moves in a wide range, and returns those that the game accepts, with where they lead.
pub fn legal_moves(family: Family, game: Game) -> List<(Move, Game)> {
  var moves = List<Move>()
  for id in 0..16 { moves.push(:patch(id)) }
  for rank in 0..cousin_count {
    for id in 0..16 { moves.push(:bring_down(id, rank)) }
    for color in Color.all {
      for size in 1..19 { moves.push(:buy(rank, color, size)) }
    }
  }

  var legal = List<(Move, Game)>()
  for move in moves {
    var next = game
    _ = next.play(family, move) catch _ { continue }
    legal.push((move, next))
  }

  legal
}

// How many coats the whole story buys, if it's won as cheaply as it still can be.
pub fn fewest_purchases(family: Family, game: Game) -> Int? {
  if game.ending is some(ending) {
    return if ending == :won { game.purchases } else { none }
  }

  legal_moves(family, game).filter_map(((_, next)) => fewest_purchases(family, next)).min()
}
