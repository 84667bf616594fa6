// A search that takes no shortcuts, for the solver and the hints to be compared with.
import random
import ./coats { Color }
import ./family { Family }
import ./game { Game, Move }
import ./wardrobe { cousin_count }

// Tries all moves in a wide range, and returns those that the game accepts, with where they lead.
pub fn legal_moves(family: Family, game: Game) -> List<(Move, Game)> {
  var moves = List<Move>()
  for id in 0..16 { moves.push(:patch(id)) }
  for rank in 0..cousin_count {
    for id in 0..16 { moves.push(:bring_down(id, rank)) }
    for color in Color.all {
      for size in 1..19 { moves.push(:buy(rank, color, size)) }
    }
  }

  // A refused move changes nothing, so only one that's accepted needs a fresh copy after it.
  var legal = List<(Move, Game)>(), next = game
  for move in moves {
    _ = next.play(family, move) catch _ { continue }
    legal.push((move, replace(edit next, game)))
  }

  legal
}

// How many coats the whole story buys, if it's won as cheaply as it still can be.
pub fn fewest_purchases(family: Family, game: Game) -> Int? {
  if game.ending is some(ending) {
    return if ending == :won { game.purchases } else { none }
  }

  legal_moves(family, game).filter_map(((_, next)) => fewest_purchases(family, next)).min()
}

// Plays a whole story at random, and only lets someone go cold when every move would.
pub fn wander(family: Family, seed: Int) -> List<Move> {
  var rng = random.new(seed), game = Game(family), moves = List<Move>()
  while game.ending is none {
    all = legal_moves(family, game)
    warm = all.filter(((_, next)) => next.ending != :someone_cold)
    choices = if warm.is_empty() { all } else { warm }
    (move, next) = choices[rng.below(choices.size)]
    moves.push(move)
    game = next
  }

  moves
}
