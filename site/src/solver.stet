// Finds the way to win with the fewest purchases, by trying every move.
import ./coats { max_room }
import ./family { Family }
import ./game { Game, Move }
import ./wardrobe { cousin_count, youngest }

// Returns none if the story can't be won from here, however much is bought.
pub fn cheapest_win(family: Family, game: Game) -> List<Move>? {
  if game.ending is some(ending) {
    return if ending == :won { [] } else { none }
  }

  win_within(family, game, budget: family.years() - game.turn)
}

pub fn purchases_in(moves: [Move]) -> Int { moves.count(move => move is :buy(_, _, _)) }

fn win_within(family: Family, game: Game, budget: Int) -> List<Move>? {
  if not can_shrink_in_time(family, game) { return none }

  var best: List<Move>? = none, limit = budget
  for move in moves_to_try(family, game) {
    cost = purchases_in([move])
    if cost > limit { continue }

    var next = game
    _ = next.play(family, move) catch _ { continue }
    rest = match next.ending {
      none => win_within(family, next, limit - cost) else continue
      some(:won) => List<Move>()
      some(_) => continue
    }

    // From here on, only a cheaper plan is worth finding.
    limit = cost + purchases_in(rest) - 1
    best = [move] + rest
  }

  best
}

// A coat is washed at most once a year, so the red one may be too big to ever reach the youngest.
fn can_shrink_in_time(family: Family, game: Game) -> Bool {
  if game.wardrobe.coat_of(youngest).color == :red { return true }
  years_left = family.years() - game.turn
  tallest = family.cousins[youngest].sizes.max() else return false
  game.wardrobe.coats.any(it => it.color == :red and it.size - years_left <= tallest + max_room)
}

// Every move that the rules allow is here, among some that they don't. The free ones come first.
fn moves_to_try(family: Family, game: Game) -> List<Move> {
  var moves = List<Move>()
  for id in game.wardrobe.attic() {
    for rank in 0..cousin_count { moves.push(:bring_down(id, rank)) }
  }

  for id in 0..game.wardrobe.coats.size { moves.push(:patch(id)) }
  for rank in 0..cousin_count {
    size = family.cousins[rank].sizes[game.turn]
    for color in family.shop {
      for room in 0..=max_room { moves.push(:buy(rank, color, size + room)) }
    }
  }

  moves
}
