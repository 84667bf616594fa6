// Finds the way to win with the fewest purchases, by trying every move.
import ./coats { Color, max_room }
import ./family { Family }
import ./game { Game, Move }
import ./wardrobe { Children, CoatId, Rank, cousin_count, youngest }

// `Game.play` accepts each of the moves in turn, and the story is then won.
pub spec fn wins(family: Family, game: Game, moves: [Move]) -> Bool {
  if moves.is_empty() { return game.ending == :won }
  (_, next) = game.outcome_of(family, moves[0]) else return false
  wins(family, next, moves[1..])
}

pub spec fn cost_of(moves: [Move]) -> Int { moves.count(move => move is :buy(_, _, _)) }

// No way to win from here buys fewer coats than this.
pub spec fn needs_at_least(family: Family, game: Game, purchases: Int) -> Bool {
  every moves: List<Move> {
    if wins(family, game, moves) { cost_of(moves) >= purchases }
  }
}

pub spec fn is_lost(family: Family, game: Game) -> Bool {
  every moves: List<Move> { not wins(family, game, moves) }
}

// Returns none if the story can't be won from here, however much is bought.
pub fn cheapest_win(family: Family, game: Game) -> List<Move>? {
  claim match result {
    some(plan) => wins(family, game, plan) and needs_at_least(family, game, cost_of(plan))
    none => is_lost(family, game)
  }

  prove every moves: List<Move> {
    if wins(family, game, moves) { is_in_time(family, game, moves) }
  } by {
    wins_in_time(family, game, moves)
  }

  if game.ending is some(ending) {
    return if ending == :won { [] } else { none }
  }

  win_within(family, game, budget: family.years() - game.turn)
}

pub fn purchases_in(moves: [Move]) -> Int {
  claim result == cost_of(moves)

  moves.count(move => move is :buy(_, _, _))
}

fn win_within(family: Family, game: Game, budget: Int) -> List<Move>? {
  proved require game.ending is none
  claim if result is some(plan) { wins(family, game, plan) and cost_of(plan) <= budget }
  claim needs_at_least(family, game, if result is some(plan) { cost_of(plan) } else { budget + 1 })

  prove every moves: List<Move> {
    if wins(family, game, moves) { is_in_time(family, game, moves) }
  } by {
    wins_in_time(family, game, moves)
  }

  if not can_shrink_in_time(family, game) { return none }

  var best: List<Move>? = none, limit = budget
  candidates = moves_to_try(family, game)
  for at, move in candidates {
    invariant if best is some(plan) {
      wins(family, game, plan) and cost_of(plan) == limit + 1 and limit < budget
    } else {
      limit == budget
    }

    // No win that starts with a move that has been tried is cheaper than the best so far.
    invariant every moves: List<Move> {
      if wins(family, game, moves) and candidates[..at].has(moves[0]) { cost_of(moves) > limit }
    }

    cost = purchases_in([move])
    if cost > limit { continue }

    (_, next) = game.outcome_of(family, move) else continue
    rest = match next.ending {
      none => win_within(family, next, limit - cost) else continue
      some(:won) => List<Move>()
      some(_) => continue
    }

    // From here on, only a cheaper plan is worth finding.
    limit = cost + purchases_in(rest) - 1
    best = [move] + rest
  }

  best
}

// A coat is washed at most once a year, so the red one may be too big to ever reach the youngest.
fn can_shrink_in_time(family: Family, game: Game) -> Bool {
  claim result == is_red_in_reach(family, game)

  if game.wardrobe.coat_of(youngest).color == :red { return true }
  years_left = family.years() - game.turn
  tallest = family.cousins[youngest].sizes.max() else return false
  game.wardrobe.coats.any(it => it.color == :red and it.size - years_left <= tallest + max_room)
}

spec fn is_red_in_reach(family: Family, game: Game) -> Bool {
  years_left = family.years() - game.turn
  game.wardrobe.coat_of(youngest).color == :red or any coat in game.wardrobe.coats {
    coat.color == :red
      and any size in family.cousins[youngest].sizes { coat.size - years_left <= size + 2 }
  }
}

// A win takes no more moves than there are years left, and can only start with the red coat in
// reach.
spec fn is_in_time(family: Family, game: Game, moves: [Move]) -> Bool {
  if game.ending is none {
    moves.size <= family.years() - game.turn and is_red_in_reach(family, game)
  } else {
    moves.is_empty()
  }
}

// Neither the budget that the search starts with nor its shortcut rules out a win.
proof fn wins_in_time(family: Family, game: Game, moves: [Move]) {
  require wins(family, game, moves)
  claim is_in_time(family, game, moves)

  if moves.is_empty() { return }
  if game.outcome_of(family, moves[0]) is some((_, next)) { wins_in_time(family, next, moves[1..]) }
}

// Every move that the rules allow is here, among some that they don't. The free ones come first.
pub fn moves_to_try(family: Family, game: Game) -> List<Move> {
  claim every move: Move {
    if game.allows(family, move) { result.has(move) }
  }

  gifts = gifts_of(game.wardrobe.attic())
  patches = List.filled_by(game.wardrobe.coats.size, id => Move.patch(id))
  purchases = purchases_for(family.children_in(game.turn), family.shop)
  prove every move: Move {
    if game.allows(family, move) {
      match move {
        :bring_down(_, _) => gifts.has(move)
        :patch(id) => patches[id] == move
        :buy(_, _, _) => purchases.has(move)
      }
    }
  }

  gifts + patches + purchases
}

fn gifts_of(attic: [CoatId]) -> List<Move> {
  claim has_gifts(result, attic)

  var moves = List<Move>()
  for id in attic {
    for rank in 0..cousin_count { moves.push(:bring_down(id, rank)) }
  }

  moves
}

spec fn has_gifts(moves: [Move], ids: [CoatId]) -> Bool {
  every move: Move {
    if move is :bring_down(id, _) and ids.has(id) { moves.has(move) }
  }
}

fn purchases_for(children: Children, shop: [Color]) -> List<Move> {
  claim has_purchases(result, children, cousin_count, shop)

  var moves = List<Move>()
  for rank, child in children {
    for at, color in shop {
      invariant has_purchases(moves, children, rank, shop)
      invariant has_purchases(moves, children, rank + 1, shop[..at])

      for room in 0..=max_room { moves.push(:buy(rank, color, child.size + room)) }
    }
  }

  moves
}

// For each of the eldest `count` cousins, there's every size that fits in each of these colors.
spec fn has_purchases(moves: [Move], children: Children, count: Int, colors: [Color]) -> Bool {
  every move: Move {
    if move is :buy(rank, color, size) and rank < count and colors.has(color) {
      moves.has(move) or not (0 <= size - children[rank].size <= 2)
    }
  }
}
