// A story's moves: those that stand, and those that were taken back and can be redone.
import ./game { Move }
import ./wardrobe { CoatId, Rank, Wardrobe }

// `kept` has the earliest year first.
pub data History { moves: List<Move> = [], kept: List<Move> = [] }

// Takes back every move from that turn on.
pub fn History.back_to(self, turn: Int) -> History {
  require 0 <= turn <= @moves.size
  claim result.moves == @moves[..turn]
  claim result.moves + result.kept == @moves + @kept

  History { moves: @moves[..turn], kept: @moves[turn..] + @kept }
}

// Adds a year with exactly that move.
pub fn History.after(self, move: Move) -> History {
  claim result.moves == @moves + [move]
  claim if @kept.first() == move {
    result.moves + result.kept == @moves + @kept
  } else {
    result.kept.is_empty()
  }

  History { moves: @moves + [move], kept: if @kept.first() == move { @kept[1..] } else { [] } }
}

// Adds a year that's played by hand, from that wardrobe. If it takes the twin of the coat in Redo's
// move, it's Redo's move that's played, since the later years may name that coat.
pub fn History.after_choosing(self, move: Move, wardrobe: Wardrobe) -> History {
  claim if @kept.first() is some(next) and (move == next or is_with_twin(move, next, wardrobe)) {
    result.moves == @moves + [next] and result.kept == @kept[1..]
  } else {
    result.moves == @moves + [move] and result.kept.is_empty()
  }

  next = @kept.first() else return @after(move)
  is_redo = match (move, next) {
    (:patch(a), :patch(b)) => are_twins(a, b, wardrobe)
    (:bring_down(a, cousin), :bring_down(b, other)) => cousin == other and are_twins(a, b, wardrobe)
    else => false
  }

  @after(if is_redo { next } else { move })
}

fn are_twins(a: CoatId, b: CoatId, wardrobe: Wardrobe) -> Bool {
  attic = wardrobe.attic()
  attic.has(a) and attic.has(b) and wardrobe.coats[a] == wardrobe.coats[b]
}

// The moves do the same thing to two coats in the attic that are alike in every way.
spec fn is_with_twin(move: Move, other: Move, wardrobe: Wardrobe) -> Bool {
  any a: CoatId {
    any b: CoatId {
      wardrobe.attic().has(a)
        and wardrobe.attic().has(b)
        and wardrobe.coats[a] == wardrobe.coats[b]
        and ((move == :patch(a) and other == :patch(b)) or any rank: Rank {
          move == :bring_down(a, rank) and other == :bring_down(b, rank)
        })
    }
  }
}

// `after` is what that many Redos make of `before`, each playing the earliest kept year.
spec fn is_redone(before: History, years: Int, after: History) -> Bool {
  if years <= 0 { return after == before }
  move = before.kept.first() else return false
  is_redone(before.after(move), years - 1, after)
}

// Going back, and then redoing as many years, gives exactly the history that there was.
pub proof fn redo_reverses_going_back(history: History, turn: Int) {
  require 0 <= turn <= history.moves.size
  claim is_redone(history.back_to(turn), history.moves.size - turn, history)

  if turn < history.moves.size { redo_reverses_going_back(history, turn + 1) }
}
