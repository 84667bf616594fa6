// A chapter's moves: those that stand, and those that were taken back and can be redone.
import ./game { Move }

// `kept` has the earliest year first.
pub data History { moves: List<Move> = [], kept: List<Move> = [] }

// Takes back every move from that turn on.
pub fn History.back_to(self, turn: Int) -> History {
  require 0 <= turn <= @moves.size
  claim result.moves == @moves[..turn]
  claim result.moves + result.kept == @moves + @kept

  History { moves: @moves[..turn], kept: @moves[turn..] + @kept }
}

// Adds a year, whether it's redone or played by hand.
pub fn History.after(self, move: Move) -> History {
  claim result.moves == @moves + [move]
  claim if @kept.first() == move {
    result.moves + result.kept == @moves + @kept
  } else {
    result.kept.is_empty()
  }

  History { moves: @moves + [move], kept: if @kept.first() == move { @kept[1..] } else { [] } }
}

// `after` is what that many Redos make of `before`, each playing the earliest kept year.
spec fn is_redone(before: History, years: Int, after: History) -> Bool {
  if years <= 0 { return after == before }
  move = before.kept.first() else return false
  is_redone(before.after(move), years - 1, after)
}

// Going back, and then redoing as many years, gives exactly the history that there was.
pub proof fn redo_reverses_going_back(history: History, turn: Int) {
  require 0 <= turn <= history.moves.size
  claim is_redone(history.back_to(turn), history.moves.size - turn, history)

  if turn < history.moves.size { redo_reverses_going_back(history, turn + 1) }
}
