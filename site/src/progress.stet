// What's kept in the browser between visits.
import json { Json }
import ./game { Move }

// `best` is the fewest purchases with which the chapter has been won.
pub data Record { moves: List<Move> = [], best: Size? = none }

// Chapters go by their first year, so that the album can be reordered without losing anything.
pub data Progress { open_year: Int? = none, records: Map<Int, Record> = Map() }

pub Record is Json
pub Progress is Json

pub fn Progress.record_of(self, first_year: Int) -> Record {
  @records.get(first_year) else Record {}
}

// `won_with` is the number of purchases, if these moves win.
pub fn Record.update(edit self, moves: List<Move>, won_with: Size?) {
  // A best score is never lost or made worse, by an undo or by a costlier win.
  claim if old @best is some(before) { @best is some(now) and now <= before }
  claim if won_with is some(purchases) { @best is some(now) and now <= purchases }
  claim @best == old @best or @best == won_with
  claim @moves == moves

  @moves = moves
  if won_with is some(purchases) { @best = min(purchases, @best else purchases) }
}
