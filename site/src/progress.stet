// What's kept in the browser between visits.
import json { Json }
import ./game { Move }
import ./history { History }

// `moves` and `kept` are the chapter's History, and `best` is the fewest purchases with which it
// has been won.
pub data Record { moves: List<Move> = [], kept: List<Move> = [], best: Size? = none }

// Chapters go by their first year, so that the album can be reordered without losing anything.
pub data Progress { open_year: Int? = none, records: Map<Int, Record> = Map() }

pub Record is Json
pub Progress is Json

pub fn Progress.record_of(self, first_year: Int) -> Record {
  @records.get(first_year) else Record {}
}

// Replaces a chapter's history, unless the save is no longer the one that the player has `seen`.
// `won_with` is the number of purchases, if the moves that stand win.
pub fn Progress.set_moves(
  edit self,
  seen: Progress,
  first_year: Int,
  history: History,
  won_with: Size?,
) -> Bool {
  // What another tab has saved is never replaced unseen.
  claim result == (old self == seen)
  claim if not result { identical(self, old self) }

  // The moves go to that chapter, along with any win, and all else stays as it was.
  claim if result { @record_of(first_year).moves == history.moves }
  claim if result { @record_of(first_year).kept == history.kept }
  claim if result and won_with is some(purchases) {
    @record_of(first_year).best is some(best) and best <= purchases
  }

  claim @open_year == old @open_year
  claim every year: Int {
    year == first_year or @record_of(year) == (old self).record_of(year)
  }

  claim if (old self).record_of(first_year).best is some(before) {
    @record_of(first_year).best is some(now) and now <= before
  }

  if self != seen { return false }
  @records.get_or_insert(first_year, Record {}).update(history, won_with)
  true
}

fn Record.update(edit self, history: History, won_with: Size?) {
  // A best score is never lost or made worse, by an undo or by a costlier win.
  claim if old @best is some(before) { @best is some(now) and now <= before }
  claim if won_with is some(purchases) { @best is some(now) and now <= purchases }
  claim @best == old @best or @best == won_with
  claim @moves == history.moves and @kept == history.kept

  @moves = history.moves
  @kept = history.kept
  if won_with is some(purchases) { @best = min(purchases, @best else purchases) }
}
