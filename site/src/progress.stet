// What's kept in the browser between visits.
import json { Json }
import ./game { Move }
import ./history { History }
import ./scores { Challenge, StarCount, stars_due }

// `moves` and `kept` are the story's History, and `best` is the fewest purchases with which it
// has been won. A win that a link carried over counts as the fewest that would earn its stars.
pub data Record { moves: List<Move> = [], kept: List<Move> = [], best: Size? = none }

// A story is a chapter's or a house's, and goes by `Chapter.key`. The houses are in the same list
// as the chapters, so a tab that still has a version without them keeps their stories when it
// saves.
pub data Progress { open_key: Int? = none, records: Map<Int, Record> = Map() }

pub Record is Json

// Before there were houses, every key was a family's first year, and the field was `open_year`.
// People's saves have that name, so it has to stay, or they'd lose which story was open.
pub Progress is Json { open_key as "open_year" }

pub fn Progress.record_of(self, key: Int) -> Record { @records.get(key) else Record {} }

pub fn Progress.stars_of(self, challenge: Challenge) -> StarCount {
  claim result == match @record_of(challenge.key).best {
    some(best) => stars_due(challenge.par, best)
    none => 0
  }

  challenge.stars_for(@record_of(challenge.key).best else return 0)
}

// Gives a story that many stars, unless it has as many already.
pub fn Progress.raise_stars(edit self, challenge: Challenge, stars: StarCount) {
  spec key = challenge.key
  claim @stars_of(challenge) == max((old self).stars_of(challenge), stars)
  claim @record_of(key) == Record { ..(old self).record_of(key), best: @record_of(key).best }
  claim @open_key == old @open_key
  claim every other: Int {
    other == key or @record_of(other) == (old self).record_of(other)
  }

  if stars > @stars_of(challenge) {
    @records.get_or_insert(challenge.key, Record {}).keep_best(challenge.purchases_for(stars))
  }
}

// Replaces a story's history, unless the save is no longer the one that the player has `seen`.
// `won_with` is the number of purchases, if the moves that stand win.
pub fn Progress.set_moves(
  edit self,
  seen: Progress,
  key: Int,
  history: History,
  won_with: Size?,
) -> Bool {
  // What another tab has saved is never replaced unseen.
  claim result == (old self == seen)
  claim if not result { identical(self, old self) }

  // The moves go to that story, along with any win, and all else stays as it was.
  claim if result { @record_of(key).moves == history.moves }
  claim if result { @record_of(key).kept == history.kept }
  claim if result and won_with is some(purchases) {
    @record_of(key).best is some(best) and best <= purchases
  }

  claim @open_key == old @open_key
  claim every other: Int {
    other == key or @record_of(other) == (old self).record_of(other)
  }

  claim if (old self).record_of(key).best is some(before) {
    @record_of(key).best is some(now) and now <= before
  }

  if self != seen { return false }
  @records.get_or_insert(key, Record {}).update(history, won_with)
  true
}

fn Record.update(edit self, history: History, won_with: Size?) {
  // A best score is never lost or made worse, by an undo or by a costlier win.
  claim if old @best is some(before) { @best is some(now) and now <= before }
  claim if won_with is some(purchases) { @best is some(now) and now <= purchases }
  claim @best == old @best or @best == won_with
  claim @moves == history.moves and @kept == history.kept

  @moves = history.moves
  @kept = history.kept
  if won_with is some(purchases) { @keep_best(purchases) }
}

// Keeps the better of the record's score and this one.
pub fn Record.keep_best(edit self, purchases: Size) { @best = min(purchases, @best else purchases) }
