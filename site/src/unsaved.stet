// What a tab holds on to while the browser won't save it.
import ./progress { Progress, Record }

// `shown` is `saved` with the changes that were refused.
pub data Unsaved { shown: Progress, saved: Progress }

// If another tab has saved since, its stories take the place of this one's, and only the scores
// that couldn't be saved are added to them.
pub fn Unsaved.caught_up(self, newest: Progress) -> Unsaved {
  // Nothing gives way until another tab has saved.
  claim if newest == @saved { result == self }

  // Saving what's shown then costs the other tab no year, and neither tab a star.
  claim if newest != @saved {
    result.saved == newest and result.shown.open_key == newest.open_key and every key: Int {
      (theirs, best) = (newest.record_of(key), @shown.record_of(key).best)
      result.shown.record_of(key)
        == if best == @saved.record_of(key).best { theirs } else { with_better_score(theirs, best) }
    }
  }

  if newest == @saved { return self }
  var shown = newest
  for key, mine in @shown.records {
    if mine.best is some(score) and mine.best != @saved.record_of(key).best {
      shown.records.get_or_insert(key, Record {}).keep_best(score)
    }
  }

  Unsaved { shown, saved: newest }
}

spec fn with_better_score(record: Record, score: Size?) -> Record {
  purchases = score else return record
  if record.best is some(best) and best <= purchases {
    record
  } else {
    Record { ..record, best: purchases }
  }
}
