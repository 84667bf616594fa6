// A game together with how it got there. Only the moves are kept, and the rest is played again.
import ./coats { Coat }
import ./family { Family }
import ./game { Game, Move, Year }
import ./wardrobe { CoatId }

// One year of the story, whether it has been played or is only being considered.
pub data Entry { move: Move, before: Game, year: Year, after: Game }

pub fn Entry.of(family: Family, before: Game, move: Move) -> Entry {
  var after = before
  year = after.play(family, move)
  Entry { move, before, year, after }
}

// The coat that was bought, patched or brought down.
pub fn Entry.coat_id(self) -> CoatId {
  match @move {
    :buy(_, _, _) => @before.wardrobe.coats.size
    :patch(id) | :bring_down(id, _) => id
  }
}

pub fn Entry.coat(self) -> Coat { @year.dressed.coats[@coat_id()] }

pub data Story { game: Game, entries: List<Entry> }

// Saved moves may have been edited by hand, so this stops at the first that the rules refuse.
pub fn Story.replay(family: Family, moves: [Move]) -> Story {
  var story = Story { game: Game(family), entries: [] }
  for move in moves {
    entry = Entry.of(family, story.game, move) catch _ { break }
    story.game = entry.after
    story.entries.push(entry)
  }

  story
}

pub fn Story.moves(self) -> List<Move> { @entries.map(entry => entry.move) }
