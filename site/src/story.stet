// A game together with how it got there. Only the moves are kept, and the rest is played again.
import ./coats { Coat }
import ./family { Family }
import ./game { Game, Move, Year, is_dressed_by }
import ./wardrobe { CoatId }

// One year of the story, whether it has been played or is only being considered.
pub type Entry {
  pub readonly move: Move,
  pub readonly before: Game,
  pub readonly year: Year,
  pub readonly after: Game,
}
  claim is_dressed_by(@move, @year.chain, @before.wardrobe, @year.dressed)

pub fn Entry.of(family: Family, before: Game, move: Move) -> Entry {
  claim succeeds == before.allows(family, move)
  claim if succeeds {
    result.move == move and result.before == before and result.is_true_to(family)
  }

  var after = before
  year = after.play(family, move)
  Entry { move, before, year, after }
}

// The year, and the game after it, are what `Game.play` makes of the move.
pub spec fn Entry.is_true_to(self, family: Family) -> Bool {
  @before.outcome_of(family, @move) == some((@year, @after))
}

// The coat that was bought, patched or brought down.
pub fn Entry.coat_id(self) -> CoatId {
  // If there's a chain, it's the coat that the first cousin ends up in.
  claim if @year.chain.first() is some(first) {
    result == @year.dressed.worn[first]
  } else {
    @move == :patch(result)
  }

  match @move {
    :buy(_, _, _) => @before.wardrobe.coats.size
    :patch(id) | :bring_down(id, _) => id
  }
}

pub fn Entry.coat(self) -> Coat { @year.dressed.coats[@coat_id()] }

pub type Story { pub readonly game: Game, pub readonly entries: List<Entry> }
  // Each year starts where the one before it ended, and the game stands where the last one did.
  claim every i in 1..@entries.size { @entries[i].before == @entries[i - 1].after }
  claim if @entries.last() is some(last) { @game == last.after }

  // So a year's place in the list is its turn, which is what going back relies on.
  claim every turn, entry in @entries { entry.before.turn == turn }

// Saved moves may have been edited by hand, so this stops at the first that the rules refuse.
pub fn Story.replay(family: Family, moves: [Move]) -> Story {
  spec played = result.entries.size
  claim (if played == 0 { result.game } else { result.entries[0].before }) == Game(family)
  claim played <= moves.size
  claim every i, entry in result.entries { entry.move == moves[i] and entry.is_true_to(family) }
  claim played == moves.size or not result.game.allows(family, moves[played])

  var game = Game(family), entries = List<Entry>()
  for move in moves {
    entry = Entry.of(family, game, move) catch _ { break }
    game = entry.after
    entries.push(entry)
  }

  Story { game, entries }
}

pub fn Story.moves(self) -> List<Move> { @entries.map(entry => entry.move) }
