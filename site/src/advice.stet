// What Grandmother says when she's asked for a hint.
import ./family { Family }
import ./game { Game, Move }
import ./solver { cheapest_win, cost_of, is_lost, needs_at_least, purchases_in, wins }
import ./story { Entry, Story }

// `purchases` counts the whole story, if her advice is followed to the end.
pub type Advice = suggest(entry: Entry, purchases: Int) | go_back(turn: Int)

// Returns none if the story has been won already, or never could have been.
pub fn advise(family: Family, story: Story) -> Advice? {
  // The move that she suggests starts a win with the purchases that she names, and none has fewer.
  claim if result is some(:suggest(entry, purchases)) {
    entry.before == story.game
      and entry.is_true_to(family)
      and starts_a_win(family, story.game, entry.move, purchases - story.game.purchases)
      and needs_at_least(family, story.game, purchases - story.game.purchases)
  }

  // She only sends the player back from a story that's lost, and then to the last year that wasn't.
  claim if result is some(:go_back(turn)) {
    is_lost(family, story.game) and is_last_chance(family, story, turn)
  }

  claim if result is none and story.game.ending != :won {
    is_lost(family, story.game) and is_last_chance(family, story, none)
  }

  if cheapest_win(family, story.game) is some(plan) {
    entry = Entry.of(family, story.game, try plan.first()) catch _ {
      panic("the plan breaks a rule")
    }

    return :suggest(entry, story.game.purchases + purchases_in(plan))
  }

  :go_back(try last_chance(family, story))
}

// The latest of the years that were played from which the story could be won, at any price.
pub fn last_chance(family: Family, story: Story) -> Int? {
  claim is_last_chance(family, story, result)

  story.entries.find_last_where(it => cheapest_win(family, it.before) is not none)
}

// The story could be won from that year and from no later one, or from no year if `chance` is none.
spec fn is_last_chance(family: Family, story: Story, chance: Int?) -> Bool {
  match chance {
    some(turn) => 0 <= turn < story.entries.size
      and not is_lost(family, story.entries[turn].before)
      and every later in turn + 1..story.entries.size {
        is_lost(family, story.entries[later].before)
      }
    none => every entry in story.entries { is_lost(family, entry.before) }
  }
}

spec fn starts_a_win(family: Family, game: Game, first: Move, purchases: Int) -> Bool {
  any moves: List<Move> {
    wins(family, game, moves) and moves.first() == first and cost_of(moves) == purchases
  }
}
