// What Grandmother says when she's asked for a hint.
import ./family { Family }
import ./solver { cheapest_win, purchases_in }
import ./story { Entry, Story }

// `purchases` counts the whole story, if her advice is followed to the end.
pub type Advice = suggest(entry: Entry, purchases: Int) | go_back(turn: Int)

// Returns none if the story has been won already.
pub fn advise(family: Family, story: Story) -> Advice? {
  if cheapest_win(family, story.game) is some(plan) {
    entry = Entry.of(family, story.game, try plan.first()) catch _ {
      panic("the plan breaks a rule")
    }

    return :suggest(entry, story.game.purchases + purchases_in(plan))
  }

  :go_back(try story.entries.find_last_where(it => cheapest_win(family, it.before) is not none))
}
