// The years so far, each of which can be gone back to.
import ./play
import ./story { Entry }
import ./words { headline }

pub view Diary() {
  // While a year is acted out the panel above is shorter, and the second half of a double click
  // on its button would land here.
  if play.story.entries.is_empty() or play.showing is not none { return }
  <ol class="diary" aria-label="The years so far">
    for turn, entry in play.story.entries key turn {
      year = play.family.year_of(turn)
      <li>
        <button class="link" aria-label="Go back to {year}" on.click={play.go_back_to(turn)}>
          "{year}"
        </button>
        <span>"{headline(play.family, entry)}{knock_on(entry)}"</span>
      </li>
    }
  </ol>
}

fn knock_on(entry: Entry) -> Text {
  others = entry.year.chain.size - 1
  if others > 0 { " {others.with_noun("coat", "coats")} handed on." } else { "" }
}
