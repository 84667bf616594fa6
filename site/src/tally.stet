// A player's stars without their moves, to be carried to another browser.
import ./chapters { chapters }
import ./neighbors { par_at }
import ./progress { Progress }
import ./streets { Address, Street, last_house }

type StarCount = Int where 0 <= it <= 3

// A chapter or a house.
data Puzzle { key: Int, par: Size }

// They're in the order of their keys, so that the album can be reordered under people's links.
const puzzles = list_puzzles()

fn list_puzzles() -> List<Puzzle> {
  var all = chapters.map(chapter => Puzzle { key: chapter.key(), par: chapter.par })
  for street in Street.all {
    for number in 1..=last_house {
      address = Address { street, number }
      all.push(Puzzle { key: address.key(), par: par_at(address) })
    }
  }

  all.sorted_by(puzzle => puzzle.key)
}

fn Puzzle.stars_in(self, progress: Progress) -> StarCount { progress.stars_of(@key, @par) }

// The stars of each of the puzzles, in their order.
pub type Tally { stars: List<StarCount> }
  claim @stars.size == puzzles.size

pub fn Tally.of(progress: Progress) -> Tally {
  Tally { stars: puzzles.map(puzzle => puzzle.stars_in(progress)) }
}

pub fn Tally.has_a_star(self) -> Bool { @stars.any(count => count > 0) }

// Each story keeps the higher of its own stars and the tally's.
pub fn Tally.add_to(self, edit progress: Progress) {
  for place, puzzle in puzzles { progress.raise_stars(puzzle.key, puzzle.par, @stars[place]) }
}
