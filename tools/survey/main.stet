// Prints site/src/directory.txt: for each house, the first draw that suits its street, and its par.
// This only proposes. site/src/neighbors.tests checks every house, without using anything here.
import parallel
import /site/src/draws { draw_family }
import /site/src/family { Family }
import /site/src/game { Game }
import /site/src/households { Household }
import /site/src/solver { cheapest_win, moves_to_try, purchases_in }
import /site/src/streets { Address, Street, last_house }

// A hint searches some of the positions that can follow, so a house with few has quick hints. Half
// of the chapters have more than this.
const most_positions = 2000

fn main() {
  for street in Street.all {
    entries = parallel.filled_by(last_house, at => entry_for(Address { street, number: at + 1 }))
    for line in entries.chunks(15) { Console.print(line.join(" ")) }
  }
}

fn entry_for(address: Address) -> Text {
  household = Household.at(address)
  var draw = 0
  loop {
    if par_on(address.street, draw_family(address, household, draw)) is some(par) {
      return "{draw}:{par}"
    }

    draw += 1
  }
}

// Returns none if the family doesn't suit the street.
fn par_on(street: Street, family: Family) -> Int? {
  start = Game(family)
  if count_positions(family, start, most_positions) > most_positions { return none }
  par = purchases_in(try cheapest_win(family, start))
  if can_be_won_early(family) { return none }

  warm = warm_successors(family, start)
  winning = warm.count(next => cheapest_win(family, next) is not none)
  suits = match street {
    :easy => 1 <= par <= 2 and 2 * winning >= warm.size
    :middle => 2 <= par <= 3 and 2 * winning < warm.size
    :steep => 2 <= par <= 4 and 4 * winning <= warm.size
  }

  if suits { par } else { none }
}

fn can_be_won_early(take family: Family) -> Bool {
  for edit cousin in family.cousins { cousin.sizes.truncate(cousin.sizes.size - 2) }
  cheapest_win(family, Game(family)) is not none
}

// Counts the positions in which there's a move to make, and stops once it's past the limit.
fn count_positions(family: Family, game: Game, limit: Int) -> Int {
  var count = 1
  for next in warm_successors(family, game) {
    if count > limit { break }
    if next.ending is none { count += count_positions(family, next, limit - count) }
  }

  count
}

fn warm_successors(family: Family, game: Game) -> List<Game> {
  moves_to_try(family, game)
    .filter_map(move => game.outcome_of(family, move)?.1)
    .filter(next => next.ending != :someone_cold)
}
