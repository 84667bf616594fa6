// How the player has got on with the neighbors.
import ./neighbors { challenge_at }
import ./progress { Progress, Record }
import ./streets { Address, HouseNumber, Street, last_house }

spec fn is_won(progress: Progress, street: Street, number: HouseNumber) -> Bool {
  progress.record_of(Address { street, number }.key()).best is not none
}

// The street's lowest house that hasn't been won, or none if they all have.
pub fn next_house(progress: Progress, street: Street) -> Address? {
  claim match result {
    some(next) => next.street == street
      and not is_won(progress, street, next.number)
      and every lower in 1..next.number { is_won(progress, street, lower) }
    none => every number in 1..=999 { is_won(progress, street, number) }
  }

  for number in 1..=last_house {
    address = Address { street, number }
    if progress.record_of(address.key()).best is none { return address }
  }

  none
}

pub fn stars_on(progress: Progress, street: Street) -> Int {
  var stars = 0
  for number in 1..=last_house {
    stars += progress.stars_of(challenge_at(Address { street, number }))
  }

  stars
}

// The houses that have stars, or where a move has been made, even one that was taken back, street
// by street.
pub fn played_houses(progress: Progress) -> List<Address> {
  claim every address: Address {
    result.has(address) == (progress.record_of(address.key()) != Record {})
  }

  var played = List<Address>()
  for key, record in progress.records {
    invariant every address: Address {
      played.has(address)
        == (not _rest.has(address.key()) and progress.record_of(address.key()) != Record {})
    }

    if Address.of_key(key) is some(address) and record != Record {} { played.push(address) }
  }

  played.sort_by(address => address.key())
  played
}
