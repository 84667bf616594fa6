import ./neighbors { house_at }
import ./progress { Record }

// Every house of the street has been won at par, apart from those that are left out.
pub fn won_street(street: Street, but: [Int] = []) -> Progress {
  var progress = Progress {}
  for number in 1..=999 {
    address = Address { street, number }
    if not but.has(number) {
      progress.records[address.key()] = Record { best: challenge_at(address).par }
    }
  }

  progress
}

test "the next house is the lowest that isn't won, up to the last, and only on its own street" {
  expect next_house(won_street(:middle, but: [500, 7]), :middle)?.label() == "7 Middle Lane"
  expect next_house(won_street(:middle, but: [999]), :middle)?.label() == "999 Middle Lane"
  expect next_house(won_street(:middle), :middle) is none
  expect next_house(won_street(:middle), :steep)?.label() == "1 Steep Hill"
}

test "a street totals the stars of its own houses, by each one's par" {
  var progress = won_street(:steep)
  for number, extra in [0, 1, 2, 3] {
    address = Address { street: :easy, number: number + 1 }
    progress.records[address.key()] = Record { best: house_at(address).par + extra }
  }

  progress.records[1951] = Record { best: 1 }
  progress.records[2_000_001] = Record { moves: [:patch(0)] }
  expect Street.all.map(street => stars_on(progress, street)) == [3 + 2 + 1 + 1, 0, 2997]
}
