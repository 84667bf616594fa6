import ./streets { Street }

test "every house has five differently named cousins, no two of whom look alike" {
  street = Street.all[each(0..3)]
  households = List.filled_by(999, at => Household.at(Address { street, number: at + 1 }))
  for household in households {
    expect household.names.size == 5 and Set.of(household.names).size == 5
    expect Set.of(household.looks).size == 5
  }

  looks = households.flat_map(it => it.looks[..].map(look => look))
  expect Set.of(looks.map(it => it.skin)).size == 5 and Set.of(looks.map(it => it.hair)).size == 5
  expect Set.of(households.map(it => it.surname)).size == 64
  expect Set.of(households.map(it => it.first_year)).size > 90
}

test "every name fits a phone's button, and is in only one list" {
  names = long_haired_names + short_haired_names
  expect names.all(it => 1 <= it.char_count() <= 5) and Set.of(names).size == names.size
}
