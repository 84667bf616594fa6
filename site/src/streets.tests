import ./chapters { chapters }

test "every address has a key of its own, which no chapter has" {
  for street in Street.all {
    for number in 1..=999 {
      address = Address { street, number }
      expect Address.of_key(address.key()) == address
    }
  }

  expect chapters.all(it => Address.of_key(it.family.first_year) is none)
  expect [1_000_000, 1_001_000, 4_000_001, -1, Int.max_value()].all(
    it => Address.of_key(it) is none
  )
}

test "the keys that are in people's saves stay as they are" {
  expect Street.all.map(street => Address { street, number: 12 }.key())
    == [1_000_012, 2_000_012, 3_000_012]
}

test "a house number is read from digits, with or without spaces around them" {
  expect Address.read(:easy, "1").label() == "1 Easy Street"
  expect Address.read(:middle, " 007 ").label() == "7 Middle Lane"
  expect Address.read(:steep, "999").label() == "999 Steep Hill"
}

test "anything else is refused, with the reason" {
  expect Address.read(:easy, "0") fails BadAddress.no_such_house(0)
  expect Address.read(:easy, "1000") fails BadAddress.no_such_house(1000)
  expect Address.read(:easy, "-3") fails BadAddress.no_such_house(-3)
  expect Address.read(:easy, each("", " ")) fails BadAddress.no_number
  expect Address.read(
    :easy,
    each("2.5", "twelve", "1e2", "1 2", "99999999999999999999"),
  ) fails BadAddress.not_a_number
}

test "a link names the street and the house, and no other street is read" {
  expect Street.all.map(street => Address { street, number: 12 }.link_path()) == [
    "/?street=easy-street&house=12",
    "/?street=middle-lane&house=12",
    "/?street=steep-hill&house=12",
  ]
  expect Address.read_link("middle-lane", "12").label() == "12 Middle Lane"
  expect Address.read_link(each("", "easy", "elm-street"), "12") fails BadAddress.no_such_street
}
