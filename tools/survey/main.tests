const directory: Str = embed "../../site/src/directory.txt"

test "the survey finds what the directory has for the first house of each street" {
  set_time_limit(2m)
  street = Street.all[each(0..3)]
  expect entry_for(Address { street, number: 1 }) == directory.words().list()[999 * Int(street)]
}
