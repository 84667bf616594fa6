// The neighbors' streets, and the addresses on them.
import fields { Fields }
import ./words { listed }

pub const last_house = 999

pub type HouseNumber = Int where 1 <= it <= last_house

// `slug` is in the links that people have shared, and `first_key` is in their saves, so neither may
// change.
pub table Street | label: Str    | slug: Str     | years: Int | first_key: Int {
  easy           | "Easy Street" | "easy-street" | 4          | 1_000_000
  middle         | "Middle Lane" | "middle-lane" | 5          | 2_000_000
  steep          | "Steep Hill"  | "steep-hill"  | 6          | 3_000_000
}

pub data Address { street: Street, number: HouseNumber }

pub Address is Fields

pub fn Address.label(self) -> Text { "{@number} {@street.label}" }

// What a house's story is saved under. A chapter's is its first year, which is far below these.
pub fn Address.key(self) -> Int { @street.first_key + @number }

pub fn Address.of_key(key: Int) -> Address? {
  claim every address: Address { (result == address) == (address.key() == key) }

  street = try Street.all.first_where(it => it.first_key < key <= it.first_key + last_house)
  Address { street, number: key - street.first_key }
}

// Why there's no house at an address that was typed or linked.
pub type BadAddress = no_such_street | no_number | not_a_number | no_such_house(Int)

pub fn Address.read(street: Street, typed: Str) -> Address {
  claim succeeds == (typed.trim().to_int() is some(number) and 1 <= number <= 999)
  claim if succeeds {
    result.street == street and typed.trim().to_int() == result.number
  }

  if typed.is_blank() { fail BadAddress.no_number }
  number = typed.trim().to_int() else fail BadAddress.not_a_number
  Address { street, number: HouseNumber.of(number) else fail BadAddress.no_such_house(number) }
}

// A link has the address in its query, which any host of plain files will serve.
pub fn Address.link_path(self) -> Text { "/?street={@street.slug}&house={@number}" }

pub fn Address.read_link(street: Str, house: Str) -> Address {
  claim if succeeds {
    result.street.slug == street and house.trim().to_int() == result.number
  }

  Address.read(
    Street.all.first_where(it => it.slug == street) else fail BadAddress.no_such_street,
    house,
  )
}

pub fn BadAddress.sentence(self) -> Text {
  match self {
    :no_such_street => "There’s no such street. The neighbors live on {listed(Street.all.map(it => Text(it.label)))}."
    :no_number => "The address needs a house number, from 1 to {last_house}."
    :not_a_number => "A house number is a whole number from 1 to {last_house}, written in digits."
    :no_such_house(number) => "There’s no house {number}. They’re numbered from 1 to {last_house}."
  }
}
