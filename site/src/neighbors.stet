// The family at each address, which depends on nothing but the address.
import ./chapters { Chapter }
import ./draws { draw_family }
import ./family { Family }
import ./households { Household }
import ./scores { Challenge }
import ./streets { Address, last_house }

// Which of its draws a house has, and that puzzle's par.
data Listing { draw: Int, par: Size }

// This has "draw:par" for each house, street by street. tools/survey found them, so that opening a
// house, or counting its stars, takes no search.
const directory_text: Str = embed "directory.txt"

const directory: List<Listing> = directory_text.words()
  .list()
  .map(word => { Listing.read(word) else panic("the directory has {word}") })

fn Listing.read(word: Str) -> Listing? {
  (draw, some(par)) = word.cut(':') else return none
  Listing { draw: try draw.to_int(), par: try par.to_int() }
}

fn listing_at(address: Address) -> Listing {
  directory[Int(address.street) * last_house + address.number - 1]
}

// This draws no family, so it's quick enough to call for every house.
pub fn challenge_at(address: Address) -> Challenge {
  Challenge { key: address.key(), par: listing_at(address).par }
}

pub fn house_at(address: Address) -> Chapter {
  claim result.address == address and result.challenge() == challenge_at(address)

  listing = listing_at(address)
  household = Household.at(address)
  family = draw_family(address, household, listing.draw)
  Chapter {
    title: household.title(),
    blurb: blurb_of(family),
    par: listing.par,
    wallpaper_hue: household.wallpaper_hue,
    looks: household.looks,
    family,
    address,
  }
}

fn blurb_of(family: Family) -> Text {
  match family.cousins.first_where(it => it.coat.color == :red) {
    some(wearer) => "The red coat is on loan, and {wearer.name} has it on."
    none => "The red coat is on loan, and it's in the attic."
  }
}
