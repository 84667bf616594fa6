// A player's stars without their moves, to be carried to another browser.
import codec
import crc
import ./chapters { chapters }
import ./neighbors { challenge_at }
import ./progress { Progress, Record }
import ./scores { Challenge, StarCount }
import ./streets { Address, Street, last_house }

// Every chapter and house, once each. They're in the order of their keys, so that the album can be
// reordered under people's links.
type Roster { challenges: List<Challenge> } where has_rising_keys(challenges)
  claim every chapter in chapters { @challenges.has(chapter.challenge()) }
  claim every address: Address { @challenges.has(challenge_at(address)) }

const roster = Roster()

fn Roster.new() -> Roster {
  var all = chapters.map(chapter => chapter.challenge())
  for street in Street.all { all.append(houses_on(street)) }
  Roster { challenges: all.sorted_by(challenge => challenge.key) }
}

fn houses_on(street: Street) -> List<Challenge> {
  claim every address: Address {
    address.street != street or result.has(challenge_at(address))
  }

  var houses = List<Challenge>()
  for number in 1..=last_house { houses.push(challenge_at(Address { street, number })) }
  houses
}

fn has_rising_keys(challenges: [Challenge]) -> Bool {
  claim if result {
    every later in 0..challenges.size {
      every earlier in 0..later { challenges[earlier].key < challenges[later].key }
    }
  }

  for at in 1..challenges.size {
    if challenges[at - 1].key >= challenges[at].key { return false }
  }

  true
}

// The stars of each of the challenges, in their order.
pub type Tally { stars: List<StarCount> }
  claim @stars.size == roster.challenges.size

pub fn Tally.of(progress: Progress) -> Tally {
  claim every place, challenge in roster.challenges {
    result.stars[place] == progress.stars_of(challenge)
  }

  Tally { stars: roster.challenges.map(challenge => progress.stars_of(challenge)) }
}

pub fn Tally.has_a_star(self) -> Bool { @stars.any(count => count > 0) }

// Each story keeps the higher of its own stars and the tally's.
pub fn Tally.add_to(self, edit progress: Progress) {
  claim every place, challenge in roster.challenges {
    progress.stars_of(challenge) == max((old progress).stars_of(challenge), @stars[place])
  }

  // Every star arrives at its own chapter or house, and none is lost or made up on the way.
  claim every sender: Progress {
    if self == Tally.of(sender) { has_the_higher_stars(progress, old progress, sender) }
  }

  // No story loses a year or has its score made worse, and the open one stays open.
  claim progress.open_key == old progress.open_key
  claim every key: Int {
    is_no_worse(progress.record_of(key), (old progress).record_of(key))
  }

  for place, challenge in roster.challenges {
    invariant every at, other in roster.challenges {
      progress.stars_of(other)
        == max((old progress).stars_of(other), if at < place { @stars[at] } else { 0 })
    }

    progress.raise_stars(challenge, @stars[place])
  }
}

spec fn has_the_higher_stars(after: Progress, before: Progress, sender: Progress) -> Bool {
  every chapter in chapters {
    challenge = chapter.challenge()
    after.stars_of(challenge) == max(before.stars_of(challenge), sender.stars_of(challenge))
  }
    and every address: Address {
      challenge = challenge_at(address)
      after.stars_of(challenge) == max(before.stars_of(challenge), sender.stars_of(challenge))
    }
}

spec fn is_no_worse(now: Record, before: Record) -> Bool {
  now.moves == before.moves
    and now.kept == before.kept
    and if before.best is some(score) { now.best is some(best) and best <= score }
}

// A tally's code is in hex, since messages take other signs for punctuation or italics. It has the
// stars, four challenges to a byte, and then a checksum. Every code is as long as any other, so one
// that's cut short is never taken for a whole one.
const packed_size = (roster.challenges.size + 3) / 4

pub fn Tally.code(self) -> Text {
  claim if Tally.read(result) returns read_back { read_back == self }
  claim result.size == 1512  // That leaves room in 2,000 characters for any host name.

  var bytes = @packed()
  bytes.put_be32(checksum_of(bytes))
  codec.hex(bytes)
}

pub fn Tally.link_path(self) -> Text { "/?stars={@code()}" }

// Returns none if the code is cut short or garbled.
pub fn Tally.read(code: Str) -> Tally? {
  claim if code.size != 1512 { result is none }

  bytes = try codec.from_hex(code)
  if bytes.size != packed_size + 4 { return none }
  packed = bytes[..packed_size]
  if bytes.be32(packed_size) != checksum_of(packed) { return none }
  Tally.unpacked(packed)
}

fn Tally.packed(self) -> List<u8> {
  claim result.size == packed_size
  claim every place, count in @stars { unpack(result[place / 4], place % 4) == count }

  List.filled_by(packed_size, at => @byte_at(at))
}

fn Tally.unpacked(packed: [u8]) -> Tally {
  require packed.size == packed_size
  claim every place, count in result.stars { unpack(packed[place / 4], place % 4) == count }

  Tally {
    stars: List.filled_by(roster.challenges.size, place => unpack(packed[place / 4], place % 4)),
  }
}

// The last byte is filled out with zeros.
fn Tally.byte_at(self, at: Int) -> u8 {
  claim every quarter in 0..4 {
    unpack(result, quarter) == (@stars.get(at * 4 + quarter) else 0)
  }

  var byte = 0
  for quarter in reverse 0..4 { byte = byte * 4 + (@stars.get(at * 4 + quarter) else 0) }
  u8(byte)
}

fn unpack(byte: u8, quarter: Int) -> StarCount { (byte >> (2 * quarter)) & 3 }

// Starting from the number of challenges means that if a chapter is ever added, an older link is
// refused, and doesn't give each house its neighbor's stars.
fn checksum_of(packed: [u8]) -> u32 { crc.crc32(u32(roster.challenges.size), packed) }

// Wherever the cut falls, there's no tally to add.
pub proof fn a_cut_code_is_refused(tally: Tally, size: Int) {
  require 0 <= size < tally.code().size
  claim Tally.read(tally.code()[..size]) is none
}
