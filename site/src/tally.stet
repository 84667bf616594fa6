// A player's stars without their moves, to be carried to another browser.
import codec
import crc
import ./chapters { chapters }
import ./neighbors { par_at }
import ./progress { Progress, Record }
import ./streets { Address, Street, last_house }
import ./visits { stars_at }

type StarCount = Int where 0 <= it <= 3

// A chapter or a house.
data Puzzle { key: Int, par: Size }

// Every chapter and house, once each. They're in the order of their keys, so that the album can be
// reordered under people's links.
type Roster { puzzles: List<Puzzle> } where has_rising_keys(puzzles)
  claim every chapter in chapters {
    @puzzles.has(Puzzle { key: chapter.key(), par: chapter.par })
  }
  claim every address: Address {
    @puzzles.has(Puzzle { key: address.key(), par: par_at(address) })
  }

const roster = Roster()

fn Roster.new() -> Roster {
  var all = chapters.map(chapter => Puzzle { key: chapter.key(), par: chapter.par })
  for street in Street.all { all.append(houses_on(street)) }
  Roster { puzzles: all.sorted_by(puzzle => puzzle.key) }
}

fn houses_on(street: Street) -> List<Puzzle> {
  claim every address: Address {
    address.street != street or result.has(Puzzle { key: address.key(), par: par_at(address) })
  }

  var houses = List<Puzzle>()
  for number in 1..=last_house {
    address = Address { street, number }
    houses.push(Puzzle { key: address.key(), par: par_at(address) })
  }

  houses
}

fn has_rising_keys(puzzles: [Puzzle]) -> Bool {
  claim if result {
    every later in 0..puzzles.size {
      every earlier in 0..later { puzzles[earlier].key < puzzles[later].key }
    }
  }

  for at in 1..puzzles.size {
    if puzzles[at - 1].key >= puzzles[at].key { return false }
  }

  true
}

fn Puzzle.stars_in(self, progress: Progress) -> StarCount { progress.stars_of(@key, @par) }

// The stars of each of the puzzles, in their order.
pub type Tally { stars: List<StarCount> }
  claim @stars.size == roster.puzzles.size

pub fn Tally.of(progress: Progress) -> Tally {
  claim every place, puzzle in roster.puzzles { result.stars[place] == puzzle.stars_in(progress) }

  Tally { stars: roster.puzzles.map(puzzle => puzzle.stars_in(progress)) }
}

pub fn Tally.has_a_star(self) -> Bool { @stars.any(count => count > 0) }

// Each story keeps the higher of its own stars and the tally's.
pub fn Tally.add_to(self, edit progress: Progress) {
  claim every place, puzzle in roster.puzzles {
    puzzle.stars_in(progress) == max(puzzle.stars_in(old progress), @stars[place])
  }

  // Every star arrives at its own chapter or house, and none is lost or made up on the way.
  claim every desk: Progress {
    if self == Tally.of(desk) { has_the_higher_stars(progress, old progress, desk) }
  }

  // No story loses a year or has its score made worse, and the open one stays open.
  claim progress.open_key == old progress.open_key
  claim every key: Int {
    is_no_worse(progress.record_of(key), (old progress).record_of(key))
  }

  for place, puzzle in roster.puzzles {
    invariant every at, other in roster.puzzles {
      other.stars_in(progress)
        == max(other.stars_in(old progress), if at < place { @stars[at] } else { 0 })
    }

    progress.raise_stars(puzzle.key, puzzle.par, @stars[place])
  }
}

spec fn has_the_higher_stars(after: Progress, phone: Progress, desk: Progress) -> Bool {
  every chapter in chapters {
    after.stars_of(chapter.key(), chapter.par)
      == max(phone.stars_of(chapter.key(), chapter.par), desk.stars_of(chapter.key(), chapter.par))
  }
    and every address: Address {
      stars_at(after, address) == max(stars_at(phone, address), stars_at(desk, address))
    }
}

spec fn is_no_worse(now: Record, before: Record) -> Bool {
  now.moves == before.moves
    and now.kept == before.kept
    and if before.best is some(score) { now.best is some(best) and best <= score }
}

// A tally's code is in hex, since messages take other signs for punctuation or italics. It has the
// stars, four puzzles to a byte, and then a checksum. Every code is as long as any other, so one
// that's cut short is never taken for a whole one.
const packed_size = (roster.puzzles.size + 3) / 4

pub fn Tally.code(self) -> Text {
  claim if Tally.read(result) returns read_back { read_back == self }
  claim result.size == 1512  // That leaves room in 2,000 characters for any host name.

  var bytes = @packed()
  bytes.put_be32(checksum_of(bytes))
  codec.hex(bytes)
}

pub fn Tally.link_path(self) -> Text { "/?stars={@code()}" }

// Returns none if the code is cut short or garbled.
pub fn Tally.read(code: Str) -> Tally? {
  claim if code.size != 1512 { result is none }

  bytes = try codec.from_hex(code)
  if bytes.size != packed_size + 4 { return none }
  packed = bytes[..packed_size]
  if bytes.be32(packed_size) != checksum_of(packed) { return none }
  Tally.unpacked(packed)
}

fn Tally.packed(self) -> List<u8> {
  claim result.size == packed_size
  claim every place, count in @stars { unpack(result[place / 4], place % 4) == count }

  List.filled_by(packed_size, at => @byte_at(at))
}

fn Tally.unpacked(packed: [u8]) -> Tally {
  require packed.size == packed_size
  claim every place, count in result.stars { unpack(packed[place / 4], place % 4) == count }

  Tally {
    stars: List.filled_by(roster.puzzles.size, place => unpack(packed[place / 4], place % 4)),
  }
}

// The last byte is filled out with zeros.
fn Tally.byte_at(self, at: Int) -> u8 {
  claim every quarter in 0..4 {
    unpack(result, quarter) == (@stars.get(at * 4 + quarter) else 0)
  }

  var byte = 0
  for quarter in reverse 0..4 { byte = byte * 4 + (@stars.get(at * 4 + quarter) else 0) }
  u8(byte)
}

fn unpack(byte: u8, quarter: Int) -> StarCount { (byte >> (2 * quarter)) & 3 }

// Starting from the number of puzzles means that if a chapter is ever added, an older link is
// refused, and doesn't give each house its neighbor's stars.
fn checksum_of(packed: [u8]) -> u32 { crc.crc32(u32(roster.puzzles.size), packed) }

// Wherever the cut falls, there's no tally to add.
pub proof fn a_cut_code_is_refused(tally: Tally, size: Int) {
  require 0 <= size < tally.code().size
  claim Tally.read(tally.code()[..size]) is none
}
