// A player's stars without their moves, to be carried to another browser.
import codec
import crc
import ./chapters { chapters }
import ./neighbors { par_at }
import ./progress { Progress }
import ./streets { Address, Street, last_house }

type StarCount = Int where 0 <= it <= 3

// A chapter or a house.
data Puzzle { key: Int, par: Size }

// They're in the order of their keys, so that the album can be reordered under people's links.
const puzzles = list_puzzles()

fn list_puzzles() -> List<Puzzle> {
  var all = chapters.map(chapter => Puzzle { key: chapter.key(), par: chapter.par })
  for street in Street.all {
    for number in 1..=last_house {
      address = Address { street, number }
      all.push(Puzzle { key: address.key(), par: par_at(address) })
    }
  }

  all.sorted_by(puzzle => puzzle.key)
}

fn Puzzle.stars_in(self, progress: Progress) -> StarCount { progress.stars_of(@key, @par) }

// The stars of each of the puzzles, in their order.
pub type Tally { stars: List<StarCount> }
  claim @stars.size == puzzles.size

pub fn Tally.of(progress: Progress) -> Tally {
  Tally { stars: puzzles.map(puzzle => puzzle.stars_in(progress)) }
}

pub fn Tally.has_a_star(self) -> Bool { @stars.any(count => count > 0) }

// Each story keeps the higher of its own stars and the tally's.
pub fn Tally.add_to(self, edit progress: Progress) {
  for place, puzzle in puzzles { progress.raise_stars(puzzle.key, puzzle.par, @stars[place]) }
}

// A tally's code is in hex, since messages take other signs for punctuation or italics. It has the
// stars, four puzzles to a byte, and then a checksum. Every code is as long as any other, so one
// that's cut short is never taken for a whole one.
const packed_size = (puzzles.size + 3) / 4

pub fn Tally.code(self) -> Text {
  var bytes = List.filled_by(packed_size, at => @byte_at(at))
  bytes.put_be32(checksum_of(bytes))
  codec.hex(bytes)
}

pub fn Tally.link_path(self) -> Text { "/?stars={@code()}" }

// Returns none if the code is cut short or garbled.
pub fn Tally.read(code: Str) -> Tally? {
  bytes = try codec.from_hex(code)
  if bytes.size != packed_size + 4 { return none }
  packed = bytes[..packed_size]
  if bytes.be32(packed_size) != checksum_of(packed) { return none }
  Tally { stars: List.filled_by(puzzles.size, place => unpack(packed[place / 4], place % 4)) }
}

// The last byte is filled out with zeros.
fn Tally.byte_at(self, at: Int) -> u8 {
  var byte = 0
  for quarter in reverse 0..4 { byte = byte * 4 + (@stars.get(at * 4 + quarter) else 0) }
  u8(byte)
}

fn unpack(byte: u8, quarter: Int) -> StarCount { (byte >> (2 * quarter)) & 3 }

// Starting from the number of puzzles means that if a chapter is ever added, an older link is
// refused, and doesn't give each house its neighbor's stars.
fn checksum_of(packed: [u8]) -> u32 { crc.crc32(u32(puzzles.size), packed) }
