import random
import ./progress { Record }
import ./visits { played_houses, stars_on, won_street }

pub fn all_won() -> Progress {
  var progress = Progress {}
  for chapter in chapters {
    progress.records[chapter.key()] = Record { best: chapter.par }
  }

  for street in Street.all {
    for key, record in won_street(street).records { progress.records[key] = record }
  }

  progress
}

// Each story is untouched, under way, or won with up to three coats over par.
fn drawn_progress(seed: u8) -> Progress {
  var rng = random.new(seed), progress = Progress { open_key: 1958 }
  for key, at_par in all_won().records {
    best: Size? = if rng.below(3) > 0 { at_par.best.map(par => par + rng.below(4)) } else { none }
    if rng.below(4) > 0 {
      progress.records[key] = Record { moves: [:patch(rng.below(5))], kept: [:patch(0)], best }
    }
  }

  progress
}

// As the album shows them, for every chapter and then every house.
fn album_of(progress: Progress) -> List<Int> {
  var stars = chapters.map(chapter => progress.stars_of(chapter.challenge()))
  for street in Street.all {
    for number in 1..=999 {
      stars.push(progress.stars_of(challenge_at(Address { street, number })))
    }
  }

  stars
}

test "each story keeps the higher of its stars and the tally's, and all of its years" {
  seed = u8(each(0..4))
  (desk, before) = (drawn_progress(seed), drawn_progress(seed + 100))
  var phone = copy before
  Tally.of(desk).add_to(edit phone)

  (carried, had) = (album_of(desk), album_of(before))
  expect album_of(phone) == List.filled_by(3005, at => max(carried[at], had[at]))
  expect phone.open_key == 1958
  for key, record in phone.records {
    expect Record { ..before.record_of(key), best: record.best } == record
  }
}

test "in a new browser, only the stories with stars are saved" {
  var desk = Progress { open_key: 1_000_003 }, phone = Progress {}
  desk.records[1_000_003] = Record { moves: [:patch(0)] }
  desk.records[3_000_999] = Record { moves: [:patch(0)], best: 40 }
  Tally.of(desk).add_to(edit phone)
  expect played_houses(phone).map(it => it.label()) == ["999 Steep Hill"]
  expect phone.records.size == 1 and stars_on(phone, :steep) == 1 and phone.open_key is none

  // The desk's own score isn't replaced by the one that stands for its star.
  before = copy desk
  Tally.of(desk).add_to(edit desk)
  expect desk == before
}

test "only a win in a chapter or a house is a star" {
  (key, best, has_a_star) = each<(Int, Size?, Bool)>(
    (1951, none, false),
    (7, some(1), false),
    (1_001_000, some(1), false),
    (1951, some(9), true),
    (3_000_999, some(9), true),
  )

  var progress = Progress {}
  progress.records[key] = Record { moves: [:patch(0)], best }
  expect Tally.of(progress).has_a_star() == has_a_star
}

test "a code reads back as its tally" {
  tally = Tally.of(each(Progress {}, all_won(), drawn_progress(1), drawn_progress(2)))
  expect Tally.read(tally.code()) == tally and tally.link_path().size == 1520
}

test "a code that's cut anywhere, added to, or changed in any one place can't be read" {
  code = Tally.of(each(Progress {}, all_won(), drawn_progress(1))).code()
  for at in 0..code.size {
    expect Tally.read(code[..at]) is none and Tally.read(code[at + 1..]) is none
    for other in ["0", "f", "g", "é"] {
      garbled = "{code[..at]}{other}{code[at + 1..]}"
      expect garbled == code or Tally.read(garbled) is none
    }
  }

  expect Tally.read("{code}00") is none
}

// The code was worked out separately, with zlib's CRC-32. People's links have this format.
test "a link's format doesn't change" {
  var progress = Progress {}
  for (key, over_par) in [(1951, 1), (2014, 2), (1_000_001, 0), (1_000_002, 1), (2_000_001, 5)] {
    progress.records[key] = Record { best: all_won().record_of(key).best.map(it => it + over_par) }
  }

  progress.records[3_000_999] = all_won().record_of(3_000_999)
  expect Tally.of(progress).link_path()
    == "/?stars=02400b{"00".repeat(248)}40{"00".repeat(499)}0375fe86fe"
}
