// Breaks a year into the frames that act it out. The game has already moved on by then.
import ./scene { Placed, Scene, is_on_a_hook, is_orderly }
import ./wardrobe { Rank }
import ./story { Entry }

// `lines` is how many of the year's sentences have come true, and `hold` is how long it shows.
pub data Frame { scene: Scene, lines: Int, hold: Duration, is_winter: Bool = false }

pub fn frames_of(entry: Entry) -> List<Frame> {
  spec links = entry.year.chain.size
  spec lead = lead_in(entry)
  claim result.size == lead + 2 * links + 2

  // The chain is shown a link at a time, and the year ends with the coats as the move left them.
  claim every i, frame in result {
    if i < lead + 2 * links {
      is_step(entry, i - lead, frame)
    } else {
      frame.scene.shows(entry.year.dressed) and frame.lines == links + 1
    }
  }

  claim every i, frame in result {
    frame.scene.turn == entry.before.turn and frame.is_winter == (i == result.size - 1)
  }

  dressed = Scene.of(entry.before.turn, entry.year.dressed)
  lines = entry.year.chain.size + 1
  chain_frames(entry) + [
    Frame { scene: dressed, lines, hold: 600ms },
    Frame { scene: dressed, lines, hold: 1300ms, is_winter: true },
  ]
}

// A new coat has a frame to itself before the chain starts.
spec fn lead_in(entry: Entry) -> Int {
  if entry.move is :buy(_, _, _) { 1 } else { 0 }
}

// Each link has two steps, before and after its coat shrinks. A new coat's own frame is step -1.
spec fn is_step(entry: Entry, step: Int, frame: Frame) -> Bool {
  changed = (step + 2) / 2
  has_shrunk = step % 2 == 1
  is_partway(entry, changed, has_shrunk, frame.scene.coats)
    and frame.lines == if has_shrunk or changed == 0 { changed + 1 } else { changed }
}

// The first `changed` cousins of the chain have their new coats on, and the rest their old ones.
// The last coat to be replaced is in the tub, and all but the gift hang as they did in the attic.
spec fn is_partway(entry: Entry, changed: Int, has_shrunk: Bool, coats: [Placed]) -> Bool {
  (chain, before, after) = (entry.year.chain, entry.before.wardrobe, entry.year.dressed)
  0 <= changed <= chain.size
    and coats.size == after.coats.size
    and (every rank: Rank {
      wardrobe = if chain[..changed].has(rank) { after } else { before }
      placed = coats[wardrobe.worn[rank]]
      placed.spot == :on(rank) and placed.coat == wardrobe.coat_of(rank)
    })
    and (changed == 0 or {
      id = before.worn[chain[changed - 1]]
      coats[id].spot == :wash
        and coats[id].coat == if has_shrunk { after.coats[id] } else { before.coats[id] }
    })
    and every id, coat in before.coats {
      before.worn.has(id)
        or id == entry.coat_id()
        or (is_on_a_hook(coats[id]) and coats[id].coat == coat)
    }
}

// At each link, a cousin changes and the old coat flies to the tub. Then it shrinks there.
fn chain_frames(entry: Entry) -> List<Frame> {
  claim result.size == lead_in(entry) + 2 * entry.year.chain.size
  claim every i, frame in result { is_step(entry, i - lead_in(entry), frame) }
  claim every frame in result {
    frame.scene.turn == entry.before.turn and not frame.is_winter
  }

  turn = entry.before.turn
  var coats = Scene.of(turn, entry.before.wardrobe).coats
  var frames = List<Frame>(), loose = entry.coat_id()
  if entry.move is :buy(rank, _, _) {
    coats.push(Placed { id: loose, coat: entry.coat(), spot: :above(rank) })
    frames.push(Frame { scene: Scene(turn, coats), lines: 1, hold: 350ms })
  }

  for link, rank in entry.year.chain {
    invariant loose
      == if link == 0 {
        entry.coat_id()
      } else {
        entry.before.wardrobe.worn[entry.year.chain[link - 1]]
      }

    invariant is_orderly(coats) and is_partway(entry, link, true, coats)
    invariant every id, placed in coats { id == loose or placed.spot != :wash }
    invariant entry.year.chain.is_empty() or coats[loose].coat == entry.year.dressed.coats[loose]
    invariant frames.size == lead_in(entry) + 2 * link
    invariant every i, frame in frames { is_step(entry, i - lead_in(entry), frame) }

    coats[loose].spot = :on(rank)
    loose = entry.before.wardrobe.worn[rank]
    coats[loose].spot = :wash
    prove is_partway(entry, link + 1, false, coats)
    frames.push(Frame { scene: Scene(turn, coats), lines: link + 1, hold: 520ms })

    coats[loose].coat = entry.year.dressed.coats[loose]
    prove is_partway(entry, link + 1, true, coats)
    frames.push(Frame { scene: Scene(turn, coats), lines: link + 2, hold: 380ms })
  }

  frames
}
