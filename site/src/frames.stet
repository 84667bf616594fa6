// Breaks a year into the frames that act it out. The game has already moved on by then.
import ./scene { Placed, Scene }
import ./story { Entry }

// `lines` is how many of the year's sentences have come true, and `hold` is how long it shows.
pub data Frame { scene: Scene, lines: Int, hold: Duration, is_winter: Bool = false }

pub fn frames_of(entry: Entry) -> List<Frame> {
  dressed = Scene.of(entry.before.turn, entry.year.dressed)
  lines = entry.year.chain.size + 1
  chain_frames(entry) + [
    Frame { scene: dressed, lines, hold: 600ms },
    Frame { scene: dressed, lines, hold: 1300ms, is_winter: true },
  ]
}

// At each link, a cousin changes and the old coat flies to the tub. Then it shrinks there.
fn chain_frames(entry: Entry) -> List<Frame> {
  var scene = Scene.of(entry.before.turn, entry.before.wardrobe)
  var frames = List<Frame>(), loose = entry.coat_id()
  if entry.move is :buy(rank, _, _) {
    scene.coats.push(Placed { id: loose, coat: entry.coat(), spot: :above(rank) })
    frames.push(Frame { scene, lines: 1, hold: 350ms })
  }

  for link, rank in entry.year.chain {
    scene.coats[loose].spot = :on(rank)
    loose = entry.before.wardrobe.worn[rank]
    scene.coats[loose].spot = :wash
    frames.push(Frame { scene, lines: link + 1, hold: 520ms })

    scene.coats[loose].coat = entry.year.dressed.coats[loose]
    frames.push(Frame { scene, lines: link + 2, hold: 380ms })
  }

  frames
}
