import ./arrows { arrows_of }
import ./chapters { chapters }
import ./game { Game, Move }
import ./sample { sample }
import ./scene { Spot }
import ./search { wander }
import ./story { Story }
import ./words { lines_of, outlook }

fn frames_for(move: Move) -> List<Frame> { frames_of(Entry.of(sample(), Game(sample()), move)) }

test "a replaced coat goes to the tub, shrinks there, and only then is put on" {
  frames = frames_for(:buy(0, :blue, 10))
  red = frames[..4].map(frame => (frame.scene.coats[0].spot, frame.scene.coats[0].coat.size))
  expect red == [(Spot.on(0), 8), (:wash, 8), (:wash, 7), (:on(1), 7)]
}

test "in every frame each cousin has exactly one coat on, and the last frame is the winter" {
  frames = frames_for(each(Move.buy(0, :blue, 10), Move.bring_down(5, 2), Move.patch(6)))
  for frame in frames {
    for rank in 0..5 {
      expect frame.scene.coats.count(it => it.spot == :on(rank)) == 1
    }
  }

  expect frames.find_where(frame => frame.is_winter) == frames.size - 1
}

// The claims only cover calls that return, so this also shows that none of these panics.
test "any year of any chapter can be acted out, told and drawn with arrows" (seed: u32) {
  family = chapters[seed % 8].family
  for entry in Story.replay(family, wander(family, seed)).entries {
    (frames, lines) = (frames_of(entry), lines_of(family, entry))
    expect frames.all(frame => 1 <= frame.lines <= lines.size)
    expect outlook(family, entry).contains("would be cold") == not entry.year.cold.is_empty()

    // The sentences and the arrows each show a coat as it will arrive.
    replaced = entry.year.chain.map(rank => entry.before.wardrobe.worn[rank])
    arriving = ([entry.coat_id()] + replaced).map(id => entry.year.dressed.coats[id])
    expect lines.map(line => line.coat) == arriving
    expect arrows_of(family, entry).map(arrow => arrow.coat)
      == if replaced.is_empty() { [] } else { arriving }

    for link in 0..replaced.size {
      heir = entry.year.dressed.wearer_of(replaced[link]).map(rank => family.name_of(rank))
      expect lines[link + 1].text.ends_with("goes to {heir else "the attic"}.")
    }
  }
}
