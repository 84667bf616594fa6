import ./game { Game, Move }
import ./sample { sample }
import ./scene { Spot }

fn frames_for(move: Move) -> List<Frame> { frames_of(Entry.of(sample(), Game(sample()), move)) }

test "a replaced coat goes to the tub, shrinks there, and only then is put on" {
  frames = frames_for(:buy(0, :blue, 10))
  red = frames[..4].map(frame => (frame.scene.coats[0].spot, frame.scene.coats[0].coat.size))
  expect red == [(Spot.on(0), 8), (:wash, 8), (:wash, 7), (:on(1), 7)]
}

test "in every frame each cousin has exactly one coat on, and the last frame is the winter" {
  frames = frames_for(each(Move.buy(0, :blue, 10), Move.bring_down(5, 2), Move.patch(6)))
  for frame in frames {
    for rank in 0..5 {
      expect frame.scene.coats.count(it => it.spot == :on(rank)) == 1
    }
  }

  expect frames.find_where(frame => frame.is_winter) == frames.size - 1
}
