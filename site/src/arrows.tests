import ./game { Game, Move }
import ./sample { sample }

fn arrows_for(move: Move) -> List<Arrow> {
  arrows_of(sample(), Entry.of(sample(), Game(sample()), move))
}

// Each cousin stands in the middle of a fifth of the picture.
fn column(point: Point) -> Int {
  (point.x / 200.0).floor().to_int() else panic("not a number")
}

test "the arrows lead from the attic, along the chain and back up" {
  arrows = arrows_for(:bring_down(5, 2))
  expect arrows.map(it => (it.coat.color, it.coat.size))
    == [(:brown, 7), (:yellow, 5), (:purple, 4), (:green, 2)]
  expect arrows[..3].map(it => column(it.label)) == [2, 3, 4]
  expect arrows[1..].map(it => column(it.from)) == [2, 3, 4]
  expect arrows[0].from.y < attic_floor_y and arrows[3].label.y < attic_floor_y + 10.0
}

test "a patch moves nothing" { expect arrows_for(:patch(0)).is_empty() }
