import ./sample { sample }

test "a story is played again up to the first move that's refused" {
  story = Story.replay(sample(), [:buy(0, :blue, 10), :patch(99), :patch(0)])
  expect story.moves() == [:buy(0, :blue, 10)] and story.game.turn == 1
}

test "any list of moves can be played again" (moves: List<Move>) {
  story = Story.replay(sample(), moves)
  expect story.moves() == moves[..story.entries.size]
}

test "a size that no shop has is refused" {
  expect Story.replay(sample(), [:buy(0, :blue, Int.min_value())]).entries.is_empty()
}
