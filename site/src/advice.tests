import ./chapters { chapters }
import ./game { Move }

fn advice_after(moves: [Move]) -> Advice? {
  advise(chapters[0].family, Story.replay(chapters[0].family, moves))
}

test "she counts the coats that have been bought already" {
  // The last move is free, since the yellow 10 in the attic fits Bert.
  expect advice_after([:buy(0, :brown, 9), :buy(4, :yellow, 6)]) is some(:suggest(_, 2))
}

test "she goes back only as far as she has to" {
  expect advice_after([:buy(0, :brown, 9), :patch(3), :patch(2)]) == :go_back(2)
  expect advice_after([:patch(2)]) == :go_back(0)
}

test "she has nothing to add to a win" {
  expect advice_after([:buy(0, :brown, 9), :patch(5), :bring_down(5, 0)]) is none
}
