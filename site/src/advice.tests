import ./chapters { chapters }
import ./search { fewest_purchases, wander }

fn advice_after(moves: [Move]) -> Advice? {
  advise(chapters[0].family, Story.replay(chapters[0].family, moves))
}

test "she counts the coats that have been bought already" {
  // The last move is free, since the yellow 10 in the attic fits Bert.
  expect advice_after([:buy(0, :brown, 9), :buy(4, :yellow, 6)]) is some(:suggest(_, 2))
}

test "she goes back only as far as she has to" {
  expect advice_after([:buy(0, :brown, 9), :patch(3), :patch(2)]) == :go_back(2)
  expect advice_after([:patch(2)]) == :go_back(0)
}

test "she has nothing to add to a win" {
  expect advice_after([:buy(0, :brown, 9), :patch(5), :bring_down(5, 0)]) is none
}

// Takes every hint from here on. Returns how many coats the story bought, if it's won.
fn follow_hints(family: Family, start: [Move]) -> Int? {
  var moves: List<Move> = start
  while advise(family, Story.replay(family, moves)) is some(:suggest(entry, _)) {
    moves.push(entry.move)
  }

  game = Story.replay(family, moves).game
  if game.ending == :won { game.purchases } else { none }
}

test "in every chapter, she sends a lost story back to the last year that could be won" {
  set_time_limit(120s)
  position = each(0..8)
  family = chapters[position].family
  var warm_and_lost = 0
  for seed in 0..20 {
    moves = wander(family, seed)
    var last_open = 0
    for played in 1..=moves.size {
      story = Story.replay(family, moves[..played])
      match advise(family, story) {
        none => expect story.game.ending == :won
        some(:suggest(_, purchases)) => {
          expect follow_hints(family, moves[..played]) == purchases
          last_open = played
        }
        some(:go_back(turn)) => {
          expect turn == last_open and fewest_purchases(family, story.game) is none
          if story.game.ending is none { warm_and_lost += 1 }
        }
      }
    }
  }

  // Only the first chapter can always be won for as long as everyone is warm.
  expect (warm_and_lost > 0) == (position > 0)
}

test "she has nothing to say about a family that could never win" {
  var family = chapters[0].family
  family.cousins[0].coat.color = :blue
  expect advise(family, Story.replay(family, [:buy(0, :brown, 9)])) is none
}
