import ./sample { coat, sample }

test "a purchase is handed down, the winter wears what's worn, and a year goes by" {
  var game = Game(sample())
  year = game.play(sample(), :buy(0, :blue, 10))
  expect year.chain == [0, 1, 2, 3, 4] and year.cold.is_empty()
  expect game.turn == 1 and game.purchases == 1 and game.ending is none
  expect game.wardrobe.coat_of(0) == coat(:blue, 10, 3)
  expect game.wardrobe.coat_of(1) == coat(:red, 7, 2)
  expect game.wardrobe.attic().map(id => game.wardrobe.coats[id])
    == [coat(:green, 2, 2), coat(:brown, 7, 2), coat(:blue, 10, 0)]
}

test "the story is won when the youngest is in red, and then takes no more moves" {
  var game = Game(sample())
  _ = game.play(sample(), :buy(0, :blue, 10))
  expect game.play(sample(), :bring_down(5, 1)).chain == [1, 4]
  expect game.ending == :won and game.purchases == 1
  expect game.play(sample(), :patch(0)) fails :story_is_over
}

test "the red coat doesn't win while someone else is cold" {
  var family = sample()
  family.attic = [coat(:red, 4, 2)]
  family.cousins[0].coat.color = :blue
  var game = Game(family)
  expect game.play(family, :bring_down(5, 4)).cold == [0]
  expect game.ending == :someone_cold
}

test "the story ends when the growth charts do" {
  var family = sample()
  for edit cousin in family.cousins { cousin.sizes.truncate(1) }
  var game = Game(family)
  _ = game.play(family, :buy(0, :blue, 10))
  expect game.ending == :out_of_years
}

test "the story ends when the youngest is about to outgrow the red coat" {
  for (next_size, ending) in [(7, none), (8, some(Ending.red_too_small))] {
    var family = sample()
    family.cousins[4].sizes = [3, next_size, 8]
    var game = Game(family)
    _ = game.play(family, :buy(0, :blue, 10))
    expect game.ending == ending
  }
}

test "a move that can't be made says why" {
  var game = Game(sample())
  expect game.play(sample(), :buy(0, :green, 9)) fails :not_in_shop
  expect game.play(sample(), :buy(0, :brown, 9)) fails :objects(:hates_color)
  expect game.play(sample(), :buy(0, :blue, 12)) fails :objects(:too_big)
  expect game.play(sample(), :patch(1)) fails :needs_no_patch
  expect game.play(sample(), :patch(7)) fails :no_such_coat
  expect game.play(sample(), :bring_down(7, 0)) fails :no_such_coat
  expect game.play(sample(), :bring_down(1, 2)) fails :not_in_attic
  expect game.play(sample(), :bring_down(6, 0)) fails :objects(:has_holes)
  expect game == Game(sample())
}
