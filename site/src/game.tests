import random
import ./family { Cousin }
import ./sample { coat, sample }

test "a purchase is handed down, the winter wears what's worn, and a year goes by" {
  var game = Game(sample())
  year = game.play(sample(), :buy(0, :blue, 10))
  expect year.chain == [0, 1, 2, 3, 4] and year.cold.is_empty()
  expect game.turn == 1 and game.purchases == 1 and game.ending is none
  expect game.wardrobe.coat_of(0) == coat(:blue, 10, 5)
  expect game.wardrobe.coat_of(1) == coat(:red, 7, 2)
  expect game.wardrobe.attic().map(id => game.wardrobe.coats[id])
    == [coat(:green, 2, 2), coat(:brown, 7, 2), coat(:blue, 10, 0)]
}

test "the story is won when the youngest is in red, and then takes no more moves" {
  var game = Game(sample())
  _ = game.play(sample(), :buy(0, :blue, 10))
  expect game.play(sample(), :bring_down(5, 1)).chain == [1, 4]
  expect game.ending == :won and game.purchases == 1
  expect game.play(sample(), :patch(0)) fails :story_is_over
}

test "the red coat doesn't win while someone else is cold" {
  var family = sample()
  family.attic = [coat(:red, 4, 2)]
  family.cousins[0].coat.color = :blue
  var game = Game(family)
  expect game.play(family, :bring_down(5, 4)).cold == [0]
  expect game.ending == :someone_cold
}

test "the story ends when the growth charts do" {
  var family = sample()
  for edit cousin in family.cousins { cousin.sizes.truncate(1) }
  var game = Game(family)
  _ = game.play(family, :buy(0, :blue, 10))
  expect game.ending == :out_of_years
}

test "a move that can't be made says why" {
  var game = Game(sample())
  expect game.play(sample(), :buy(0, :green, 9)) fails :not_in_shop
  expect game.play(sample(), :buy(0, :brown, 9)) fails :objects(:hates_color)
  expect game.play(sample(), :buy(0, :blue, 12)) fails :objects(:too_big)
  expect game.play(sample(), :patch(1)) fails :needs_no_patch
  expect game.play(sample(), :patch(7)) fails :no_such_coat
  expect game.play(sample(), :bring_down(7, 0)) fails :no_such_coat
  expect game.play(sample(), :bring_down(1, 2)) fails :not_in_attic
  expect game.play(sample(), :bring_down(6, 0)) fails :objects(:has_holes)
  expect game == Game(sample())
}

// The rest of this file is a plain model of the rules, in which each coat carries its wearer, and
// which shares no code with the game.
data Tagged { coat: Coat, wearer: Int? }

fn model_accepts(family: Family, turn: Int, all: [Tagged], rank: Int, coat: Coat) -> Bool {
  cousin = family.cousins[rank]
  size = cousin.sizes[turn]
  own = (all.first_where(it => it.wearer == rank) else panic("a cousin has no coat")).coat
  is_attached = own.color == cousin.loves and own.size >= size and own.winters > 0
  coat.size - size is 0..=2
    and coat.winters > 0
    and not cousin.hates.has(coat.color)
    and not is_attached
}

fn model_give(
  family: Family,
  turn: Int,
  edit all: List<Tagged>,
  id: Int,
  rank: Int,
  take waiting: List<Int>,
) {
  replaced = all.find_where(it => it.wearer == rank) else panic("a cousin has no coat")
  all[id].wearer = rank
  all[replaced].wearer = none
  all[replaced].coat.size -= 1

  waiting.retain(other => other != rank)
  takers = waiting.filter(other => model_accepts(family, turn, all, other, all[replaced].coat))
  heir = takers.sorted_by(other => (-family.cousins[other].sizes[turn], other)).first() else return
  model_give(family, turn, edit all, replaced, heir, waiting)
}

// Returns false if the move isn't allowed.
fn model_move(family: Family, turn: Int, edit all: List<Tagged>, move: Move) -> Bool {
  match move {
    :buy(rank, color, size) => {
      bought = Coat { color, size, winters: 6 }
      if not family.shop.has(color) or not model_accepts(family, turn, all, rank, bought) {
        return false
      }

      all.push(Tagged { coat: bought, wearer: none })
      model_give(family, turn, edit all, all.size - 1, rank, [0, 1, 2, 3, 4])
    }
    :patch(id) => {
      if id >= all.size or all[id].coat.winters == 6 { return false }
      all[id].coat.winters = 6
      all[id].coat.patches += 1
    }
    :bring_down(id, rank) => {
      if id >= all.size or all[id].wearer is not none { return false }
      if not model_accepts(family, turn, all, rank, all[id].coat) { return false }
      model_give(family, turn, edit all, id, rank, [0, 1, 2, 3, 4])
    }
  }

  true
}

fn tagged(wardrobe: Wardrobe) -> List<Tagged> {
  List.filled_by(wardrobe.coats.size, id => {
    Tagged { coat: wardrobe.coats[id], wearer: wardrobe.worn.find(id).map(rank => Int(rank)) }
  })
}

// The cousins are close in size, in no order, so that ties and long chains are common.
fn random_family(edit rng: random.Rng) -> Family {
  var family = sample()
  for rank, _ in sample().cousins {
    size = 4 + rng.below(4)
    color = if rank == 0 { Color.red } else { Color.all[1 + rng.below(5)] }
    family.cousins[rank] = Cousin {
      name: "Cousin {rank}",
      sizes: [size, size + rng.below(2), size + 1, size + 1 + rng.below(2)],
      loves: Color.all[rng.below(6)],
      hates: [Color.all[rng.below(6)]],
      coat: coat(color, size + rng.below(3), 1 + rng.below(6)),
    }
  }

  family
}

fn random_move(edit rng: random.Rng) -> Move {
  match rng.below(6) {
    0 => :patch(rng.below(9))
    1 | 2 => :bring_down(rng.below(9), rng.below(5))
    else => :buy(rng.below(5), Color.all[rng.below(6)], 4 + rng.below(7))
  }
}

test "the game agrees with the model, move by move" (seed: u32) {
  var rng = random.new(seed)
  family = random_family(edit rng)
  var game = Game(family)
  for _ in 0..80 {
    move = random_move(edit rng)
    var expected = tagged(game.wardrobe), next = game
    is_allowed = model_move(family, game.turn, edit expected, move)
    year = next.play(family, move) catch _ {
      expect not is_allowed
      continue
    }

    expect is_allowed and tagged(year.dressed) == expected
    if next.ending is not none { continue }

    for edit item in expected {
      if item.wearer is not none { item.coat.winters -= 1 }
    }

    expect tagged(next.wardrobe) == expected
    game = next
  }
}
