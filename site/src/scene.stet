// One moment of the portrait: whose year it is, and where each coat is.
import ./coats { Coat }
import ./wardrobe { CoatId, Rank, Wardrobe }

// A coat is only in the wash, or above the cousin it was bought for, while a move is acted out.
pub type Spot = on(Rank) | attic(hook: Int, hooks: Int) | wash | above(Rank)

pub data Placed { key id: CoatId, coat: Coat, spot: Spot }

pub type Scene { pub readonly turn: Int, pub readonly coats: List<Placed> }
  // Each coat is drawn once, in a place of its own, and each cousin has one on. That holds in the
  // middle of a chain too.
  claim is_orderly(@coats)

pub spec fn is_orderly(coats: [Placed]) -> Bool {
  (every id, placed in coats { placed.id == id })
    and (every rank: Rank {
      any placed in coats { placed.spot == :on(rank) }
    })
    and every a, first in coats {
      every b, second in coats { a == b or are_apart(first.spot, second.spot) }
    }
}

spec fn are_apart(a: Spot, b: Spot) -> Bool {
  if a is :attic(first, _) and b is :attic(second, _) { first != second } else { a != b }
}

pub fn Scene.new(turn: Int, take coats: List<Placed>) -> Scene {
  proved require is_orderly(coats)

  Scene { turn, coats }
}

// Every coat is as the wardrobe has it: on its wearer, or else on one of the attic's hooks.
pub spec fn Scene.shows(self, wardrobe: Wardrobe) -> Bool {
  @coats.size == wardrobe.coats.size
    and (every id, placed in @coats { placed.coat == wardrobe.coats[id] })
    and (every rank: Rank { @coats[wardrobe.worn[rank]].spot == :on(rank) })
    and every id, placed in @coats { wardrobe.worn.has(id) or is_on_a_hook(placed) }
}

pub spec fn is_on_a_hook(placed: Placed) -> Bool {
  placed.spot is :attic(hook, hooks) and 0 <= hook < hooks
}

pub fn Scene.of(turn: Int, wardrobe: Wardrobe) -> Scene {
  claim result.turn == turn and result.shows(wardrobe)

  attic = wardrobe.attic()
  coats = List.filled_by(wardrobe.coats.size, id => {
    spot: Spot = match wardrobe.wearer_of(id) {
      some(rank) => :on(rank)
      none => :attic(attic.count(other => other < id), attic.size)
    }

    Placed { id, coat: wardrobe.coats[id], spot }
  })

  prove every rank: Rank { coats[wardrobe.worn[rank]].spot == :on(rank) }
  Scene { turn, coats }
}

pub fn Scene.coat_of(self, rank: Rank) -> Coat {
  claim never panics
  claim every placed in @coats {
    if placed.spot == :on(rank) { result == placed.coat }
  }

  (@coats.first_where(it => it.spot == :on(rank)) else panic("a cousin has no coat")).coat
}
