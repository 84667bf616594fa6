// One moment of the portrait: whose year it is, and where each coat is.
import ./coats { Coat }
import ./wardrobe { CoatId, Rank, Wardrobe }

// A coat is only in the wash, or above the cousin it was bought for, while a move is acted out.
pub type Spot = on(Rank) | attic(hook: Int, hooks: Int) | wash | above(Rank)

pub data Placed { key id: CoatId, coat: Coat, spot: Spot }

pub data Scene { turn: Int, coats: List<Placed> }

pub fn Scene.of(turn: Int, wardrobe: Wardrobe) -> Scene {
  attic = wardrobe.attic()
  coats = List.filled_by(wardrobe.coats.size, id => {
    spot: Spot = match wardrobe.wearer_of(id) {
      some(rank) => :on(rank)
      none => :attic(attic.count(other => other < id), attic.size)
    }

    Placed { id, coat: wardrobe.coats[id], spot }
  })

  Scene { turn, coats }
}

pub fn Scene.coat_of(self, rank: Rank) -> Coat {
  (@coats.first_where(it => it.spot == :on(rank)) else panic("a cousin has no coat")).coat
}
