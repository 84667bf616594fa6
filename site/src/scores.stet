// How purchases turn into stars.

pub type StarCount = Int where 0 <= it <= 3

// All that scoring needs of a chapter or a house: the key that its story is saved under, and the
// fewest purchases that can win it.
pub data Challenge { key: Int, par: Size }

// The rule, which the claims go by and the code never calls.
pub spec fn stars_due(par: Int, purchases: Int) -> Int {
  if purchases <= par { 3 } else if purchases == par + 1 { 2 } else { 1 }
}

pub fn Challenge.stars_for(self, purchases: Size) -> StarCount {
  claim result == stars_due(@par, purchases)

  (3 - (purchases - @par)).clamp(1, 3)
}

// The fewest purchases with which a win earns that many stars.
pub fn Challenge.purchases_for(self, stars: StarCount) -> Size {
  require stars > 0

  @par + 3 - stars
}
