import ./coats { Color }

fn easygoing(sizes: [Int; cousin_count]) -> Children {
  [child(sizes[0]), child(sizes[1]), child(sizes[2]), child(sizes[3]), child(sizes[4])]
}

fn child(size: Int) -> Child { Child { size, loves: :red, hates: [] } }

fn coat(size: Int, color: Color = :blue) -> Coat { Coat { color, size, winters: 3 } }

fn dressed_in(sizes: [Int; cousin_count]) -> Wardrobe {
  Wardrobe([coat(sizes[0]), coat(sizes[1]), coat(sizes[2]), coat(sizes[3]), coat(sizes[4])], [])
}

test "one new coat can reach all five cousins, and each old one shrinks a size" {
  var wardrobe = dressed_in([10, 9, 8, 7, 6])
  gift = wardrobe.add(coat(12))
  expect wardrobe.give(easygoing([10, 9, 8, 7, 6]), gift, 0) == [0, 1, 2, 3, 4]
  expect wardrobe.worn == [5, 0, 1, 2, 3]
  expect wardrobe.coats.map(it => it.size) == [9, 8, 7, 6, 5, 12]
  expect wardrobe.attic() == [4]
}

test "the closest fit beats an older cousin" {
  expect dressed_in([10, 7, 1, 1, 1]).chain_from(easygoing([12, 7, 9, 3, 2]), 0) == [0, 2]
}

test "the older of two cousins of the same size wins" {
  expect dressed_in([10, 1, 1, 1, 1]).chain_from(easygoing([12, 7, 8, 8, 2]), 0) == [0, 2]
}

test "a coat skips a cousin who hates its color, or who keeps a favorite" {
  wardrobe = Wardrobe([coat(10), coat(9), coat(8, color: :red), coat(1), coat(1)], [])
  var children = easygoing([12, 9, 8, 7, 2])
  children[1].hates = [:blue]
  expect wardrobe.chain_from(children, 0) == [0, 3]
}

test "a coat can go up to an older cousin, but not back to one who has changed" {
  // The second coat comes out of the wash at size 6, which would fit the first cousin exactly.
  expect dressed_in([1, 1, 7, 8, 1]).chain_from(easygoing([12, 11, 7, 6, 5]), 3) == [3, 2, 4]
}

test "only the coats that are worn wear out" {
  var wardrobe = dressed_in([5, 5, 5, 5, 5])
  _ = wardrobe.add(coat(9))
  wardrobe.pass_winter()
  expect wardrobe.coats.map(it => it.winters) == [2, 2, 2, 2, 2, 3]
}
