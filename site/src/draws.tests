test "any draw at any address is a family that has sound sizes, opinions and coats" (
  address: Address,
  draw: u16,
) {
  expect_sound(draw_family(address, Household.at(address), draw))
}

pub fn expect_sound(family: Family) {
  for rank, cousin in family.cousins {
    expect cousin.sizes.size == family.years() and cousin.sizes.all(size => 2 <= size <= 15)
    for year in 1..cousin.sizes.size {
      expect 0 <= cousin.sizes[year] - cousin.sizes[year - 1] <= 2
    }

    expect family.cousins[..rank].all(older => older.sizes[0] >= cousin.sizes[0])
    expect not cousin.hates.has(cousin.coat.color) and not cousin.hates.has(cousin.loves)

    // So no coat can shrink to nothing.
    expect cousin.coat.size > 1
  }

  expect family.wardrobe().coats.count(it => it.color == :red) == 1
  expect family.cousins[4].loves == :red
  expect not family.shop.has(:red) and 2 <= family.shop.size == Set.of(family.shop).size
}
