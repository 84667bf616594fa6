const child = Child { size: 6, loves: :green, hates: [:brown, :purple] }

fn blue(size: Int, winters: Winters = 2) -> Coat { Coat { color: :blue, size, winters } }

test "a child takes a coat of their own size, or up to two sizes more" {
  expect child.objection(blue(5), blue(6)) == :too_small
  for size in 6..=8 { expect child.objection(blue(size), blue(6)) is none }
  expect child.objection(blue(9), blue(6)) == :too_big
}

test "even a cold child refuses holes, and a color that they hate" {
  outgrown = blue(5)
  expect child.objection(blue(6, winters: 0), outgrown) == :has_holes
  expect child.objection(Coat { ..blue(6), color: :purple }, outgrown) == :hates_color
}

test "a child keeps a coat in their favorite color only while it's warm" {
  favorite = Coat { color: :green, size: 6, winters: 1 }
  expect child.objection(blue(6), favorite) == :keeps_favorite
  expect child.objection(blue(6), favorite.after_winter()) is none
  expect child.objection(blue(6), favorite.washed()) is none
}

test "a patch is good for six winters" {
  var coat = blue(6, winters: 0).patched()
  for _ in 0..6 {
    expect child.is_warm_in(coat)
    coat = coat.after_winter()
  }

  expect not child.is_warm_in(coat) and coat.patches == 1
}
