test "a coat lasts until it's outgrown, it wears through or the story ends" {
  coat = Coat { color: :blue, size: 6, winters: 6 }
  cousin = Cousin { name: "Ann", sizes: [4, 5, 6, 7], loves: :red, hates: [], coat }
  expect [0, 1, 2, 3].map(turn => cousin.warm_winters(turn, coat)) == [3, 2, 1, 0]
  expect cousin.warm_winters(0, Coat { ..coat, winters: 2 }) == 2
  expect cousin.warm_winters(1, Coat { ..coat, size: 9 }) == 3
}
