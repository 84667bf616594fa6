import ./game { Game }
import ./solver { cheapest_win, purchases_in }

test "every chapter can be won at par, and not below it" {
  chapter = chapters[each(0..8)]
  var game = Game(chapter.family)
  plan = cheapest_win(chapter.family, game) else panic("{chapter.title} can't be won")
  expect purchases_in(plan) == chapter.par

  for move in plan { _ = game.play(chapter.family, move) }
  expect game.ending == :won and game.purchases == chapter.par
}

test "every growth chart covers the whole story, and never goes down" {
  for chapter in chapters {
    for member in chapter.family.cousins {
      expect member.sizes.size == chapter.family.years()
      expect member.sizes == member.sizes.sorted() and member.sizes.first() != member.sizes.last()
    }
  }
}

test "every family has one red coat, and nobody starts in a color that they hate" {
  for chapter in chapters {
    expect chapter.family.wardrobe().coats.count(it => it.color == :red) == 1
    for member in chapter.family.cousins {
      expect not member.hates.has(member.coat.color) and not member.hates.has(member.loves)
    }
  }
}

test "there are eight chapters, and each begins after the one before has ended" {
  expect chapters.size == 8
  for i in 1..chapters.size {
    before = chapters[i - 1].family
    expect chapters[i].family.first_year >= before.first_year + before.years()
  }
}

test "stars are lost one at a time, but a win always has one" {
  expect [2, 3, 4, 5].map(purchases => chapters[2].challenge().stars_for(purchases)) == [3, 2, 1, 1]
}

// A coat is only washed after it has been worn, and nobody puts on one that's too small.
test "no coat can shrink to nothing" {
  for chapter in chapters {
    for member in chapter.family.cousins { expect member.coat.size > 1 and member.sizes[0] > 1 }
  }
}
