// A family, as it stands before the first move.
import ./coats { Child, Coat, Color }
import ./wardrobe { Children, Rank, Wardrobe, cousin_count }

// `sizes` is the growth chart, with a coat size for each year of the story.
pub data Cousin { name: Text, sizes: List<Size>, loves: Color, hates: List<Color>, coat: Coat }

pub data Family {
  first_year: Int,
  // The eldest comes first.
  cousins: [Cousin; cousin_count],
  attic: List<Coat>,
  // The colors that the shop stocks.
  shop: List<Color>,
}

// How many moves the story can last.
pub fn Family.years(self) -> Int { @cousins[0].sizes.size }

// The calendar year of a turn, which counts from 0.
pub fn Family.year_of(self, turn: Int) -> Int { @first_year + turn }

pub fn Family.name_of(self, rank: Rank) -> Text { @cousins[rank].name }

// `turn` counts the years from 0.
pub fn Family.children_in(self, turn: Int) -> Children {
  claim every rank: Rank {
    cousin = @cousins[rank]
    result[rank].size == cousin.sizes[turn]
      and result[rank].loves == cousin.loves
      and result[rank].hates == cousin.hates
  }

  [a, b, c, d, e] = @cousins
  [a.in_turn(turn), b.in_turn(turn), c.in_turn(turn), d.in_turn(turn), e.in_turn(turn)]
}

fn Cousin.in_turn(self, turn: Int) -> Child {
  Child { size: @sizes[turn], loves: @loves, hates: @hates }
}

pub fn Family.wardrobe(self) -> Wardrobe {
  // Each cousin starts in their own coat, and the attic holds just the family's others.
  claim every rank: Rank {
    result.worn[rank] == rank and result.coats[rank] == @cousins[rank].coat
  }

  claim result.coats[cousin_count..] == @attic

  [a, b, c, d, e] = @cousins
  Wardrobe([a.coat, b.coat, c.coat, d.coat, e.coat], @attic)
}

// How many of the story's winters, from this one on, a cousin would be warm in an unpatched coat.
pub fn Cousin.warm_winters(self, turn: Int, coat: Coat) -> Int {
  claim 0 <= result <= coat.winters and turn + result <= @sizes.size
  claim every later in turn..turn + result { @sizes[later] <= coat.size }
  claim result == coat.winters or turn + result == @sizes.size or @sizes[turn + result] > coat.size

  outgrown_in = @sizes[turn..].find_where(size => size > coat.size) else (@sizes.size - turn)
  min(outgrown_in, coat.winters)
}
