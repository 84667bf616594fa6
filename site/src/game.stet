// A year's move, the winter that follows it, and how a story ends.
import json { Json }
import ./coats { Child, Coat, Color, Objection, full_winters }
import ./family { Family }
import ./wardrobe {
  Children, CoatId, Rank, Wardrobe, cousin_count, heir_ignores_attic, is_handed_down, is_patched,
  is_wintered, youngest,
}

pub type Move =
  | buy(cousin: Rank, color: Color, size: Int)
  | patch(coat: CoatId)
  | bring_down(coat: CoatId, cousin: Rank)

pub Move is Json

pub type Refusal =
  | story_is_over
  | not_in_shop
  | no_such_coat
  | not_in_attic
  | needs_no_patch
  | objects(Objection)

pub type Ending = won | someone_cold | out_of_years

// `turn` counts the years from 0. It stays at the last one that was played once there's an ending,
// and the wardrobe stays as it was in that winter.
pub type Game {
  pub readonly turn: Int = 0,
  pub readonly wardrobe: Wardrobe,
  pub readonly purchases: Size = 0,
  pub readonly ending: Ending? = none,
}

pub fn Game.new(family: Family) -> Game {
  claim result.turn == 0 and result.purchases == 0 and result.ending is none
  claim result.wardrobe == family.wardrobe()

  Game { wardrobe: family.wardrobe() }
}

// What a move did. `dressed` is the wardrobe after the move, and before the winter wore it.
pub data Year { chain: List<Rank>, dressed: Wardrobe, cold: List<Rank> }

pub fn Game.play(edit self, family: Family, move: Move) -> Year {
  claim succeeds == (old self).allows(family, move)
  claim if fails { identical(self, old self) }

  // The chain starts with the cousin who was chosen and is the rightful one, and the move changes
  // the coats in just the way that the chain says.
  claim if succeeds {
    starts_rightful_chain(family.children_in(old @turn), old @wardrobe, move, result.chain)
  }

  claim if succeeds {
    is_dressed_by(move, result.chain, old @wardrobe, result.dressed)
  }

  // A move is one year, and only buying counts as a purchase or adds a coat.
  spec bought = if move is :buy(_, _, _) { 1 } else { 0 }
  claim if succeeds {
    @turn == old @turn + if @ending is none { 1 } else { 0 }
  }

  claim if succeeds { @purchases == old @purchases + bought }
  claim if succeeds { @wardrobe.coats.size == old @wardrobe.coats.size + bought }

  // The story stops exactly when someone is cold, and is won exactly when nobody is and the
  // youngest is in red. That rank is written out, so that a slip in `youngest` can't change the
  // rule.
  claim if succeeds {
    all_warm = every rank: Rank { keeps_warm(family, old @turn, result.dressed, rank) }
    (@ending == :someone_cold) == not all_warm
      and (@ending == :won) == (all_warm and result.dressed.coat_of(4).color == :red)
  }

  // A story that's neither lost nor won runs out exactly in the last year of the growth charts, and
  // never goes on past it.
  claim if succeeds and @ending != :someone_cold and @ending != :won {
    (@ending == :out_of_years) == (old @turn == family.years() - 1)
  }

  claim if succeeds { 0 <= old @turn and @turn < family.years() }

  // The next year starts with everyone in the coats that the move left them, one winter older.
  claim if succeeds and @ending is none { is_wintered(result.dressed, @wardrobe) }
  claim if succeeds and @ending is not none { @wardrobe == result.dressed }

  // Those who are named as cold are the ones who are.
  claim if succeeds {
    every rank: Rank {
      result.cold.has(rank) == not keeps_warm(family, old @turn, result.dressed, rank)
    }
  }

  // Whatever chain a move sets off, it leaves nobody cold who would have been warm without it, and
  // puts nobody in a color that they hate.
  claim if succeeds {
    every rank: Rank {
      if keeps_warm(family, old @turn, old @wardrobe, rank) {
        keeps_warm(family, old @turn, result.dressed, rank)
      }
    }
  }

  claim if succeeds {
    every rank: Rank {
      result.dressed.worn[rank] == (old @wardrobe).worn[rank]
        or not family.cousins[rank].hates.has(result.dressed.coat_of(rank).color)
    }
  }

  // Nobody is put in a coat that they'd refuse, whether it's the gift or a hand-me-down.
  claim if succeeds {
    every rank: Rank {
      offered = result.dressed.coat_of(rank)
      result.dressed.worn[rank] == (old @wardrobe).worn[rank]
        or (old @wardrobe).objection(family.children_in(old @turn), rank, offered) is none
    }
  }

  if @ending is not none { fail Refusal.story_is_over }
  children = family.children_in(@turn)
  if refusal(family, children, @wardrobe, move) is some(reason) { fail reason }

  chain = make_move(edit @wardrobe, children, move)
  if move is :buy(_, _, _) { @purchases += 1 }
  year = Year { chain, dressed: @wardrobe, cold: cold_cousins(children, @wardrobe) }

  @ending = ending_after(family, @turn, year)
  if @ending is none {
    @wardrobe.pass_winter()
    @turn += 1
  }

  year
}

// Plays a move on a copy. Returns none if it's refused.
pub fn Game.outcome_of(self, family: Family, move: Move) -> (Year, Game)? {
  var next = self
  year = next.play(family, move) catch _ { return none }
  (year, next)
}

// The moves that the rules allow. The numbers here and below are written out, so that a slip in one
// of the code's constants can't change the rule too.
pub spec fn Game.allows(self, family: Family, move: Move) -> Bool {
  @ending is none and is_legal(family, family.children_in(@turn), @wardrobe, move)
}

spec fn is_legal(family: Family, children: Children, wardrobe: Wardrobe, move: Move) -> Bool {
  match move {
    :buy(cousin, color, size) => color != :red
      and family.shop.has(color)
      and wardrobe.objection(children, cousin, Coat { color, size, winters: 6 }) is none
    :patch(id) => id < wardrobe.coats.size and wardrobe.coats[id].winters < 6
    :bring_down(id, cousin) => id < wardrobe.coats.size
      and not wardrobe.worn.has(id)
      and wardrobe.objection(children, cousin, wardrobe.coats[id]) is none
  }
}

spec fn starts_rightful_chain(
  children: Children,
  wardrobe: Wardrobe,
  move: Move,
  chain: [Rank],
) -> Bool {
  match move {
    :buy(cousin, _, _) | :bring_down(_, cousin) =>
      wardrobe.is_rightful_chain(children, cousin, chain)
    :patch(_) => chain.is_empty()
  }
}

// All that a move does to the coats, given its chain.
pub spec fn is_dressed_by(move: Move, chain: [Rank], before: Wardrobe, after: Wardrobe) -> Bool {
  count = before.coats.size
  match move {
    :buy(cousin, color, size) => after.coats.size == count + 1
      and after.coats[count] == Coat { color, size, winters: 6, patches: 0 }
      and is_handed_down(count, cousin, chain, before, after)
    :patch(id) => chain.is_empty() and is_patched(id, before, after)
    :bring_down(id, cousin) =>
      after.coats.size == count and is_handed_down(id, cousin, chain, before, after)
  }
}

spec fn keeps_warm(family: Family, turn: Int, wardrobe: Wardrobe, rank: Rank) -> Bool {
  coat = wardrobe.coat_of(rank)
  coat.size >= family.cousins[rank].sizes[turn] and coat.winters > 0
}

pub fn new_coat(color: Color, size: Int) -> Coat { Coat { color, size, winters: full_winters } }

fn refusal(family: Family, children: Children, wardrobe: Wardrobe, move: Move) -> Refusal? {
  claim (result is none) == is_legal(family, children, wardrobe, move)

  match move {
    :buy(cousin, color, size) => {
      if color == :red or not family.shop.has(color) { return :not_in_shop }
      :objects(try wardrobe.objection(children, cousin, new_coat(color, size)))
    }
    :patch(id) => {
      coat = wardrobe.coats.get(id) else return :no_such_coat
      if coat.winters == full_winters { :needs_no_patch } else { none }
    }
    :bring_down(id, cousin) => {
      coat = wardrobe.coats.get(id) else return :no_such_coat
      if wardrobe.worn.has(id) { return :not_in_attic }
      :objects(try wardrobe.objection(children, cousin, coat))
    }
  }
}

fn make_move(edit wardrobe: Wardrobe, children: Children, move: Move) -> List<Rank> {
  claim starts_rightful_chain(children, old wardrobe, move, result)
  claim is_dressed_by(move, result, old wardrobe, wardrobe)
  claim wardrobe.coats.size == old wardrobe.coats.size + if move is :buy(_, _, _) { 1 } else { 0 }
  claim every rank: Rank {
    if is_accepted(children, old wardrobe, move) {
      is_no_worse_off(children[rank], old wardrobe, wardrobe, rank)
    }
  }

  claim every rank: Rank {
    if is_accepted(children, old wardrobe, move)
        and wardrobe.worn[rank] != (old wardrobe).worn[rank] {
      (old wardrobe).objection(children, rank, wardrobe.coat_of(rank)) is none
    }
  }

  match move {
    :buy(cousin, color, size) => {
      gift = wardrobe.add(new_coat(color, size))
      spec stocked = wardrobe
      chain = wardrobe.give(children, gift, cousin)

      // The chain that's rightful with the new coat in the attic is the one that was without it.
      prove every rank: Rank { stocked.coat_of(rank) == (old wardrobe).coat_of(rank) }
      prove every link in 0..chain.size {
        loose = (old wardrobe).coat_of(chain[link]).washed()
        (old wardrobe).is_rightful(children, chain[..link + 1], loose, chain.get(link + 1))
      } by {
        heir_ignores_attic(
          stocked,
          old wardrobe,
          children,
          chain[..link + 1],
          stocked.coat_of(chain[link]).washed(),
          chain.get(link + 1),
        )
      }

      chain
    }
    :patch(id) => {
      wardrobe.patch(id)
      []
    }
    :bring_down(id, cousin) => wardrobe.give(children, id, cousin)
  }
}

spec fn is_accepted(children: Children, wardrobe: Wardrobe, move: Move) -> Bool {
  match move {
    :buy(cousin, color, size) => wardrobe.objection(children, cousin, new_coat(color, size)) is none
    :patch(_) => true
    :bring_down(id, cousin) =>
      id < wardrobe.coats.size and wardrobe.objection(children, cousin, wardrobe.coats[id]) is none
  }
}

spec fn is_no_worse_off(child: Child, before: Wardrobe, after: Wardrobe, rank: Rank) -> Bool {
  coat = after.coat_of(rank)
  (child.is_warm_in(coat) or not child.is_warm_in(before.coat_of(rank)))
    and (after.worn[rank] == before.worn[rank] or not child.hates.has(coat.color))
}

pub fn cold_cousins(children: Children, wardrobe: Wardrobe) -> List<Rank> {
  claim every rank: Rank {
    result.has(rank) == not children[rank].is_warm_in(wardrobe.coat_of(rank))
  }

  var cold = List<Rank>()
  for rank in 0..cousin_count {
    if not children[rank].is_warm_in(wardrobe.coat_of(rank)) { cold.push(rank) }
  }

  cold
}

fn ending_after(family: Family, turn: Int, year: Year) -> Ending? {
  if not year.cold.is_empty() { return :someone_cold }
  if year.dressed.coat_of(youngest).color == :red { return :won }
  if turn + 1 >= family.years() { return :out_of_years }
  none
}
