// Who wears which coat, and the chain of hand-me-downs that a gift sets off.
import ./coats { Child, Coat, Objection }

pub const cousin_count = 5

// A cousin's place in the family. The eldest is 0, so a lower rank is an older cousin.
pub type Rank = Int where 0 <= it < cousin_count

pub const youngest: Rank = cousin_count - 1

// A coat's position in `Wardrobe.coats`, which it keeps for the whole game.
pub type CoatId = Size

pub type Children = [Child; cousin_count]

// All of the family's coats. Those that nobody wears are in the attic.
pub type Wardrobe { pub readonly coats: List<Coat>, pub readonly worn: [CoatId; cousin_count] }
  // Every cousin has a coat on, and no two of them have the same one.
  claim every rank: Rank { @worn[rank] < @coats.size }
  claim every a: Rank {
    every b: Rank { a == b or @worn[a] != @worn[b] }
  }

pub fn Wardrobe.new(worn: [Coat; cousin_count], attic: [Coat]) -> Wardrobe {
  claim result.coats == worn[..] + attic
  claim every rank: Rank { result.worn[rank] == rank }

  var coats = List<Coat>()
  coats.extend(worn)
  coats.extend(attic)
  Wardrobe { coats, worn: [0, 1, 2, 3, 4] }
}

pub fn Wardrobe.coat_of(self, rank: Rank) -> Coat { @coats[@worn[rank]] }

pub fn Wardrobe.wearer_of(self, id: CoatId) -> Rank? { @worn.find(id) }

pub fn Wardrobe.attic(self) -> List<CoatId> {
  // Every coat is on exactly one child, or else it's in the attic exactly once.
  claim every id in 0..@coats.size {
    @worn.count(it => it == id) + result.count(it => it == id) == 1
  }

  claim every id in result { id < @coats.size }
  claim every id in 0..@coats.size { result.has(id) == not @worn.has(id) }

  var ids = List<CoatId>()
  for id in 0..@coats.size {
    if not @worn.has(id) { ids.push(id) }
  }

  ids
}

pub fn Wardrobe.objection(self, children: Children, rank: Rank, offered: Coat) -> Objection? {
  claim result == children[rank].objection(offered, @coats[@worn[rank]])

  children[rank].objection(offered, @coat_of(rank))
}

// Whether a cousin is in the running for a loose coat, once those in `changed` have had theirs.
spec fn Wardrobe.would_take(
  self,
  children: Children,
  changed: [Rank],
  rank: Rank,
  loose: Coat,
) -> Bool {
  not changed.has(rank) and @objection(children, rank, loose) is none
}

// The rule for a loose coat. It goes to the closest fit among the cousins who would take it, the
// older of two wins a tie, and it's only left over if nobody would take it.
pub spec fn Wardrobe.is_rightful(
  self,
  children: Children,
  changed: [Rank],
  loose: Coat,
  heir: Rank?,
) -> Bool {
  some(winner) = heir
    else return every rank: Rank { not @would_take(children, changed, rank, loose) }

  @would_take(children, changed, winner, loose) and every rival: Rank {
    if @would_take(children, changed, rival, loose) {
      winner_gap = (loose.size - children[winner].size).abs()
      rival_gap = (loose.size - children[rival].size).abs()
      winner_gap < rival_gap or (winner_gap == rival_gap and winner <= rival)
    }
  }
}

fn Wardrobe.heir_to(self, children: Children, changed: [Rank], loose: Coat) -> Rank? {
  claim @is_rightful(children, changed, loose, result)

  var best: Rank? = none
  for rank in 0..cousin_count {
    if changed.has(rank) or @objection(children, rank, loose) is not none { continue }
    if best is some(older) and children[older].room_in(loose) <= children[rank].room_in(loose) {
      continue
    }

    best = rank
  }

  best
}

// The cousins who change coats, in order, when `first` is given one. Each of the others gets the
// old coat of the one before, and the last one's old coat goes to the attic.
pub fn Wardrobe.chain_from(self, children: Children, first: Rank) -> List<Rank> {
  claim @is_rightful_chain(children, first, result)

  var chain: List<Rank> = [first]
  while @heir_to(children, chain, @coat_of(chain[chain.size - 1]).washed()) is some(heir) {
    chain.push(heir)
  }

  chain
}

// Nobody is in the chain twice, and each replaced coat goes where the rule for a loose coat sends
// it.
pub spec fn Wardrobe.is_rightful_chain(
  self,
  children: Children,
  first: Rank,
  chain: [Rank],
) -> Bool {
  chain.first() == first and has_no_repeats(chain) and every link in 0..chain.size {
    loose = @coat_of(chain[link]).washed()
    @is_rightful(children, chain[..link + 1], loose, chain.get(link + 1))
  }
}

// Only the coats that are worn decide who gets a loose one, so buying a coat doesn't change a
// chain.
pub proof fn heir_ignores_attic(
  a: Wardrobe,
  b: Wardrobe,
  children: Children,
  changed: [Rank],
  loose: Coat,
  heir: Rank?,
) {
  require every rank: Rank { a.coat_of(rank) == b.coat_of(rank) }
  claim a.is_rightful(children, changed, loose, heir)
    == b.is_rightful(children, changed, loose, heir)
}

spec fn has_no_repeats(chain: [Rank]) -> Bool {
  every later in 0..chain.size {
    every earlier in 0..later { chain[earlier] != chain[later] }
  }
}

// Puts a coat from the attic on a cousin, and passes the others down. Returns the chain.
pub fn Wardrobe.give(edit self, children: Children, gift: CoatId, first: Rank) -> List<Rank> {
  require gift < @coats.size and not @worn.has(gift)
  claim result == (old self).chain_from(children, first)
  claim is_handed_down(gift, first, result, old self, self)

  // No coat appears. `is_handed_down` leaves that open, since it also describes a purchase.
  claim @coats.size == old @coats.size

  // Nobody is handed down a coat that they'd refuse.
  claim every rank: Rank {
    is_kept = @worn[rank] == (old @worn)[rank] and @coat_of(rank) == (old self).coat_of(rank)
    rank == first or is_kept or (old self).objection(children, rank, @coat_of(rank)) is none
  }

  chain = @chain_from(children, first)
  var loose = gift
  for link, rank in chain {
    invariant loose == if link == 0 { gift } else { (old @worn)[chain[link - 1]] }
    invariant not @worn.has(loose)

    // Those who have changed wear the coat of the cousin before them, and the rest wear their own.
    invariant every done in 1..link { @worn[chain[done]] == (old @worn)[chain[done - 1]] }
    invariant link == 0 or @worn[first] == gift
    invariant every other: Rank {
      chain[..link].has(other) or @worn[other] == (old @worn)[other]
    }

    invariant every id, coat in old @coats {
      is_replaced = chain[..link].any(other => (old @worn)[other] == id)
      has_shrunk(coat, @coats[id], if is_replaced { 1 } else { 0 })
    }

    loose = replace(edit @worn[rank], loose)
    @coats[loose] = @coats[loose].washed()
  }

  chain
}

// `first` has the gift, and each later cousin in the chain has the coat of the one before. The last
// one's is in the attic. Each replaced coat has lost a size, and no other has moved or changed.
pub spec fn is_handed_down(
  gift: CoatId,
  first: Rank,
  chain: [Rank],
  before: Wardrobe,
  after: Wardrobe,
) -> Bool {
  chain.first() == first
    and has_no_repeats(chain)
    and not before.worn.has(gift)
    and after.worn[first] == gift
    and (every link in 1..chain.size { after.worn[chain[link]] == before.worn[chain[link - 1]] })
    and (every rank: Rank { chain.has(rank) or after.worn[rank] == before.worn[rank] })
    and not after.worn.has(before.worn[chain[chain.size - 1]])
    and after.coats.size >= before.coats.size
    and every id, coat in before.coats {
      is_replaced = chain.any(rank => before.worn[rank] == id)
      has_shrunk(coat, after.coats[id], if is_replaced { 1 } else { 0 })
    }
}

spec fn has_shrunk(before: Coat, after: Coat, sizes: Int) -> Bool {
  after.size == before.size - sizes and after == Coat { ..before, size: after.size }
}

// Adds a coat that nobody wears yet.
pub fn Wardrobe.add(edit self, coat: Coat) -> CoatId {
  @coats.push(coat)
  @coats.size - 1
}

pub fn Wardrobe.patch(edit self, id: CoatId) { @coats[id] = @coats[id].patched() }

// One coat has another patch and six winters in it, and nothing else is different.
pub spec fn is_patched(patched: CoatId, before: Wardrobe, after: Wardrobe) -> Bool {
  patched < before.coats.size
    and after.worn == before.worn
    and after.coats.size == before.coats.size
    and every id, coat in before.coats {
      now = after.coats[id]
      if id == patched {
        now.patches == coat.patches + 1 and now == Coat { ..coat, winters: 6, patches: now.patches }
      } else {
        now == coat
      }
    }
}

// A winter wears out the coats that are worn, and spares those in the attic.
pub fn Wardrobe.pass_winter(edit self) {
  claim is_wintered(old self, self)

  for rank in 0..cousin_count { @coats[@worn[rank]] = @coat_of(rank).after_winter() }
}

// Nobody has changed coats. Each worn coat has one winter less in it, and nothing else is
// different.
pub spec fn is_wintered(before: Wardrobe, after: Wardrobe) -> Bool {
  after.worn == before.worn
    and after.coats.size == before.coats.size
    and every id, coat in before.coats {
      wear = if before.worn.has(id) and coat.winters > 0 { 1 } else { 0 }
      after.coats[id] == Coat { ..coat, winters: coat.winters - wear }
    }
}
