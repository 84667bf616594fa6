// Puts a year into sentences.
import ./coats { Coat, Objection, full_winters, max_room }
import ./family { Family }
import ./game
import ./story { Entry }
import ./wardrobe { Rank, cousin_count, youngest }

// What happened to one coat. `aside` explains why it didn't go to someone else whom it would fit.
pub data Line { coat: Coat, text: Text, aside: Text = "" }

pub fn coat_name(coat: Coat) -> Text { "{coat.color.name} {coat.size}" }

// The move comes first, and then a line for each coat that it displaced.
pub fn lines_of(family: Family, entry: Entry) -> List<Line> {
  claim result.size == entry.year.chain.size + 1

  var lines: List<Line> = [Line { coat: entry.coat(), text: headline(family, entry) }]
  for link in 0..entry.year.chain.size { lines.push(handover(family, entry, link)) }
  lines
}

pub fn headline(family: Family, entry: Entry) -> Text {
  coat = coat_name(entry.coat())
  match entry.move {
    :buy(rank, _, _) => "{family.name_of(rank)} gets a new {coat}."
    :bring_down(_, rank) => "{family.name_of(rank)} gets the {coat} from the attic."
    :patch(id) => {
      whose = entry.before.wardrobe.wearer_of(id).map(rank => family.name_of(rank)) else "The attic"
      "{whose}’s {coat} is patched to last {full_winters} winters."
    }
  }
}

fn handover(family: Family, entry: Entry, link: Int) -> Line {
  giver = entry.year.chain[link]
  coat = entry.before.wardrobe.coat_of(giver)
  washed = coat.washed()
  heir = entry.year.chain.get(link + 1).map(rank => family.name_of(rank)) else "the attic"
  Line {
    coat: washed,
    text: "{family.name_of(giver)}’s {coat_name(coat)} shrinks to {washed.size} and goes to {heir}.",
    aside: passed_over(family, entry, link, washed).join(" "),
  }
}

// Why each cousin whom the coat fits at least as well as its heir doesn't get it.
fn passed_over(family: Family, entry: Entry, link: Int, coat: Coat) -> List<Text> {
  if coat.winters == 0 { return ["Nobody takes a coat with holes."] }

  children = family.children_in(entry.before.turn)
  chain = entry.year.chain
  heir = chain.get(link + 1)
  heir_room = heir.map(rank => children[rank].room_in(coat)) else max_room

  var reasons = List<Text>()
  for rank in 0..cousin_count {
    if rank == chain[link] or rank == heir { continue }
    if not (0 <= children[rank].room_in(coat) <= heir_room) { continue }

    name = family.name_of(rank)
    if chain[..link].has(rank) {
      reasons.push("{name} has already changed.")
    } else if entry.before.wardrobe.objection(children, rank, coat) is some(objection) {
      reasons.push(objection_text(family, rank, coat, objection))
    } else {
      reasons.push("{name} is the same size, but younger.")
    }
  }

  reasons
}

pub fn objection_text(family: Family, rank: Rank, coat: Coat, objection: Objection) -> Text {
  name = family.name_of(rank)
  match objection {
    :too_small => "The {coat_name(coat)} is too small for {name}."
    :too_big => "The {coat_name(coat)} is more than {max_room} sizes too big for {name}."
    :has_holes => "{name} won’t take a coat with holes."
    :hates_color => "{name} never wears {coat.color.name}."
    :keeps_favorite => "{name} won’t give up a warm {family.cousins[rank].loves.name} coat."
  }
}

// How a year would turn out, and what the next one would bring.
pub fn outlook(family: Family, entry: Entry) -> Text {
  last = family.name_of(youngest)
  match entry.after.ending {
    some(:won) => "Everyone is warm, and {last} has the red coat!"
    some(:someone_cold) => "{names(family, entry.year.cold)} would be cold this winter."
    some(:out_of_years) => "This is the last year, and {last} wouldn’t have the red coat."
    none => {
      next = entry.after
      cold = game.cold_cousins(family.children_in(next.turn), next.wardrobe)
      if cold.is_empty() { return "Everyone is warm, and will be next year too." }
      "Everyone is warm. Next year, {names(family, cold)} will need looking after."
    }
  }
}

// Joins names as in "Ada, Bert and Cora".
pub fn names(family: Family, ranks: [Rank]) -> Text {
  listed(ranks.map(rank => family.name_of(rank)))
}

pub fn listed(all: [Text]) -> Text {
  if all.size <= 1 { return all.join("") }
  "{all[..all.size - 1].join(", ")} and {all[all.size - 1]}"
}
