// A move that the player is still putting together.
import ./coats { Color }
import ./family { Family }
import ./game { Game, Move, Refusal, new_coat }
import ./story { Entry }
import ./wardrobe { CoatId, Rank }
import ./words { objection_text }

pub table Kind | label: Str | prompt: Str              | verb: Str {
  buy          | "Buy"      | "Choose a cousin, and see where the old coats would go." | "Buy it"
  patch        | "Patch"    | "Choose a coat to mend." | "Patch it"
  attic        | "Attic"    | "Choose a coat from the attic, and a cousin to wear it." | "Bring it down"
}

// Each kind of move keeps its choices while another is being looked at.
pub data Draft {
  kind: Kind = :buy,
  cousin: Rank? = none,
  color: Color? = none,
  // How many sizes too big to buy.
  room: Int = 0,
  to_patch: CoatId? = none,
  from_attic: CoatId? = none,
}

// The choices that make up a move.
pub fn Draft.of(family: Family, turn: Int, move: Move) -> Draft {
  // So the move that's filled in for a hint is the one that Grandmother suggested.
  claim result.move(family, turn) == move

  match move {
    :buy(cousin, color, size) => Draft {
      cousin,
      color,
      room: size - family.cousins[cousin].sizes[turn],
    }
    :patch(id) => Draft { kind: :patch, to_patch: id }
    :bring_down(id, cousin) => Draft { kind: :attic, cousin, from_attic: id }
  }
}

// Until a color is chosen, it's the first in the shop that the cousin would wear.
pub fn Draft.color_in(self, family: Family) -> Color? {
  if @color is some(color) { return color }
  hates = family.cousins[try @cousin].hates
  family.shop.first_where(color => not hates.has(color)) else family.shop[0]
}

pub fn Draft.move(self, family: Family, turn: Int) -> Move? {
  match @kind {
    :buy => {
      cousin = try @cousin
      :buy(cousin, try @color_in(family), family.cousins[cousin].sizes[turn] + @room)
    }
    :patch => :patch(try @to_patch)
    :attic => :bring_down(try @from_attic, try @cousin)
  }
}

// The coat that the portrait should pick out: the one to patch, or the one to bring down.
pub fn Draft.coat(self) -> CoatId? {
  match @kind {
    :buy => none
    :patch => @to_patch
    :attic => @from_attic
  }
}

// Whether a cousin would turn down the color or the attic coat that the player has chosen. The
// color that stands in until one is chosen doesn't count, since it changes with the cousin.
pub fn Draft.is_refused_by(self, family: Family, game: Game, rank: Rank) -> Bool {
  spec is_coat_chosen =
    (@kind == :buy and @color is not none) or (@kind == :attic and @from_attic is not none)
  spec offer = Draft { ..self, cousin: rank }.move(family, game.turn)
  claim result == (is_coat_chosen and offer is some(move) and not game.allows(family, move))

  if @kind == :patch or (@kind == :buy and @color is none) { return false }
  move = Draft { ..self, cousin: rank }.move(family, game.turn) else return false
  game.outcome_of(family, move) is none
}

pub type Forecast = unfinished | refused(Text) | ready(Entry)

// The forecast is the move itself, played on a copy, so it can't differ from what then happens.
pub fn Draft.forecast(self, family: Family, game: Game) -> Forecast {
  spec chosen = @move(family, game.turn)
  claim match result {
    :unfinished => chosen is none
    :refused(_) => chosen is some(move) and not game.allows(family, move)
    :ready(entry) => chosen == entry.move and entry.before == game and entry.is_true_to(family)
  }

  move = @move(family, game.turn) else return :unfinished
  entry = Entry.of(family, game, move) catch refusal {
    return :refused(refusal_text(family, game, move, refusal))
  }

  :ready(entry)
}

fn refusal_text(family: Family, game: Game, move: Move, refusal: Refusal) -> Text {
  match (refusal, move) {
    (:objects(why), :buy(rank, color, size)) =>
      objection_text(family, rank, new_coat(color, size), why)
    (:objects(why), :bring_down(id, rank)) => {
      reason = objection_text(family, rank, game.wardrobe.coats[id], why)
      if why == :has_holes and would_patch_help(family, game, id, rank) {
        "{reason} Patch it first."
      } else {
        reason
      }
    }
    (:needs_no_patch, _) => "That coat is as good as new."
    else => "That can’t be done this year."
  }
}

// A patch takes a year, in which the cousins grow and the story may end.
fn would_patch_help(family: Family, game: Game, id: CoatId, rank: Rank) -> Bool {
  (_, next_year) = game.outcome_of(family, :patch(id)) else return false
  next_year.outcome_of(family, :bring_down(id, rank)) is not none
}
