// The game that's on the page. Only the functions here change it.
import ./chapters { chapters }
import ./coats { Color }
import ./draft { Draft, Kind }
import ./game { Move }
import ./scene { Scene }
import ./story { Story }
import ./wardrobe { CoatId, Rank }

var moves = List<Move>()

pub var draft = Draft {}

pub live chapter = chapters[0]
pub live family = @chapter.family
pub live story = Story.replay(@family, @moves)
pub live game = @story.game
pub live forecast = @draft.forecast(@family, @game)
pub live is_choosing = @game.ending is none
pub live scene = Scene.of(@game.turn, @game.wardrobe)

pub fn choose_kind(kind: Kind) { @draft.kind = kind }

pub fn choose_color(color: Color) { @draft.color = color }

pub fn choose_room(room: Int) { @draft.room = room }

// While the player is patching, choosing a cousin chooses the coat that they have on.
pub fn choose_cousin(rank: Rank) {
  if not @is_choosing { return }
  if @draft.kind == :patch { choose_coat(@game.wardrobe.worn[rank]) } else { @draft.cousin = rank }
}

// Unless the player is patching, choosing a coat means bringing it down.
pub fn choose_coat(id: CoatId) {
  if not @is_choosing { return }
  if @draft.kind == :patch {
    @draft.to_patch = id
  } else {
    @draft.kind = :attic
    @draft.from_attic = id
  }
}

pub fn make_move() {
  :ready(entry) = @forecast else return
  set_moves(@story.moves() + [entry.move])
}

// Takes back every move from that turn on.
pub fn go_back_to(turn: Int) { set_moves(@story.moves()[..turn]) }

pub fn undo() {
  if not @story.entries.is_empty() { go_back_to(@story.entries.size - 1) }
}

fn set_moves(moves: List<Move>) {
  @moves = moves
  @draft = Draft {}
}
