// The game that's on the page. Only the functions here change it.
import ./advice { Advice, advise }
import ./chapters { Chapter, chapters }
import ./coats { Color }
import ./draft { Draft, Kind }
import ./frames { Frame, frames_of }
import ./history { History }
import ./neighbors { house_at }
import ./saving { saved_progress }
import ./scene { Scene }
import ./story { Entry, Story }
import ./streets { Address }
import ./tally { Tally }
import ./wardrobe { CoatId, Rank }

pub live saved = saved_progress(on.outside_change: leave_position())

pub var draft = Draft {}
pub var hint: Advice? = none

// The year that's being acted out, and how far that has got.
pub data Showing { entry: Entry, frame: Frame }

pub var showing: Showing? = none

live open_key = @saved.progress.open_key
live address = if @open_key is some(key) { Address.of_key(key) } else { none }
live position = chapters.find_where(it => it.key() == @open_key) else 0
pub live chapter = if @address is some(address) { house_at(address) } else { chapters[@position] }
pub live next_chapter = if @address is none { chapters.get(@position + 1) } else { none }
pub live family = @chapter.family
live record = @saved.progress.record_of(@chapter.key())
pub live story = Story.replay(@family, @record.moves)
pub live game = @story.game
live history = History { moves: @story.moves(), kept: @record.kept }

// A save that was edited by hand may have kept a move that the rules refuse.
pub live can_redo =
  @history.kept.first() is some(move) and @game.outcome_of(@family, move) is not none

pub live forecast = @draft.forecast(@family, @game)
pub live is_choosing = @game.ending is none and @showing is none
pub live scene = @showing?.frame.scene else Scene.of(@game.turn, @game.wardrobe)

// The portrait shows the game as it stands, or else acts out the year that led to it.
tested claim if @showing is some(it) {
  @story.entries.last() == it.entry and @scene == it.frame.scene
} else {
  @scene == Scene.of(@game.turn, @game.wardrobe)
}

// A hint is never left over from another position.
tested claim if @hint is some(:suggest(entry, _)) { entry.before == @game }
tested claim if @hint is some(:go_back(turn)) { turn < @story.entries.size }

// A win that was played on the page is in the album by the time that it shows.
tested claim if @game.ending == :won {
  @saved.progress.record_of(@chapter.key()).best is some(best) and best <= @game.purchases
}

pub fn choose_kind(kind: Kind) {
  if @is_choosing { @draft.kind = kind }
}

pub fn choose_color(color: Color) { @draft.color = color }

pub fn choose_room(room: Int) { @draft.room = room }

// While the player is patching, choosing a cousin chooses the coat that they have on.
pub fn choose_cousin(rank: Rank) {
  if not @is_choosing { return }
  if @draft.kind == :patch { choose_coat(@game.wardrobe.worn[rank]) } else { @draft.cousin = rank }
}

// Unless the player is patching, choosing a coat means bringing it down.
pub fn choose_coat(id: CoatId) {
  if not @is_choosing { return }
  if @draft.kind == :patch {
    @draft.to_patch = id
  } else {
    @draft.kind = :attic
    @draft.from_attic = id
  }
}

pub fn make_move() {
  :ready(entry) = @forecast else return
  if set_moves(@history.after_choosing(entry.move, @game.wardrobe)) {
    act_out(@story.entries.last() else panic("the move was just made"))
  }
}

action act_out(entry: Entry) {
  restart if running

  on_exit(() => if entry.after.ending == :won { @saved.tell_warning(:win_shown) })
  for frame in frames_of(entry) {
    @showing = Showing { entry, frame }
    await sleep(frame.hold)
  }

  @showing = none
}

pub fn skip_ahead() {
  act_out.stop()
  @showing = none
}

// A move that she suggests is filled in, for the player to look over.
pub fn ask_grandmother() {
  skip_ahead()
  @hint = advise(@family, @story)
  if @hint is some(:suggest(entry, _)) { @draft = Draft.of(@family, @game.turn, entry.move) }
}

// Takes back every move from that turn on, and keeps them for Redo.
pub fn go_back_to(turn: Int) { _ = set_moves(@history.back_to(turn)) }

pub fn undo() {
  if not @story.entries.is_empty() { go_back_to(@story.entries.size - 1) }
}

pub fn redo() {
  if @can_redo { _ = set_moves(@history.after(@history.kept[0])) }
}

// Returns false if another tab has saved something that this one hadn't heard of. The page then
// shows that instead.
fn set_moves(next: History) -> Bool {
  outcome = Story.replay(@family, next.moves).game
  won_with: Size? = if outcome.ending == :won { outcome.purchases } else { none }
  is_set = @saved.save(:set_moves(@saved.progress, @chapter.key(), next, won_with))
  leave_position()
  is_set
}

pub fn open(chapter: Chapter) { open_story(chapter.key()) }

pub fn visit(address: Address) { open_story(address.key()) }

fn open_story(key: Int) {
  _ = @saved.save(:open(key))
  leave_position()
}

// Returns false if the link's code can't be read.
pub fn carry_over(code: Str) -> Bool {
  tally = Tally.read(code) else return false
  _ = @saved.save(:add_stars(tally))
  true
}

// Drops whatever belonged to the position that was showing: its year, its hint and its draft move.
fn leave_position() {
  skip_ahead()
  @hint = none
  @draft = Draft {}
}
