// The game that's on the page. Only the functions here change it.
import json
import storage
import ./advice { Advice, advise }
import ./chapters { Chapter, chapters }
import ./coats { Color }
import ./draft { Draft, Kind }
import ./frames { Frame, frames_of }
import ./history { History }
import ./neighbors { house_at }
import ./progress { Progress }
import ./salvage { Salvage, read_whole }
import ./scene { Scene }
import ./story { Entry, Story }
import ./streets { Address }
import ./tally { Tally }
import ./unsaved { Unsaved }
import ./wardrobe { CoatId, Rank }

const save_key = "hand-me-down-coats"

// While the save is damaged, what's left of it is the slot's default. So the next change is made to
// that, and the slot sets the damaged text aside.
var salvage = read_salvage()

live saved = storage.slot(
  save_key,
  @salvage?.progress else Progress {},
  from_text: read_whole,
  shows_notice: false,
  on.outside_change: clear_desk(),
)

// Once a save has been refused, the slot hears of no other tab's, and `change` won't save over one.
// So this stands in for its value until a save works again.
var unsaved: Unsaved? = none

// The slot can't tell one damaged text from another, and it doesn't keep `unsaved` up to date.
live other_tabs = storage.watch(save_key, on.outside_change: check_storage())

// What the latest damage has cost, until the player dismisses it.
pub var loss = @salvage?.loss

// A dismissal lasts until a save works, or there are more stars that can't be saved.
var is_warning_dismissed = false
pub live is_warning = @unsaved is not none and not @is_warning_dismissed

pub var draft = Draft {}
pub var hint: Advice? = none

// The year that's being acted out, and how far that has got.
pub data Showing { entry: Entry, frame: Frame }

pub var showing: Showing? = none

pub live progress = @unsaved?.shown else @saved.value
live open_key = @progress.open_key
live address = if @open_key is some(key) { Address.of_key(key) } else { none }
live position = chapters.find_where(it => it.key() == @open_key) else 0
pub live chapter = if @address is some(address) { house_at(address) } else { chapters[@position] }
pub live next_chapter = if @address is none { chapters.get(@position + 1) } else { none }
pub live family = @chapter.family
live record = @progress.record_of(@chapter.key())
pub live story = Story.replay(@family, @record.moves)
pub live game = @story.game
live history = History { moves: @story.moves(), kept: @record.kept }

// A save that was edited by hand may have kept a move that the rules refuse.
pub live can_redo =
  @history.kept.first() is some(move) and @game.outcome_of(@family, move) is not none

pub live forecast = @draft.forecast(@family, @game)
pub live is_choosing = @game.ending is none and @showing is none
pub live scene = @showing?.frame.scene else Scene.of(@game.turn, @game.wardrobe)

// The portrait shows the game as it stands, or else acts out the year that led to it.
tested claim if @showing is some(it) {
  @story.entries.last() == it.entry and @scene == it.frame.scene
} else {
  @scene == Scene.of(@game.turn, @game.wardrobe)
}

// A hint is never left over from another position.
tested claim if @hint is some(:suggest(entry, _)) { entry.before == @game }
tested claim if @hint is some(:go_back(turn)) { turn < @story.entries.size }

// A win that was played on the page is in the album by the time that it shows.
tested claim if @game.ending == :won {
  @progress.record_of(@chapter.key()).best is some(best) and best <= @game.purchases
}

pub fn choose_kind(kind: Kind) {
  if @is_choosing { @draft.kind = kind }
}

pub fn choose_color(color: Color) { @draft.color = color }

pub fn choose_room(room: Int) { @draft.room = room }

// While the player is patching, choosing a cousin chooses the coat that they have on.
pub fn choose_cousin(rank: Rank) {
  if not @is_choosing { return }
  if @draft.kind == :patch { choose_coat(@game.wardrobe.worn[rank]) } else { @draft.cousin = rank }
}

// Unless the player is patching, choosing a coat means bringing it down.
pub fn choose_coat(id: CoatId) {
  if not @is_choosing { return }
  if @draft.kind == :patch {
    @draft.to_patch = id
  } else {
    @draft.kind = :attic
    @draft.from_attic = id
  }
}

pub fn make_move() {
  :ready(entry) = @forecast else return
  if set_moves(@history.after_choosing(entry.move, @game.wardrobe)) {
    act_out(@story.entries.last() else panic("the move was just made"))
  }
}

action act_out(entry: Entry) {
  restart if running

  // The stars only show once the year is over, and the warning may have been dismissed by then.
  on_exit(() => if entry.after.ending == :won { @is_warning_dismissed = false })
  for frame in frames_of(entry) {
    @showing = Showing { entry, frame }
    await sleep(frame.hold)
  }

  @showing = none
}

pub fn skip_ahead() {
  act_out.stop()
  @showing = none
}

// A move that she suggests is filled in, for the player to look over.
pub fn ask_grandmother() {
  skip_ahead()
  @hint = advise(@family, @story)
  if @hint is some(:suggest(entry, _)) { @draft = Draft.of(@family, @game.turn, entry.move) }
}

// Takes back every move from that turn on, and keeps them for Redo.
pub fn go_back_to(turn: Int) { _ = set_moves(@history.back_to(turn)) }

pub fn undo() {
  if not @story.entries.is_empty() { go_back_to(@story.entries.size - 1) }
}

pub fn redo() {
  if @can_redo { _ = set_moves(@history.after(@history.kept[0])) }
}

// Returns false if another tab has saved something that this one hadn't heard of. The page then
// shows that instead.
fn set_moves(next: History) -> Bool {
  seen = copy @progress
  key = @chapter.key()
  outcome = Story.replay(@family, next.moves).game
  won_with: Size? = if outcome.ending == :won { outcome.purchases } else { none }
  is_set = save(it => it.set_moves(seen, key, next, won_with))
  if is_set and won_with is not none { @is_warning_dismissed = false }
  clear_desk()
  is_set
}

pub fn open(chapter: Chapter) { open_story(chapter.key()) }

pub fn visit(address: Address) { open_story(address.key()) }

fn open_story(key: Int) {
  save(it => it.open_key = key)
  clear_desk()
}

// Returns false if the link's code can't be read.
pub fn carry_over(code: Str) -> Bool {
  tally = Tally.read(code) else return false
  save(it => tally.add_to(edit it))
  @is_warning_dismissed = false
  true
}

// Hears of whatever another tab has saved, without waiting to be told.
pub fn catch_up() {
  check_storage()
  @saved.read_again()
}

// The save may have been changed or damaged since this tab last heard of it.
fn save<R: Owned>(make_change: pure fn(edit Progress) -> R) -> R {
  check_storage()
  outcome = if @unsaved is none { @saved.change(make_change) } else { save_again(make_change) }
  if @saved.has_failed {
    @unsaved = Unsaved { shown: @saved.value, saved: read_progress() else Progress {} }
  } else {
    @unsaved = none
    @is_warning_dismissed = false
  }

  outcome
}

fn save_again<R: Owned>(make_change: pure fn(edit Progress) -> R) -> R {
  var next = copy @progress
  outcome = make_change(edit next)
  @saved.set(next)
  outcome
}

fn check_storage() {
  check_for_damage()

  // This saves nothing by itself, since the other tab may be about to save again.
  if @unsaved is some(before) and read_progress() is some(newest) and newest != before.saved {
    @unsaved = before.caught_up(newest)
    clear_desk()
  }
}

fn check_for_damage() {
  found = read_salvage()
  if found == @salvage { return }
  if found is some(it) { @loss = it.loss }
  @salvage = found
  clear_desk()
}

pub fn dismiss_loss() { @loss = none }

pub fn dismiss_warning() { @is_warning_dismissed = true }

fn read_salvage() -> Salvage? { Salvage.of(try Storage.get(:local, save_key)) }

// What a new tab would find, once the save has been checked for damage. It's none if there's no
// save.
fn read_progress() -> Progress? {
  @salvage?.progress else json.try_decode<Progress>(try Storage.get(:local, save_key))
}

// Drops whatever belonged to the position that was showing before.
fn clear_desk() {
  skip_ahead()
  @hint = none
  @draft = Draft {}
}
