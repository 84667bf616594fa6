// Keeps the player's progress in the browser, the same in every tab.
import json
import storage
import ./history { History }
import ./progress { Progress }
import ./salvage { Salvage, read_whole }
import ./tally { Tally }
import ./unsaved { Unsaved }
import ./warning { Occasion, Warning }

const save_key = "hand-me-down-coats"

// Every way in which the page changes the save.
pub type Change =
  | open(key: Int)
  | set_moves(seen: Progress, key: Int, history: History, won_with: Size?)
  | add_stars(Tally)

// Returns false if the change was meant for a save that has since been replaced.
fn Change.make(self, edit progress: Progress) -> Bool {
  match self {
    :open(key) => progress.open_key = key
    :set_moves(seen, key, history, won_with) =>
      return progress.set_moves(seen, key, history, won_with)
    :add_stars(tally) => tally.add_to(edit progress)
  }

  true
}

fn Change.has_stars(self) -> Bool { self is :set_moves(_, _, _, some(_)) | :add_stars(_) }

// `on.outside_change` runs when the progress is changed by anything but this tab's own `save`.
pub helper saved_progress(on.outside_change) {
  // What's left of the save, while it's damaged. It's the slot's default, so the next change is
  // made to it, and the slot then sets the damaged text aside.
  var salvage = read_salvage()

  live slot = storage.slot(
    save_key,
    @salvage?.progress else Progress {},
    from_text: read_whole,
    shows_notice: false,
    on.outside_change: on.outside_change(),
  )

  // What this tab has, from a save that's refused until one works. Meanwhile the slot hears of no
  // other tab's saves, and its `change` won't save over one.
  var unsaved: Unsaved? = none

  // The slot can't tell one damaged text from another, and it doesn't keep `unsaved` up to date.
  live other_tabs = storage.watch(save_key, on.outside_change: check_storage())

  // This is always the truth, and all that the page reads. It comes from `unsaved` if the latest
  // save was refused, or else from `salvage` if the save is damaged, or else from what's saved.
  pub live progress = @unsaved?.shown else @slot.value

  // What the latest damage has cost, until the player dismisses it.
  pub var loss = @salvage?.loss

  pub var warning = Warning.not_needed

  // Makes the change to the newest progress, and keeps it in this tab if the browser won't. Returns
  // false if it has moves and another tab got there first. `progress` then has what that tab saved.
  pub fn save(change: Change) -> Bool {
    check_storage()
    is_made = if @unsaved is none {
      @slot.change(it => change.make(edit it))
    } else {
      save_again(change)
    }

    if @slot.has_failed {
      @unsaved = Unsaved { shown: @slot.value, saved: read_progress() else Progress {} }
      tell_warning(
        if is_made and change.has_stars() { :stars_refused } else { :other_change_refused }
      )
    } else {
      @unsaved = none
      tell_warning(:save_worked)
    }

    is_made
  }

  fn save_again(change: Change) -> Bool {
    var next = copy @progress
    is_made = change.make(edit next)
    @slot.set(next)
    is_made
  }

  // Hears of whatever another tab has saved, without waiting to be told.
  pub fn catch_up() {
    check_storage()
    @slot.read_again()
  }

  // The save may have been changed or damaged since this tab last heard of it.
  fn check_storage() {
    check_for_damage()

    // This saves nothing by itself, since the other tab may be about to save again.
    if @unsaved is some(before) and read_progress() is some(newest) and newest != before.saved {
      @unsaved = before.caught_up(newest)
      on.outside_change()
    }
  }

  fn check_for_damage() {
    found = read_salvage()
    if found == @salvage { return }
    if found is some(it) { @loss = it.loss }
    @salvage = found
    on.outside_change()
  }

  // What a new tab would find, once the save has been checked for damage. It's none if there's no
  // save.
  fn read_progress() -> Progress? {
    @salvage?.progress else json.try_decode<Progress>(try Storage.get(:local, save_key))
  }

  pub fn dismiss_loss() { @loss = none }

  pub fn tell_warning(occasion: Occasion) { @warning = @warning.after(occasion) }
}

fn read_salvage() -> Salvage? { Salvage.of(try Storage.get(:local, save_key)) }
