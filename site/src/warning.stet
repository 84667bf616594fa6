// When the page warns that the browser won't save.

pub type Warning = not_needed | showing | dismissed

pub type Occasion =
  | save_worked
  // The browser refused a change that has a win, even a redone one, or a link's stars.
  | stars_refused
  | other_change_refused
  // A winning year has been acted out or cut short, and its stars can be seen.
  | win_shown
  | dismissal

// A dismissal lasts until a save works, or there are more stars that can't be saved. A win brings
// the warning back twice, since it may be dismissed between the move and the stars.
pub table Warning.after(self, occasion: Occasion) -> Warning {
  _           | :save_worked          => :not_needed
  _           | :stars_refused        => :showing
  :not_needed | :other_change_refused => :showing
  :dismissed  | :win_shown            => :showing
  :showing    | :dismissal            => :dismissed
  _           | _                     => self
}
