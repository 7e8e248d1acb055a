// Tells the player of something that the browser wouldn't save.
import widgets/toasts

pub table Unsaved | message: Str {
  puzzle          | "This browser couldn't save the puzzle. Copy its link to keep it."
  best            | "This browser couldn't save your best."
}

// A warning replaces the one before, so they never pile up.
pub var latest: Unsaved? = none

// A warning that's given again is shown again.
var times_given = 0

pub fn show(unsaved: Unsaved) {
  @latest = unsaved
  @times_given += 1
}

// After a save that worked, an earlier warning would seem to be about that one.
pub fn withdraw() { @latest = none }

// It stays until it's read, since a link may be opened in a tab that's out of sight.
task show_toast {
  restart on @latest, @times_given

  unsaved = @latest else return
  _ = await toasts.show_with_button(unsaved.message, "OK", kind: :warning, duration: 0s)
}
