// Keeps the day in the browser's storage. There's one for all of a browser's tabs, so that a
// forgotten tab can't overwrite it.
import storage
import widgets/toasts
import ./rules/day { Order }
import ./rules/sharing { Changes, is_new_day }
import ./rules/shift { Logbook, Shift }

// All that the dispatcher can do to the day, apart from running its clock.
pub type Decision = start(Logbook) | give(Order) | undo

// `first_day` is for a browser with no save. `on.outside_change` runs once `shift` has taken
// another tab's change.
pub helper shared_shift(first_day: Logbook, on.outside_change) {
  live saved = storage.slot("logbook", first_day, on.outside_change: follow_other_tab())
  pub var shift = Shift(@saved.value)
  var own_changes = Changes.since(@saved.value)

  // How often another tab has changed the day, and how often that was to start a new one. An order
  // that's half given watches these, so that it doesn't outlast the day that it's for.
  pub var outside_changes = 0
  pub var outside_starts = 0

  // Returns false if the decision isn't taken, which the dispatcher is then told.
  pub fn decide(decision: Decision) -> ignorable Bool {
    // An order or an Undo was meant for the day that was showing, but a new day replaces any.
    if catch_up() and decision is not :start(_) {
      say_not_taken()
      return false
    }

    before = copy @shift.logbook
    match decision {
      :start(logbook) => @shift = Shift(logbook)
      :give(order) => if not @shift.give(order) {
        toasts.show("It's too late for that order.", kind: :warning)
        return false
      }
      :undo => @shift.undo()
    }

    @own_changes.note(before, @shift.logbook)
    @saved.set(@shift.logbook)
    true
  }

  // Runs one minute. Returns false if it follows another tab's change instead.
  pub fn tick() -> Bool {
    if catch_up() { return false }
    @shift.tick()
    @saved.set(@shift.logbook)
    true
  }

  // Follows any save of another tab's that this one has yet to hear of, and says if there was one.
  // If `read_again` finds such a save, it calls `follow_other_tab` before it returns, and that
  // counts it in `outside_changes`.
  fn catch_up() -> Bool {
    known = @outside_changes
    @saved.read_again()
    @outside_changes != known
  }

  fn follow_other_tab() {
    @outside_changes += 1
    if is_new_day(@shift.logbook, @saved.value) { @outside_starts += 1 }
    if @own_changes.are_lost(@shift.logbook, @saved.value) { say_not_taken() }
    @own_changes = Changes.since(@saved.value)
    @shift = Shift(@saved.value)
    on.outside_change()
  }
}

// This stays until it's dismissed, since the dispatcher may be watching the other window.
fn say_not_taken() {
  text = "Another window changed the day, so your order wasn't taken."
  toasts.show(text, kind: :warning, duration: 0s)
}
