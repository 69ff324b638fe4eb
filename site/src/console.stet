// The console's state: the day being worked, its clock, and the rider in focus.
import storage
import widgets/toasts
import ./rules/advice { advise }
import ./rules/alert { Alert, alert_between }
import ./rules/day { Order }
import ./rules/forecast { forecasts_for }
import ./rules/morning { DayNumber, Level }
import ./rules/plan { Plan }
import ./rules/route { Stop }
import ./rules/sharing { Changes, is_new_day }
import ./rules/shift { Logbook, Shift }
import ./rules/skips { best_skip }
import ./rules/swap { Swap }

// This day opens with a top-up, a reorder, a meeting and a deposit all on offer.
const first_day = Logbook { number: 269, level: :market }

pub table Speed | title: Str | minutes_a_second: F64 {
  steady        | "1×"       | 2.0
  brisk         | "3×"       | 6.0
  rush          | "8×"       | 16.0
}

live saved = storage.slot("logbook", first_day, on.outside_change: follow_other_tab())
var shift = Shift(@saved.value)
var own_changes = Changes.since(@saved.value)

// How often another tab has changed the day, and how often that was to start a new one. An order
// that's half given watches these, so that it doesn't outlast the day that it's for.
pub var outside_changes = 0
pub var outside_starts = 0

pub live day = @shift.day
pub live logbook = @shift.logbook

pub live is_untouched = @logbook.is_untouched()
pub live can_undo = @shift.can_undo()

pub live forecasts = forecasts_for(@day.riders, @day.minute)

pub var is_running = false

// Why the clock stopped by itself. It's forgotten when the dispatcher next does something.
pub var alert: Alert? = none

pub var speed = Speed.steady
pub var selected: Size = 0

// How much of the current minute has passed, so that riders glide between ticks.
pub var fraction = 0.0

pub live suggestions = if @day.takes_new_routes() {
  advise(@day.riders, @selected, @day.minute, free: @day.free_notes())
} else {
  []
}

// Each rider's skip. On a route with a warning it follows the fixes, so it's offered only with
// them.
pub live skips = List.filled_by(@day.riders.size, index => {
  is_open = index == @selected or @forecasts[index].trouble_count() == 0
  if is_open { best_skip(@day.riders, index, @day.minute) } else { none }
})

// One of the selected rider's fixes, or any rider's skip.
pub type Offer = fix(position: Size) | skip(rider: Size)

// The suggestion that's being pointed at, which the map then shows.
var previewing: Offer? = none

live previewed = match @previewing {
  some(:fix(position)) => @suggestions.get(position)
  some(:skip(rider)) => @skips[rider]
  none => none
}

pub live preview = @previewed?.plans else []
pub live is_previewing_skip = @previewed?.remedy is some(:skip_deposit(_))

// The pouches and the forecasts as they'd be if the suggestion in preview were taken.
pub live shown_riders = @previewed?.equipped(@day.riders) else @day.riders

pub live shown_forecasts = forecasts_for(@shown_riders, @day.minute, plans: @preview)

pub fn select(rider: Size) {
  @selected = rider
  @previewing = none
}

pub fn show_preview(offer: Offer?) { @previewing = offer }

// A suggestion that lapses under the pointer never hears the pointer leave.
fn drop_lapsed_preview() {
  if @preview.is_empty() { @previewing = none }
}

pub fn set_speed(chosen: Speed) { @speed = chosen }

pub fn pause() { @is_running = false }

pub fn toggle_clock() {
  @is_running = not @is_running and not @day.is_over()
  @alert = none
}

// There's one day for all of a browser's tabs, so that a forgotten tab can't overwrite it.
fn follow_other_tab() {
  @outside_changes += 1
  if is_new_day(@logbook, @saved.value) { @outside_starts += 1 }
  if @own_changes.are_lost(@logbook, @saved.value) { say_not_taken() }
  @own_changes = Changes.since(@saved.value)
  halt()
  @shift = Shift(@saved.value)
  drop_lapsed_preview()
}

// Follows any save of another tab's that this one has yet to hear of, and says if there was one.
fn catch_up() -> Bool {
  known = @outside_changes
  @saved.read_again()
  @outside_changes != known
}

// This stays until it's dismissed, since the dispatcher may be watching the other window.
fn say_not_taken() {
  text = "Another window changed the day, so your order wasn't taken."
  toasts.show(text, kind: :warning, duration: 0s)
}

// Saves what the dispatcher has just done to `before`.
fn save_change(before: Logbook) {
  @own_changes.note(before, @logbook)
  @saved.set(@logbook)
}

pub fn start_day(number: DayNumber, level: Level) {
  _ = catch_up()
  halt()
  before = copy @logbook
  @shift = Shift(Logbook { number, level })
  save_change(before)
  select(@forecasts.find_where(it => it.trouble_count() > 0) else 0)
}

// Returns false if the order isn't taken, which the dispatcher is then told.
pub fn give(order: Order) -> ignorable Bool {
  @alert = none
  @previewing = none
  if catch_up() {
    say_not_taken()
    return false
  }

  before = copy @logbook
  if not @shift.give(order) {
    toasts.show("It's too late for that order.", kind: :warning)
    return false
  }

  save_change(before)
  true
}

pub fn replan(plans: [Plan]) -> ignorable Bool { give(:replan(plans)) }

pub fn set_route(rider: Size, route: [Stop]) { replan([Plan { rider, route }]) }

pub fn change_float(rider: Size, swap: Swap) {
  give(:change_float(Plan { rider, route: @day.riders[rider].route }, swap))
}

pub fn undo() {
  if not @can_undo { return }
  if catch_up() {
    say_not_taken()
    return
  }

  before = copy @logbook
  @shift.undo()
  save_change(before)
  drop_lapsed_preview()
}

task run_clock {
  run while @is_running

  var last_frame = await Window.next_frame()
  loop {
    now = await Window.next_frame()

    // A hidden tab gets no frames, so a long gap counts as a short one.
    @fraction += min(now - last_frame, 250.0) / 1000.0 * @speed.minutes_a_second
    last_frame = now
    while @fraction >= 1.0 {
      @fraction -= 1.0
      tick()
    }
  }
}

fn tick() {
  if catch_up() { return }
  before = copy @day
  @shift.tick()
  @saved.set(@logbook)
  if @day.is_over() { halt() }
  drop_lapsed_preview()

  // The clock stops for anything that needs the dispatcher, so that there's time to think.
  if alert_between(before, @day) is some(alert) {
    halt()
    select(alert.rider)
    @alert = alert
  }
}

fn halt() {
  @is_running = false
  @alert = none
  @fraction = 0.0
}
