// The console's state: the day being worked, its clock, and the rider in focus.
import ./rules/advice { advise }
import ./rules/alert { Alert, alert_between }
import ./rules/day { Order }
import ./rules/forecast { forecasts_for }
import ./rules/morning { DayNumber, Level }
import ./rules/plan { Plan }
import ./rules/route { Stop }
import ./rules/shift { Logbook }
import ./rules/skips { best_skip }
import ./rules/swap { Swap }
import ./shared_shift { shared_shift }

// This day opens with a top-up, a reorder, a meeting and a deposit all on offer.
const first_day = Logbook { number: 269, level: :market }

pub table Speed | title: Str | minutes_a_second: F64 {
  steady        | "1×"       | 2.0
  brisk         | "3×"       | 6.0
  rush          | "8×"       | 16.0
}

live shared = shared_shift(first_day, on.outside_change: follow_other_tab())

pub live day = @shared.shift.day
pub live logbook = @shared.shift.logbook
pub live outside_changes = @shared.outside_changes
pub live outside_starts = @shared.outside_starts

pub live is_untouched = @logbook.is_untouched()
pub live can_undo = @shared.shift.can_undo()

pub live forecasts = forecasts_for(@day.riders, @day.minute)

pub var is_running = false

// Why the clock stopped by itself. It's forgotten when the dispatcher next does something.
pub var alert: Alert? = none

pub var speed = Speed.steady
pub var selected: Size = 0

// How much of the current minute has passed, so that riders glide between ticks.
pub var fraction = 0.0

pub live suggestions = if @day.takes_new_routes() {
  advise(@day.riders, @selected, @day.minute, free: @day.free_notes())
} else {
  []
}

// Each rider's skip. On a route with a warning it follows the fixes, so it's offered only with
// them.
pub live skips = List.filled_by(@day.riders.size, index => {
  is_open = index == @selected or @forecasts[index].trouble_count() == 0
  if is_open { best_skip(@day.riders, index, @day.minute) } else { none }
})

// One of the selected rider's fixes, or any rider's skip.
pub type Offer = fix(position: Size) | skip(rider: Size)

// The suggestion that's being pointed at, which the map then shows.
var previewing: Offer? = none

live previewed = match @previewing {
  some(:fix(position)) => @suggestions.get(position)
  some(:skip(rider)) => @skips[rider]
  none => none
}

pub live preview = @previewed?.plans else []
pub live is_previewing_skip = @previewed?.remedy is some(:skip_deposit(_))

// The pouches and the forecasts as they'd be if the suggestion in preview were taken.
pub live shown_riders = @previewed?.equipped(@day.riders) else @day.riders

pub live shown_forecasts = forecasts_for(@shown_riders, @day.minute, plans: @preview)

pub fn select(rider: Size) {
  @selected = rider
  @previewing = none
}

pub fn show_preview(offer: Offer?) { @previewing = offer }

// A suggestion that lapses under the pointer never hears the pointer leave.
fn drop_lapsed_preview() {
  if @preview.is_empty() { @previewing = none }
}

pub fn set_speed(chosen: Speed) { @speed = chosen }

pub fn pause() { @is_running = false }

pub fn toggle_clock() {
  @is_running = not @is_running and not @day.is_over()
  @alert = none
}

fn follow_other_tab() {
  halt()
  drop_lapsed_preview()
}

pub fn start_day(number: DayNumber, level: Level) {
  halt()
  @shared.decide(:start(Logbook { number, level }))
  select(@forecasts.find_where(it => it.trouble_count() > 0) else 0)
}

// Returns false if the order isn't taken, which the dispatcher is then told.
pub fn give(order: Order) -> ignorable Bool {
  @alert = none
  @previewing = none
  @shared.decide(:give(order))
}

pub fn replan(plans: [Plan]) -> ignorable Bool { give(:replan(plans)) }

pub fn set_route(rider: Size, route: [Stop]) { replan([Plan { rider, route }]) }

pub fn change_float(rider: Size, swap: Swap) {
  give(:change_float(Plan { rider, route: @day.riders[rider].route }, swap))
}

pub fn undo() {
  if not @can_undo { return }
  @shared.decide(:undo)
  drop_lapsed_preview()
}

task run_clock {
  run while @is_running

  var last_frame = await Window.next_frame()
  loop {
    now = await Window.next_frame()

    // A hidden tab gets no frames, so a long gap counts as a short one.
    @fraction += min(now - last_frame, 250.0) / 1000.0 * @speed.minutes_a_second
    last_frame = now
    while @fraction >= 1.0 {
      @fraction -= 1.0
      tick()
    }
  }
}

fn tick() {
  before = copy @day
  if not @shared.tick() { return }
  if @day.is_over() { halt() }
  drop_lapsed_preview()

  // The clock stops for anything that needs the dispatcher, so that there's time to think.
  if alert_between(before, @day) is some(alert) {
    halt()
    select(alert.rider)
    @alert = alert
  }
}

fn halt() {
  @is_running = false
  @alert = none
  @fraction = 0.0
}
