import ./day { opening_time }
import ./plan { Plan, with_stop }
import ./shift { Shift }

type SomeDayNumber = Int where 1 <= it <= 2
type SomeRiderIndex = Int where 0 <= it <= 1

// All that a tab can do to the day. There are few of each, so that logbooks are often alike.
type Act = tick | order(SomeRiderIndex) | undo | start(SomeDayNumber)
type Acts = List<Act> where it.size <= 8

const all_acts: List<Act> = [:tick, :order(0), :order(1), :undo, :start(1), :start(2)]

fn after(shift: Shift, acts: [Act]) -> Shift {
  var next = copy shift
  for act in acts {
    match act {
      :tick => next.tick()
      :order(rider) => {
        route = with_stop(next.day.riders[rider], :bank(:yaba))
        expect next.give(:replan([Plan { rider, route }]))
      }
      :undo => next.undo()
      :start(number) => next = Shift(Logbook { number, level: :market })
    }
  }

  next
}

fn played(acts: [Act]) -> Shift { after(Shift(Logbook { number: 1, level: :market }), acts) }

test "a day is new just when it's been started, or is back at its start" (past: Acts, act: Act) {
  mine = played(past)
  theirs = after(mine, [act]).logbook
  expect is_new_day(mine.logbook, theirs) == (act is :start(_) or theirs.is_untouched())
}

test "a day that was started afresh is new, even if it's first heard of later on" {
  mine = played([:tick, :tick]).logbook
  expect is_new_day(mine, played([:start(2), :tick, :tick]).logbook)
  expect is_new_day(mine, played([:tick]).logbook)
  expect is_new_day(mine, played([:order(0), :tick, :tick]).logbook)
  expect not is_new_day(mine, played([:tick, :tick, :order(0), :tick]).logbook)
}

// The shift after these acts, and what the tab has noted of them.
fn noted(shift: Shift, acts: [Act]) -> (Shift, Changes) {
  var mine = copy shift, changes = Changes.since(shift.logbook)
  for act in acts {
    next = after(mine, [act])
    if act != :tick and next != mine { changes.note(mine.logbook, next.logbook) }
    mine = next
  }

  (mine, changes)
}

test "whatever a tab does after hearing of some changes, they aren't called lost" (
  past: Acts,
  acts: Acts,
) {
  (mine, changes) = noted(played(past), acts)
  for act in all_acts {
    expect not changes.are_lost(mine.logbook, after(mine, [act]).logbook)
  }
}

// Whether a tab that knew of all that's in `mine`, but for its last minutes, could have left
// `theirs` on purpose. The model tries everything that such a tab could do.
fn could_be_meant(mine: Shift, theirs: Shift) -> Bool {
  last_order = mine.logbook.orders.last()?.minute else opening_time
  any minute in last_order..=mine.logbook.minute {
    known = Shift(Logbook { ..mine.logbook, minute })
    known == theirs or all_acts.any(act => after(known, [act]) == theirs)
  }
}

test "changes are called lost if a tab that hadn't heard of them overwrites them" (
  past: Acts,
  acts: Acts,
) {
  shared = played(past)
  (mine, changes) = noted(shared, acts)
  for act in all_acts {
    theirs = after(shared, [act])
    expect theirs == shared
      or changes.are_lost(mine.logbook, theirs.logbook)
      or could_be_meant(mine, theirs)
  }
}

test "a tab that was frozen after an order isn't told that it's lost when the day has moved on" {
  (mine, changes) = noted(played([]), [:order(0)])
  expect not changes.are_lost(mine.logbook, after(mine, [:tick, :order(1), :tick]).logbook)
  expect not changes.are_lost(mine.logbook, after(mine, [:start(2), :order(1), :tick]).logbook)
}

test "starting again is lost to an order from before this tab ran its clock" {
  shared = played([:tick])
  (mine, changes) = noted(shared, [:tick, :start(1)])
  expect changes.are_lost(mine.logbook, after(shared, [:order(0)]).logbook)
}

test "a save with a nonsense minute in it can still be compared" {
  (mine, changes) = noted(played([]), [:order(0)])
  minute = each(Int.min_value(), Int.max_value())
  theirs = Logbook { ..after(mine, [:order(1)]).logbook, minute }
  expect not changes.are_lost(mine.logbook, theirs) and not is_new_day(mine.logbook, theirs)
}
