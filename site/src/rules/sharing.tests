import ./morning { DayNumber, Level }
import ./plan { Plan, with_stop }
import ./shift { Shift }

type Day = Int where 1 <= it <= 2
type Rider = Int where 0 <= it <= 1

// All that a tab can do to the day. There are few of each, so that logbooks are often alike.
type Act = tick | order(Rider) | undo | start(Day)
type Acts = List<Act> where it.size <= 8

fn after(shift: Shift, acts: [Act]) -> Shift {
  var next = copy shift
  for act in acts {
    match act {
      :tick => next.tick()
      :order(rider) => {
        route = with_stop(next.day.riders[rider], :bank(:yaba))
        expect next.give(:replan([Plan { rider, route }]))
      }
      :undo => next.undo()
      :start(number) => next = Shift(Logbook { number, level: :market })
    }
  }

  next
}

fn played(acts: [Act]) -> Shift { after(Shift(Logbook { number: 1, level: :market }), acts) }

test "a day is new just when it's been started, or is back at its start" (past: Acts, act: Act) {
  mine = played(past)
  theirs = after(mine, [act]).logbook
  expect is_new_day(mine.logbook, theirs) == (act is :start(_) or theirs.is_untouched())
}

test "a day that was started afresh is new, even if it's first heard of later on" {
  mine = played([:tick, :tick]).logbook
  expect is_new_day(mine, played([:start(2), :tick, :tick]).logbook)
  expect is_new_day(mine, played([:tick]).logbook)
  expect is_new_day(mine, played([:order(0), :tick, :tick]).logbook)
  expect not is_new_day(mine, played([:tick, :tick, :order(0), :tick]).logbook)
}
