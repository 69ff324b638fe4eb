import ./day { Day, Order, cutoff_time, opening_time }
import ./morning { DayNumber, Level, new_day }
import ./moves { Moves, play }
import ./plan { Plan }
import ./route { Stop }
import ./samples { cash_parcel, finish, honest_day, phone_parcel, replan, rider_with, run_until }
import ./swap { Swap }

// Each rider has one parcel, and may carry ₦10,000.
fn day_with(floats: [Cash]) -> Day {
  honest_day(floats.map(float => rider_with(float, [phone_parcel(:surulere, 900)])))
}

fn float(swap: Swap, rider: Size = 0) -> Order {
  :change_float(Plan { rider, route: [:door(0)] }, swap)
}

test "notes move either way at 09:00, and what's left is the opening cash" {
  var day = day_with([Cash { n1000: 1 }, Cash {}])
  expect day.give(float(Swap { gives: Cash { n1000: 1 }, gets: Cash { n200: 3 } }))
  expect day.give(float(Swap { gets: Cash { n1000: 1 } }, rider: 1))
  day.tick()
  expect day.riders.map(it => it.load.pouch.opening) == [Cash { n200: 3 }, Cash { n1000: 1 }]
  expect day.riders.all(it => it.load.pouch.entries.is_empty())
  expect day.safe == Safe(Cash { n500: 2, n200: 1, n100: 4, n50: 4 })
  expect not day.give(float(Swap { gets: Cash { n50: 1 } }))
}

test "a float can't take a note that isn't there, or go over the limit" {
  var day = day_with([Cash { n1000: 9, n500: 1 }])
  expect not day.give(float(Swap { gets: Cash { n50: 5 } }))
  expect not day.give(float(Swap { gives: Cash { n50: 1 } }))
  expect not day.give(float(Swap { gets: Cash { n50: 1 } }, rider: 1))
  expect not day.give(float(Swap { gets: Cash { n500: 1, n50: 1 } }))
  expect day.give(float(Swap { gets: Cash { n500: 1 } }))
}

test "a float that comes with a route that makes no sense moves no notes" {
  var day = day_with([Cash {}])
  expect not day.give(
    :change_float(Plan { rider: 0, route: [:door(1)] }, Swap { gets: Cash { n50: 1 } })
  )
  expect day == day_with([Cash {}])
}

test "no float can be changed once everyone has been called in, even at 09:00" {
  var day = day_with([Cash {}])
  expect day.give(replan([]))
  expect not day.give(float(Swap { gets: Cash { n50: 1 } }))
}

fn taking(gets: Cash) -> Stop { :hub_call(Swap { gets }) }

// Surulere is 14 minutes from the hub.
test "a call takes four minutes, and the safe's side mirrors the pouch's" {
  swap = Swap { gives: Cash { n1000: 1 }, gets: Cash { n200: 2 } }
  var day = day_with([Cash { n1000: 1 }])
  expect day.give(replan([:door(0), :hub_call(swap)]))
  finish(edit day)
  expect day.reports[1..].map(it => (it.minute - opening_time, it.news))
    == [(37, :called_at_hub(swap)), (41, :home)]
  expect day.riders[0].load.pouch.notes == Cash { n200: 2 }
  expect day.free_notes() == Cash { n1000: 1, n500: 2, n200: 2, n100: 4, n50: 4 }
  expect (day.riders[0].load.pouch.exchanged, day.safe.exchanged) == (-600, 600)
}

test "a route has one call at most, and either side may be empty, but not both" {
  var day = day_with([Cash { n1000: 1 }])
  expect not day.give(replan([:hub_call(Swap {})]))
  expect not day.give(replan([taking(Cash { n50: 1 }), taking(Cash { n100: 1 })]))
  expect day.give(replan([taking(Cash { n50: 1 })]))
  expect day.give(replan([:hub_call(Swap { gives: Cash { n1000: 1 } })]))
}

test "notes that are set aside can't go to a float or another call, until the call is removed" {
  var day = day_with([Cash {}, Cash {}])
  expect day.give(replan([:door(0), taking(Cash { n200: 3 })]))
  expect not day.give(replan([taking(Cash { n200: 2 })], rider: 1))
  expect not day.give(float(Swap { gets: Cash { n200: 2 } }, rider: 1))
  expect day.give(replan([taking(Cash { n200: 3 }), :door(0)]))
  expect day.give(replan([:door(0)]))
  expect day.give(replan([taking(Cash { n200: 4 })], rider: 1))
}

test "a saved order that asks for more notes than could ever be counted is only refused" {
  var day = day_with([Cash {}, Cash {}])
  route: List<Stop> = [taking(Cash { n50: 1_000_000 })]
  expect not day.give(:replan([Plan { rider: 0, route }, Plan { rider: 1, route }]))
}

test "notes to be handed in aren't free until they arrive" {
  var day = day_with([Cash { n1000: 1 }, Cash {}])
  wanted = replan([taking(Cash { n1000: 1 })], rider: 1)
  expect day.give(replan([:hub_call(Swap { gives: Cash { n1000: 1 } })]))
  expect not day.give(wanted)
  day.tick()
  expect day.give(wanted)
}

test "two riders who call in the same minute each get their own notes" {
  var day = day_with([Cash {}, Cash {}])
  expect day.give(replan([taking(Cash { n50: 3 })]))
  expect day.give(replan([taking(Cash { n50: 1 })], rider: 1))
  day.tick()
  expect day.riders.map(it => it.load.pouch.notes.n50) == [3, 1] and day.safe.notes.n50 == 0
}

test "a rider who lacks the notes, or the room, moves nothing, and the notes are freed" {
  swap = each(
    Swap { gives: Cash { n100: 1 }, gets: Cash { n50: 2 } },
    Swap { gives: Cash { n500: 1 }, gets: Cash { n500: 2, n50: 1 } },
  )

  var day = day_with([Cash { n1000: 9, n500: 1 }])
  expect day.give(replan([:hub_call(swap)]))
  day.tick()
  expect day.reports.map(it => it.news) == [:hub_call_failed]
  expect day.riders[0].load.pouch.entries.is_empty() and day.free_notes() == starting_notes
}

test "the call-in frees the notes of a rider who never got to the hub" {
  var day = honest_day([rider_with(Cash {}, [cash_parcel(:surulere, 2500)])])
  expect day.give(replan([:door(0), taking(Cash { n500: 2 })]))
  run_until(edit day, cutoff_time - 1)
  expect day.free_notes().n500 == 0
  finish(edit day)
  expect day.free_notes() == starting_notes
}

test "whatever the dispatcher does, the safe's notes are its opening ones and those in the books" (
  number: DayNumber,
  level: Level,
  moves: Moves,
) {
  set_time_limit(120s)
  var day = new_day(number, level)
  play(edit day, moves)
  finish(edit day)
  lines =
    day.riders.flat_map(it => it.load.pouch.entries).filter(it => it.reason == :exchange(:safe))
  expect lines.size == day.reports.count(it => it.news is :called_at_hub(_))
  for note in Note.all {
    expect day.free_notes().count(note)
      == day.safe.opening.count(note) + lines.sum(it => it.gave.count(note) - it.took.count(note))
  }
}
