import ./day { Day, Order }
import ./plan { Plan }
import ./samples { honest_day, phone_parcel, rider_with }

// Each rider has one parcel, and may carry ₦10,000.
fn day_with(floats: [Cash]) -> Day {
  honest_day(floats.map(float => rider_with(float, [phone_parcel(:surulere, 900)])))
}

fn float(swap: Swap, rider: Size = 0) -> Order {
  :change_float(Plan { rider, route: [:door(0)] }, swap)
}

test "notes move either way at 09:00, and what's left is the opening cash" {
  var day = day_with([Cash { n1000: 1 }, Cash {}])
  expect day.give(float(Swap { gives: Cash { n1000: 1 }, gets: Cash { n200: 3 } }))
  expect day.give(float(Swap { gets: Cash { n1000: 1 } }, rider: 1))
  day.tick()
  expect day.riders.map(it => it.load.pouch.opening) == [Cash { n200: 3 }, Cash { n1000: 1 }]
  expect day.riders.all(it => it.load.pouch.entries.is_empty())
  expect day.safe == Safe(Cash { n500: 2, n200: 1, n100: 4, n50: 4 })
  expect not day.give(float(Swap { gets: Cash { n50: 1 } }))
}

test "a float can't take a note that isn't there, or go over the limit" {
  var day = day_with([Cash { n1000: 9, n500: 1 }])
  expect not day.give(float(Swap { gets: Cash { n50: 5 } }))
  expect not day.give(float(Swap { gives: Cash { n50: 1 } }))
  expect not day.give(float(Swap { gets: Cash { n50: 1 } }, rider: 1))
  expect not day.give(float(Swap { gets: Cash { n500: 1, n50: 1 } }))
  expect day.give(float(Swap { gets: Cash { n500: 1 } }))
}

test "a float that comes with a route that makes no sense moves no notes" {
  var day = day_with([Cash {}])
  expect not day.give(
    :change_float(Plan { rider: 0, route: [:door(1)] }, Swap { gets: Cash { n50: 1 } })
  )
  expect day == day_with([Cash {}])
}

test "no float can be changed once everyone has been called in, even at 09:00" {
  var day = day_with([Cash {}])
  expect day.give(:replan([Plan { rider: 0, route: [] }]))
  expect not day.give(float(Swap { gets: Cash { n50: 1 } }))
}
