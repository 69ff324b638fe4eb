import ./cash { Cash }
import ./samples { cash_parcel, finish, honest_day, phone_parcel, rider_with, run_until }

// Surulere is 14 minutes from the hub, and Mushin is 10 from there and 15 from the hub.
test "a rider goes from door to door, and home" {
  parcels = [cash_parcel(:surulere, 2500), phone_parcel(:mushin, 4000)]
  var day = honest_day([rider_with(Cash { n500: 1 }, parcels)])
  finish(edit day)
  expect day.reports.map(it => it.minute - opening_time) == [15, 33, 56]
  expect day.reports.map(it => it.news) == [:delivered(0, false), :delivered(1, false), :home]
  expect day.riders[0].load.pouch.notes == Cash { n1000: 3 }
}

test "customers may do something other than they said" {
  parcels = [cash_parcel(:surulere, 2500), phone_parcel(:mushin, 4000)]
  customers = [Customer { payment: none }, Customer { payment: :cash(Cash { n500: 8 }) }]
  var day = Day([rider_with(Cash {}, parcels)], [customers])
  finish(edit day)
  expect day.reports.map(it => it.news) == [:refused(0), :delivered(1, true), :home]
  expect day.riders[0].load.pouch.notes == Cash { n500: 8 }
}

test "a rider with no change says so once, and stays until the cutoff" {
  var day = honest_day([rider_with(Cash { n200: 3 }, [cash_parcel(:surulere, 2500)])])
  run_until(edit day, cutoff_time - 1)
  expect day.riders[0].is_stopped()
  finish(edit day)
  expect day.reports.map(it => it.news) == [:stopped(0, :no_change(500)), :home]
  expect day.minute == cutoff_time + 14
}

test "too much cash stops a route, unless there's a deposit first" {
  var rider = rider_with(Cash {}, [cash_parcel(:surulere, 7000), cash_parcel(:mushin, 4000)])
  var day = honest_day([rider])
  finish(edit day)
  expect day.reports[1].news == :stopped(1, :over_limit(11_000))

  rider.route.insert(1, :bank(:mile_2))
  day = honest_day([rider])
  finish(edit day)
  expect day.reports[1].news == :deposited(:mile_2, 4000)
  expect day.riders[0].load.pouch.notes == Cash { n1000: 7 }
}

fn day_with_meeting(helper_float: Cash) -> Day {
  meeting = Meeting { place: :mushin, partner: 1, gives: Cash { n1000: 1 }, gets: Cash { n500: 2 } }
  var asker = rider_with(Cash { n1000: 1 }, [])
  var helper = rider_with(helper_float, [phone_parcel(:surulere, 900)])
  asker.route.push(:meeting(meeting))
  helper.route.push(:meeting(meeting.mirrored(0)))
  honest_day([asker, helper])
}

test "the first rider at a meeting waits for the second, and they swap once" {
  var day = day_with_meeting(Cash { n500: 4 })
  run_until(edit day, opening_time + 32)
  expect day.riders[0].activity == :awaiting_partner
  finish(edit day)
  expect day.reports.filter(it => it.news is :exchanged(_)).map(it => it.minute) == [573]
  expect day.riders.map(it => it.load.pouch.notes) == [Cash { n500: 2 }, Cash { n1000: 1, n500: 2 }]
}

test "if one rider lacks the agreed notes, nothing changes hands" {
  var day = day_with_meeting(Cash { n500: 1 })
  finish(edit day)
  expect day.reports.any(it => it.news is :exchange_failed(_))
  expect day.riders.map(it => it.load.pouch.notes) == [Cash { n1000: 1 }, Cash { n500: 1 }]
}
