import ./cash { Cash }
import ./parcel { Payment }
import ./plan { without_stop }
import ./samples {
  cash_parcel, finish, honest_day, meet_last, meeting_at, phone_parcel, replan, rider_with,
  run_until,
}

// Surulere is 14 minutes from the hub, and Mushin is 10 from there and 15 from the hub.
test "a rider goes from door to door, and home" {
  parcels = [cash_parcel(:surulere, 2500), phone_parcel(:mushin, 4000)]
  var day = honest_day([rider_with(Cash { n500: 1 }, parcels)])
  finish(edit day)
  expect day.reports.map(it => it.minute - opening_time) == [15, 33, 56]
  expect day.reports.map(it => it.news) == [:delivered(0, false), :delivered(1, false), :home]
  expect day.riders[0].load.pouch.notes == Cash { n1000: 3 }
}

test "customers may do something other than they said" {
  parcels = [cash_parcel(:surulere, 2500), phone_parcel(:mushin, 4000)]
  customers = [Customer { payment: none }, Customer { payment: :cash(Cash { n500: 8 }) }]
  var day = Day([rider_with(Cash {}, parcels)], [customers])
  finish(edit day)
  expect day.reports.map(it => it.news) == [:refused(0), :delivered(1, true), :home]
  expect day.riders[0].load.pouch.notes == Cash { n500: 8 }
}

test "a rider with no change says so once, and stays until the cutoff" {
  var day = honest_day([rider_with(Cash { n200: 3 }, [cash_parcel(:surulere, 2500)])])
  run_until(edit day, cutoff_time - 1)
  expect day.riders[0].is_stopped()
  finish(edit day)
  expect day.reports.map(it => it.news) == [:stopped(0, :no_change(500)), :home]
  expect day.minute == cutoff_time + 14
}

test "too much cash stops a route, unless there's a deposit first" {
  var rider = rider_with(Cash {}, [cash_parcel(:surulere, 7000), cash_parcel(:mushin, 4000)])
  var day = honest_day([rider])
  finish(edit day)
  expect day.reports[1].news == :stopped(1, :over_limit(11_000))

  rider.route.insert(1, :bank(:mile_2))
  day = honest_day([rider])
  finish(edit day)
  expect day.reports[1].news == :deposited(:mile_2, 4000)
  expect day.riders[0].load.pouch.notes == Cash { n1000: 7 }
}

fn day_with_meeting(helper_float: Cash) -> Day {
  meeting = meeting_at(:mushin, gives: Cash { n1000: 1 }, gets: Cash { n500: 2 })
  helper = rider_with(helper_float, [phone_parcel(:surulere, 900)])
  honest_day(meet_last(rider_with(Cash { n1000: 1 }, []), helper, meeting))
}

test "the first rider at a meeting waits for the second, and they swap once" {
  var day = day_with_meeting(Cash { n500: 4 })
  run_until(edit day, opening_time + 32)
  expect day.riders[0].activity == :awaiting_partner
  finish(edit day)
  expect day.reports.filter(it => it.news is :exchanged(_)).map(it => it.minute) == [573]
  expect day.riders.map(it => it.load.pouch.notes) == [Cash { n500: 2 }, Cash { n1000: 1, n500: 2 }]
}

test "if one rider lacks the agreed notes, nothing changes hands" {
  var day = day_with_meeting(Cash { n500: 1 })
  finish(edit day)
  expect day.reports.any(it => it.news is :exchange_failed(_))
  expect day.riders.map(it => it.load.pouch.notes) == [Cash { n1000: 1 }, Cash { n500: 1 }]
}

fn stuck_day(can_transfer: Bool) -> Day {
  parcels = [cash_parcel(:surulere, 2500), phone_parcel(:mushin, 900)]
  customers = parcels.map(it => Customer { payment: it.payment, can_transfer })
  var day = Day([rider_with(Cash {}, parcels)], [customers])
  run_until(edit day, opening_time + 20)
  day
}

test "a transfer frees a stuck rider" {
  var day = stuck_day(true)
  expect day.give(:ask_for_transfer(0)) and not day.give(:ask_for_transfer(0))
  finish(edit day)
  expect day.riders[0].load.parcels.map(it => it.fate) == [:paid_phone, :paid_phone]
  expect day.riders[0].load.parcels[0].settled_at == opening_time + 35
}

test "a customer who can't transfer isn't asked again" {
  var day = stuck_day(false)
  expect day.give(:ask_for_transfer(0))
  run_until(edit day, opening_time + 35)
  expect day.riders[0].is_stopped() and not day.give(:ask_for_transfer(0))
}

test "a meeting at the same door waits for a transfer that's under way" {
  parcel = cash_parcel(:surulere, 2500)
  customer = Customer { payment: parcel.payment, can_transfer: true }
  var day = Day([rider_with(Cash {}, []), rider_with(Cash {}, [parcel])], [[], [customer]])
  run_until(edit day, opening_time + 20)
  meeting = meeting_at(:surulere)
  expect day.give(:ask_for_transfer(1)) and day.give(meeting_order(meeting, meeting.mirrored(0)))
  finish(edit day)
  expect day.reports[1..3].map(it => (it.minute - opening_time, it.news))
    == [(35, :delivered(0, true)), (35, :exchanged(meeting.mirrored(0)))]
}

test "two riders who are each stopped at their first door make two stoppages" {
  var day = honest_day(List.filled(2, rider_with(Cash {}, [cash_parcel(:surulere, 2500)])))
  finish(edit day)
  expect day.stoppage_count() == 2
}

test "a parcel that's left off the route comes back to the hub" {
  var day = stuck_day(false)
  expect day.give(replan([:door(1)]))
  finish(edit day)
  expect day.riders[0].load.parcels.map(it => it.fate) == [:aboard, :paid_phone]
}

test "routes that make no sense are refused" {
  var day = stuck_day(false)
  alone = Meeting { ..meeting_at(:yaba), partner: 0 }
  expect not day.give(replan([:door(1), :door(1)]))
  expect not day.give(replan([:door(2)]))
  expect not day.give(replan([:bank(:agege)]))
  expect not day.give(replan([:meeting(alone)]))
  expect not day.give(replan([], rider: 1))
  expect not day.give(:ask_for_transfer(1))
}

test "a parcel that's been paid for or refused can't go back on a route" {
  parcels = [cash_parcel(:surulere, 2000), phone_parcel(:mushin, 900), phone_parcel(:ikeja, 900)]
  payment = each<Payment?>(parcels[0].payment, Payment.phone, none)
  var day = Day([rider_with(Cash {}, parcels)], [parcels.map(_ => Customer { payment })])
  run_until(edit day, opening_time + 20)
  expect day.riders[0].load.parcels[0].fate != :aboard
  expect not day.give(replan([:door(1), :door(0)]))
  expect day.give(replan([:door(2), :door(1)]))
  expect day.riders[0].route == [:door(2), :door(1)]
}

fn meeting_order(first: Meeting, second: Meeting) -> Order {
  :replan([
    Plan { rider: 0, route: [:meeting(first)] },
    Plan { rider: 1, route: [:meeting(second)] },
  ])
}

test "a meeting is refused unless both sides agree on who, where and which notes" {
  var day = honest_day(List.filled(3, rider_with(Cash {}, [phone_parcel(:ikeja, 900)])))
  mine = meeting_at(:mushin, gives: Cash { n1000: 1 }, gets: Cash { n500: 2 })
  swap = Swap { gives: Cash { n500: 2 }, gets: Cash { n1000: 1 } }
  theirs = Meeting { place: :mushin, partner: 0, swap }
  for wrong in [
    Meeting { ..theirs, partner: 2 },
    Meeting { ..theirs, partner: 3 },
    Meeting { ..theirs, place: :isolo },
    // These are worth the same as the agreed notes.
    Meeting { ..theirs, swap: Swap { ..swap, gives: Cash { n200: 5 } } },
    Meeting { ..theirs, swap: Swap { ..swap, gets: Cash { n500: 2 } } },
    Meeting { ..mine, partner: 0 },
  ] {
    expect not day.give(meeting_order(mine, wrong))
  }

  expect day.give(meeting_order(mine, theirs))
  expect not day.give(replan([:meeting(mine), :meeting(mine)]))
}

test "a meeting can only be called off for both riders" {
  var day = day_with_meeting(Cash {})
  expect not day.give(replan([]))
  expect day.give(:replan(without_stop(day.riders, 0, 0)))
  expect day.riders.map(it => it.route.size) == [0, 1]
}

test "a rider is signed off once, after everyone is home" {
  var day = stuck_day(false)
  expect not day.give(:sign_off(0))
  finish(edit day)
  expect not day.is_closed() and not day.give(replan([:door(1)]))
  expect day.give(:sign_off(0)) and not day.give(:sign_off(0))
  expect day.is_closed()
}
