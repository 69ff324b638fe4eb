import ./day { Day, cutoff_time, opening_time }
import ./morning { DayNumber, Level, new_day }
import ./moves { Appointment, Moves, arrange, play }
import ./samples {
  cash_parcel, finish, honest_day, meet_last, meeting_at, phone_parcel, rider_with, run_until,
}
import ./swap { Swap }

test "the look-ahead sees one door use up the next one's change" {
  parcels = [cash_parcel(:surulere, 1500), phone_parcel(:mushin, 9000), cash_parcel(:isolo, 2500)]
  seen = forecast_for([rider_with(Cash { n500: 1 }, parcels)], 0, opening_time)
  expect seen.steps.map(it => it.outlook)
    == [:fine(Cash { n500: 1 }), :fine(Cash {}), :trouble(:no_change(500))]
  expect seen.steps.map(it => it.minute - opening_time) == [15, 33, 55]
}

test "both riders are warned of a meeting that one of them can't afford" {
  helper = rider_with(Cash { n500: 1 }, [cash_parcel(:surulere, 1500)])
  riders = meet_last(rider_with(Cash {}, []), helper, meeting_at(:mushin, gets: Cash { n500: 1 }))
  for index in 0..2 {
    step = forecast_for(riders, index, opening_time).first_trouble()
    expect step?.outlook == :exchange_fails and step?.minute == opening_time + 33
  }
}

test "with honest customers, the day goes as forecast up to the first trouble" (
  number: DayNumber,
  level: Level,
) {
  var day = honest_day(new_day(number, level).riders)
  forecasts = List.filled_by(4, index => forecast_for(day.riders, index, day.minute))
  finish(edit day)
  for index, seen in forecasts {
    reports = day.reports.filter(it => it.rider == index)
    served = seen.steps.find_where(step => step.is_trouble()) else seen.steps.size
    for i in 0..served { expect reports[i].minute == seen.steps[i].minute }
    if served > 0 {
      expect day.riders[index].load.pouch.notes == seen.steps[served - 1].notes
    }

    match seen.first_trouble()?.outlook {
      some(:trouble(trouble)) => expect reports[served].news == :stopped(served, trouble)
      else => expect reports[served].minute == seen.home_at
    }
  }
}

test "a rider waits for a partner who's stuck on the way, and both are warned" {
  helper = rider_with(Cash {}, [cash_parcel(:surulere, 1500)])
  var day = honest_day(meet_last(rider_with(Cash {}, []), helper, meeting_at(:mushin)))
  expect [0, 1].map(index => forecast_for(day.riders, index, day.minute).trouble_count()) == [1, 1]
  run_until(edit day, cutoff_time - 1)
  expect day.riders.map(it => it.activity) == [:awaiting_partner, :stopped(0, :no_change(500))]
}

test "the forecast also holds in mid-route, and through deposits, meetings and calls" (
  number: DayNumber,
  level: Level,
  moves: Moves,
) {
  set_time_limit(120s)
  var day = honest_day(new_day(number, level).riders)
  play(edit day, moves)
  expect_forecasts_to_hold(day)
}

test "the forecast holds for a meeting anywhere on two routes" (
  number: DayNumber,
  level: Level,
  appointment: Appointment,
) {
  var day = honest_day(new_day(number, level).riders)
  arrange(edit day, appointment)
  expect_forecasts_to_hold(day)
}

// Each rider makes every stop before their first warning, at its minute and with its notes.
fn expect_forecasts_to_hold(take day: Day) {
  forecasts = List.filled_by(4, index => forecast_for(day.riders, index, day.minute))
  var made = List.filled(4, List<(Int, Cash)>())
  while not day.is_over() and day.minute + 1 < cutoff_time {
    before = day.riders.map(it => it.route.size)
    day.tick()
    for index, rider in day.riders {
      if rider.route.size < before[index] { made[index].push((day.minute, rider.load.pouch.notes)) }
    }
  }

  for index, seen in forecasts {
    for position, step in seen.steps {
      if step.is_trouble() or step.minute >= cutoff_time { break }
      expect made[index].get(position) == (step.minute, step.notes)
    }
  }
}

// Surulere is 14 minutes from the hub, and the parcel is due at noon.
test "a parcel is forecast to be late only after its promised minute" {
  riders = [rider_with(Cash {}, [phone_parcel(:surulere, 900)])]
  expect [705, 706].map(now => forecast_for(riders, 0, now).late_count()) == [0, 1]
}

test "a parcel is forecast to be undelivered just when the call-in gets there first" {
  for (now, undelivered) in [(cutoff_time - 16, 0), (cutoff_time - 15, 1)] {
    rider = Rider { ..rider_with(Cash {}, [phone_parcel(:surulere, 900)]), busy_until: now + 1 }
    var day = honest_day([rider])
    expect forecast_for(day.riders, 0, day.minute).undelivered_count() == undelivered
    finish(edit day)
    expect day.riders[0].load.count_with(:aboard) == undelivered
  }
}

test "a call that will fail is warned of, but leaves no partner waiting" {
  idle = rider_with(Cash {}, [])
  caller = Rider { ..idle, route: [:hub_call(Swap { gives: Cash { n50: 1 } })] }
  riders = meet_last(idle, caller, meeting_at(:mushin))
  expect [0, 1].map(index => forecast_for(riders, index, opening_time).first_trouble()?.outlook)
    == [none, :exchange_fails]
  expect_forecasts_to_hold(honest_day(riders + [idle, idle]))
}

test "of two plans for one rider, the look-ahead goes by the one that the order would keep" {
  var day = honest_day([rider_with(Cash {}, [phone_parcel(:surulere, 900)])])
  plans: List<Plan> = [Plan { rider: 0, route: [] }, Plan { rider: 0, route: [:bank(:ikeja)] }]
  seen = forecast_for(day.riders, 0, day.minute, plans: plans)
  expect day.give(:replan(plans)) and day.riders[0].route == [:bank(:ikeja)]
  expect seen == forecast_for(day.riders, 0, day.minute)
}
