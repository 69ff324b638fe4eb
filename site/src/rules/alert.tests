import ./cash { Cash }
import ./morning { DayNumber, Level, new_day }
import ./parcel { Customer }
import ./samples {
  cash_parcel, honest_day, meet_last, meeting_at, phone_parcel, rider_with, run_until,
}

test "a surprise that uses up the change is heard at once, and so is the stoppage after it" {
  parcels = [phone_parcel(:surulere, 1500), cash_parcel(:mushin, 2500)]
  customers = [
    Customer { payment: :cash(Cash { n1000: 2 }) },
    Customer { payment: parcels[1].payment },
  ]
  var day = Day([rider_with(Cash { n500: 1 }, parcels)], [customers])
  var heard = List<(Int, Bool)>()
  while not day.is_over() {
    before = copy day
    day.tick()
    if alert_between(before, day) is some(alert) { heard.push((day.minute, alert.is_stopped)) }
  }

  expect heard == [(9 * 60 + 15, false), (9 * 60 + 33, true)]
}

test "more trouble is heard for a rider who had some already, and the alert names them" {
  parcels = [phone_parcel(:surulere, 1500), cash_parcel(:mushin, 2500), cash_parcel(:isolo, 1950)]
  var customers = parcels.map(it => Customer { payment: it.payment })
  customers[0].payment = :cash(Cash { n1000: 2 })
  var day = Day([rider_with(Cash {}, []), rider_with(Cash { n500: 1 }, parcels)], [[], customers])
  run_until(edit day, 9 * 60 + 14)
  before = copy day
  day.tick()
  expect (seen(before, 1).trouble_count(), seen(day, 1).trouble_count()) == (1, 2)
  expect alert_between(before, day) == Alert { rider: 1, is_stopped: false }
}

test "when a surprise leaves a partner waiting, the alert names the rider who'll be stuck" {
  parcels = [phone_parcel(:surulere, 1500), cash_parcel(:mushin, 2500)]
  var customers = parcels.map(it => Customer { payment: it.payment })
  customers[0].payment = :cash(Cash { n1000: 2 })
  (waiting, stuck) = (rider_with(Cash {}, []), rider_with(Cash { n500: 1 }, parcels))
  var day = Day(meet_last(waiting, stuck, meeting_at(:isolo)), [[], customers])
  run_until(edit day, 9 * 60 + 14)
  before = copy day
  day.tick()
  expect forecast_for(day.riders, 0, day.minute).is_left_waiting()
  expect alert_between(before, day) == Alert { rider: 1, is_stopped: false }
}

// The first customer's cash brings the limit forward from the third door to the second.
test "trouble that moves to another door is heard, though there's no more of it" {
  parcels = [phone_parcel(:surulere, 4000), cash_parcel(:mushin, 7000), cash_parcel(:isolo, 4000)]
  var customers = parcels.map(it => Customer { payment: it.payment })
  customers[0].payment = :cash(Cash { n1000: 4 })
  var day = Day([rider_with(Cash {}, parcels)], [customers])
  run_until(edit day, 9 * 60 + 14)
  before = copy day
  day.tick()
  expect [before, day].map(it => forecast_for(it.riders, 0, it.minute).first_trouble()?.place)
    == [:isolo, :mushin]
  expect alert_between(before, day) == Alert { rider: 0, is_stopped: false }
}

// The dispatcher reads the look-ahead in the morning and at each pause, and at no other time.
test "a stoppage was always in view at the last pause, unless that customer changed their mind" (
  number: DayNumber,
  level: Level,
) {
  set_time_limit(120s)
  var day = new_day(number, level), last_seen = new_day(number, level)
  while not day.is_over() and day.minute < 13 * 60 {
    before = copy day
    day.tick()
    for report in day.reports[before.reports.size..] {
      :stopped(parcel, _) = report.news else continue
      steps = forecast_for(last_seen.riders, report.rider, last_seen.minute).steps
      expect steps.any(step => step.stop == :door(parcel) and step.is_trouble())
        or day.riders[report.rider].load.parcels[parcel].payment
          != before.riders[report.rider].load.parcels[parcel].payment
    }

    if alert_between(before, day) is not none { last_seen = day }
  }
}

test "with honest customers, the clock pauses only for a stoppage" (
  number: DayNumber,
  level: Level,
) {
  set_time_limit(120s)
  var day = honest_day(new_day(number, level).riders)
  while not day.is_over() and day.minute < 13 * 60 {
    before = copy day
    day.tick()
    if alert_between(before, day) is some(alert) { expect day.riders[alert.rider].is_stopped() }
  }
}
