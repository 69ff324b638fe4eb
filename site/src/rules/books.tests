import ./cash { Cash }
import ./day { opening_time }
import ./morning { DayNumber, Level, new_day }
import ./parcel { Customer }
import ./rider { Rider }
import ./samples {
  cash_parcel, finish, honest_day, meet_first, meeting_at, phone_parcel, rider_with, run_until,
}

test "a statement accounts for every naira and every parcel" {
  parcels = [
    cash_parcel(:surulere, 6500), phone_parcel(:mushin, 1200), phone_parcel(:isolo, 700),
    cash_parcel(:ikeja, 1900),
  ]
  var customers = parcels.map(it => Customer { payment: it.payment })
  customers[2].payment = none
  var rider = rider_with(Cash { n500: 1 }, parcels)
  rider.route.insert(1, :bank(:yaba))
  var day = Day([rider], [customers])

  // The last door has no change, and asking for a transfer doesn't make that a second stoppage.
  run_until(edit day, opening_time + 200)
  expect day.give(:ask_for_transfer(0))
  finish(edit day)
  expect as_csv(day).lines()[1] == "Tunde,500,6500,4000,0,3000,3000,1200,4,1,1,1,1"
  expect score(day) == Score { accepted: 3, on_time: 2, undelivered: 1, stoppages: 1 }
}

test "the books have a line for each rider and the safe, under a header that names each figure" {
  meeting = meeting_at(:yaba, gives: Cash { n200: 1 }, gets: Cash { n500: 1 })
  tunde = rider_with(Cash { n200: 2 }, [cash_parcel(:surulere, 2500)])
  amaka = Rider { ..rider_with(Cash { n500: 3 }, [phone_parcel(:mushin, 900)]), name: "Amaka" }
  var day = honest_day(meet_first(tunde, amaka, meeting))
  finish(edit day)
  expect as_csv(day).lines() == [
    "rider,opening,collected,deposited,exchanged,expected,counted,paid_by_phone,parcels_loaded,"
      + "parcels_for_cash,parcels_by_phone,parcels_refused,parcels_undelivered",
    "Tunde,400,2500,0,300,3200,3200,0,1,1,0,0,0",
    "Amaka,1500,0,0,-300,1200,1200,900,1,0,1,0,0",
    "Hub safe,2400,0,0,0,2400,2400,0,0,0,0,0,0",
  ]
}

test "any day's books read back as its statements" (number: DayNumber, level: Level) {
  var day = new_day(number, level)
  finish(edit day)
  expect csv.decode<Statement>(as_csv(day), ',')
    == day.riders.map(it => statement_for(it.name, it.load)) + [safe_statement(day.safe)]
}

test "each goal is met up to its edge" {
  met = Score { accepted: 20, on_time: 18, undelivered: 0, stoppages: 1 }
  missed = Score { accepted: 20, on_time: 17, undelivered: 1, stoppages: 2 }
  expect Goal.all.all(goal => met.meets(goal) and not missed.meets(goal))
}

test "the stoppage star needs at least half of the wanted parcels delivered" {
  stars = [(28, 14), (28, 15), (27, 13), (27, 14)].map(((accepted, undelivered)) => {
    Score { accepted, on_time: 0, undelivered, stoppages: 0 }.meets(:keep_moving)
  })

  expect stars == [true, false, true, false]
}
