import ./cash { Cash }
import ./day { opening_time }
import ./parcel { Customer }
import ./samples { cash_parcel, finish, phone_parcel, rider_with, run_until }

test "a statement accounts for every naira and every parcel" {
  parcels = [
    cash_parcel(:surulere, 6500), phone_parcel(:mushin, 1200), phone_parcel(:isolo, 700),
    cash_parcel(:ikeja, 1900),
  ]
  var customers = parcels.map(it => Customer { payment: it.payment })
  customers[2].payment = none
  var rider = rider_with(Cash { n500: 1 }, parcels)
  rider.route.insert(1, :bank(:yaba))
  var day = Day([rider], [customers])

  // The last door has no change, and asking for a transfer doesn't make that a second stoppage.
  run_until(edit day, opening_time + 200)
  expect day.give(:ask_for_transfer(0))
  finish(edit day)
  expect as_csv(day).lines()[1] == "Tunde,500,6500,4000,0,3000,3000,1200,4,1,1,1,1"
  expect score(day) == Score { accepted: 3, on_time: 2, undelivered: 1, stoppages: 1 }
}

test "each goal is met up to its edge" {
  met = Score { accepted: 20, on_time: 18, undelivered: 0, stoppages: 1 }
  missed = Score { accepted: 20, on_time: 17, undelivered: 1, stoppages: 2 }
  expect Goal.all.all(goal => met.meets(goal) and not missed.meets(goal))
}
