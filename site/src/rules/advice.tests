import ./cash { Cash }
import ./day { opening_time }
import ./parcel { Parcel }
import ./samples { cash_parcel, honest_day, rider_with, run_until }

test "a clear route needs no advice" {
  expect advise([rider_with(Cash {}, [cash_parcel(:ikeja, 3000)])], 0, opening_time).is_empty()
}

test "a customer with small notes is visited before the one who needs them" {
  exact = Parcel { ..cash_parcel(:mushin, 1500), payment: :cash(Cash { n1000: 1, n500: 1 }) }
  rider = rider_with(Cash {}, [cash_parcel(:surulere, 2500), exact])
  [only] = advise([rider], 0, opening_time) else panic("one suggestion")
  expect only.plans == [Plan { rider: 0, route: [:door(1), :door(0)] }]
  expect (only.troubles_left, only.extra_minutes, only.extra_late) == (0, 0, 0)
}

test "a deposit is made at the bank that's on the way" {
  rider = rider_with(Cash {}, [cash_parcel(:oshodi, 7000), cash_parcel(:ogba, 6000)])
  [only] = advise([rider], 0, opening_time) else panic("one suggestion")
  expect only.plans == [Plan { rider: 0, route: [:door(0), :bank(:ikeja), :door(1)] }]
  expect (only.remedy, only.extra_minutes) == (:deposit, 12)
}

test "a fix for change brings the deposit that it makes necessary" {
  exact = Parcel { ..cash_parcel(:oshodi, 6500), payment: :cash(Cash { n1000: 6, n500: 1 }) }
  rider = rider_with(Cash {}, [cash_parcel(:ogba, 5500), exact])
  [only] = advise([rider], 0, opening_time) else panic("one suggestion")
  expect only.plans == [Plan { rider: 0, route: [:door(1), :bank(:ikeja), :door(0)] }]
}

test "a parcel that's worth more than the limit is never on a suggested route" {
  var day =
    honest_day([rider_with(Cash {}, [cash_parcel(:surulere, 11_000), cash_parcel(:mushin, 1000)])])
  expect advise(day.riders, 0, day.minute).is_empty()
  run_until(edit day, opening_time + 15)
  expect advise(day.riders, 0, day.minute).map(it => (it.remedy, it.plans[0].route))
    == [(:take_back(0), [:door(1)])]
}
