import ./cash { Cash }
import ./day { opening_time }
import ./forecast { forecast_for }
import ./samples { cash_parcel, rider_with }
import ./swap { Swap }

test "a door with no change still counts toward the limit of a planned route" {
  rider = rider_with(Cash {}, [cash_parcel(:surulere, 6500), cash_parcel(:mushin, 4000)])
  expect forecast_for([rider], 0, opening_time).steps.all(step => not step.is_over_limit())
  expect first_breach(rider.load, rider.route) == 1
  expect first_breach(rider.load, [:door(0), :bank(:yaba), :door(1)]) is none
}

test "a call counts toward the limit of a planned route, but never lightens it" {
  load =
    rider_with(Cash { n1000: 4 }, [cash_parcel(:surulere, 6000), cash_parcel(:mushin, 50)]).load
  expect first_breach(load, [:hub_call(Swap { gets: Cash { n50: 1 } }), :door(0)]) == 1
  expect first_breach(load, [:hub_call(Swap { gives: Cash { n1000: 4 } }), :door(0), :door(1)]) == 2
}
