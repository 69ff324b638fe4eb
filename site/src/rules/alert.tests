import ./cash { Cash }
import ./parcel { Customer }
import ./samples { cash_parcel, phone_parcel, rider_with }

test "a surprise that uses up the change is heard at once, and so is the stoppage after it" {
  parcels = [phone_parcel(:surulere, 1500), cash_parcel(:mushin, 2500)]
  customers = [
    Customer { payment: :cash(Cash { n1000: 2 }) },
    Customer { payment: parcels[1].payment },
  ]
  var day = Day([rider_with(Cash { n500: 1 }, parcels)], [customers])
  var heard = List<(Int, Bool)>()
  while not day.is_over() {
    before = copy day
    day.tick()
    if alert_between(before, day) is some(alert) { heard.push((day.minute, alert.is_stopped)) }
  }

  expect heard == [(9 * 60 + 15, false), (9 * 60 + 33, true)]
}
