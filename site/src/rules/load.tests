import ./samples { cash_parcel }

test "each parcel ends up in one pile, and only cash reaches the pouch" {
  parcels = [2500, 3000, 4100, 1800].map(price => cash_parcel(:ikeja, price))
  var load = Load(Cash { n500: 1 }, 20_000, parcels)
  expect load.deliver(600, 0, parcels[0].payment) is none
  expect load.deliver(610, 1, :phone) is none
  expect load.deliver(620, 2, parcels[2].payment) == Trouble.no_change(900)
  load.mark_refused(630, 3)
  expect Fate.all.map(fate => load.value_with(fate)) == [4100, 2500, 3000, 1800]
  expect load.pouch.notes == Cash { n1000: 3 }
}

test "a parcel is on time up to its promised minute" {
  var load = Load(Cash {}, 20_000, [cash_parcel(:ikeja, 1000), cash_parcel(:ogba, 1000)])
  expect load.deliver(12 * 60, 0, :phone) is none and load.deliver(12 * 60 + 1, 1, :phone) is none
  expect load.parcels.map(it => it.was_on_time()) == [true, false]
  expect load.parcels.map(it => it.was_late()) == [false, true]
}
