import ./samples { finish }

test "every day has 28 parcels at different doors, each of which can be paid for" (
  number: DayNumber,
  level: Level,
) {
  parcels = new_day(number, level).riders.flat_map(rider => rider.load.parcels)
  expect Set.of(parcels.map(it => it.place)).size == 28
  expect Set.of(parcels.map(it => it.customer)).size == 28
  for parcel in parcels {
    expect parcel.price + 3000 <= level.limit
    if parcel.payment is :cash(tender) { expect 0 <= tender.total() - parcel.price < 1000 }
  }
}

test "a day's number decides all that happens in it" {
  var first = new_day(5, :market), again = new_day(5, :market), other = new_day(6, :market)
  finish(edit first)
  finish(edit again)
  finish(edit other)
  expect first == again and first != other and first.is_over()
}
