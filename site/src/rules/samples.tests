// Small, hand-made pieces of a day, for the tests to share.
import ./cash { Cash }
import ./city { Place }
import ./parcel { Parcel }

pub fn phone_parcel(place: Place, price: Int) -> Parcel {
  Parcel { customer: "Ada", item: "Sandals", place, price, due: 12 * 60, payment: :phone }
}

// The customer pays in ₦1,000 notes.
pub fn cash_parcel(place: Place, price: Int) -> Parcel {
  Parcel { ..phone_parcel(place, price), payment: :cash(Cash { n1000: price.ceil_div(1000) }) }
}
