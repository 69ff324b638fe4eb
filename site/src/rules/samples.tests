// Small, hand-made pieces of a day, for the tests to share.
import ./cash { Cash }
import ./city { Place }
import ./day { Day, Order }
import ./load { Load }
import ./parcel { Customer, Parcel }
import ./plan { Plan }
import ./rider { Rider }
import ./route { Meeting, Stop }
import ./swap { Swap }

pub fn phone_parcel(place: Place, price: Int) -> Parcel {
  Parcel { customer: "Ada", item: "Sandals", place, price, due: 12 * 60, payment: :phone }
}

// The customer pays in ₦1,000 notes.
pub fn cash_parcel(place: Place, price: Int) -> Parcel {
  Parcel { ..phone_parcel(place, price), payment: :cash(Cash { n1000: price.ceil_div(1000) }) }
}

// A rider who may carry ₦10,000, and takes the parcels in the order given.
pub fn rider_with(float: Cash, parcels: [Parcel]) -> Rider {
  route = List.filled_by(parcels.size, index => Stop.door(index))
  Rider { name: "Tunde", load: Load(float, 10_000, parcels), route }
}

// Rider 0's side of a meeting with rider 1.
pub fn meeting_at(place: Place, gives: Cash = Cash {}, gets: Cash = Cash {}) -> Meeting {
  Meeting { place, partner: 1, swap: Swap { gives, gets } }
}

// Riders 0 and 1, with the meeting before their other stops.
pub fn meet_first(take first: Rider, take second: Rider, meeting: Meeting) -> List<Rider> {
  first.route.insert(0, :meeting(meeting))
  second.route.insert(0, :meeting(meeting.mirrored(0)))
  [first, second]
}

// The same, with the meeting after their other stops.
pub fn meet_last(take first: Rider, take second: Rider, meeting: Meeting) -> List<Rider> {
  first.route.push(:meeting(meeting))
  second.route.push(:meeting(meeting.mirrored(0)))
  [first, second]
}

pub fn replan(route: [Stop], rider: Size = 0) -> Order { :replan([Plan { rider, route }]) }

// A day on which every customer does as they said.
pub fn honest_day(riders: [Rider]) -> Day {
  Day(riders, riders.map(rider => rider.load.parcels.map(it => Customer { payment: it.payment })))
}

pub fn run_until(edit day: Day, minute: Int) {
  while day.minute < minute and not day.is_over() { day.tick() }
}

pub fn finish(edit day: Day) { run_until(edit day, 24 * 60) }

// The naira in all the pouches and the safe.
pub fn cash_in_hand(day: Day) -> Int {
  day.safe.notes.total() + day.riders.sum(rider => rider.load.pouch.notes.total())
}
