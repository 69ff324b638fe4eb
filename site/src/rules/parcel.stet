// Parcels, and the people who ordered them.
import ./cash { Cash }
import ./city { Place }

// A cash payment has the very notes that the customer hands over.
pub type Payment = cash(Cash) | phone

pub type Fate = aboard | paid_cash | paid_phone | refused

// All that the dispatcher knows of a parcel. Times are minutes since midnight.
pub data Parcel {
  customer: Text,
  item: Text,
  place: Place,
  price: Size,
  due: Int,
  // This is what the customer has said, until a rider knocks and finds out.
  payment: Payment,
  fate: Fate = :aboard,
  settled_at: Int = 0,
  was_asked_to_transfer: Bool = false,
}

pub fn Parcel.is_delivered(self) -> Bool { @fate is :paid_cash | :paid_phone }

pub fn Parcel.was_on_time(self) -> Bool { @is_delivered() and @settled_at <= @due }

pub fn Parcel.was_late(self) -> Bool { @is_delivered() and not @was_on_time() }

// What will really happen at the door. A customer with no payment refuses the parcel.
pub data Customer { payment: Payment?, can_transfer: Bool = false }
