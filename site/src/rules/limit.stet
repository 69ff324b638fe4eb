// Whether a route keeps its rider within the carrying limit.
//
// This counts naira and not notes, and assumes the worst: that everyone who has said they'll pay
// cash does, whatever change they need, and that a meeting or a call at the hub only ever adds to
// the pouch.
import ./load { Load }
import ./plan { Plan }
import ./pouch { kept_after_deposit }
import ./rider { Rider }
import ./route { Meeting, Stop }

// The most that the rider plans to be carrying after the first `count` stops.
pub spec fn planned_cash(load: Load, route: [Stop], count: Int) -> Int {
  require 0 <= count <= route.size
  decreases count

  if count == 0 { return load.pouch.notes.total() }
  before = planned_cash(load, route, count - 1)
  match route[count - 1] {
    :door(index) => match load.parcels.get(index) {
      some(parcel) if parcel.payment is :cash(_) => before + parcel.price
      else => before
    }
    :bank(_) => min(before, kept_after_deposit)
    :meeting(meeting) =>
      max(before, before - meeting.swap.gives.total() + meeting.swap.gets.total())
    :hub_call(swap) => max(before, before - swap.gives.total() + swap.gets.total())
  }
}

pub spec fn is_within_limit(load: Load, route: [Stop]) -> Bool {
  every count in 0..=route.size { planned_cash(load, route, count) <= load.pouch.limit }
}

// The position of the first stop that could take the pouch over its limit.
pub fn first_breach(load: Load, route: [Stop]) -> Size? {
  claim (result is none) == is_within_limit(load, route)

  var carrying = load.pouch.notes.total()
  for position, stop in route {
    // The running figure follows the definition above, one stop at a time.
    invariant carrying == planned_cash(load, route, position)

    match stop {
      :door(index) => if load.parcels[index].payment != :phone {
        carrying += load.parcels[index].price
      }
      :bank(_) => carrying = min(carrying, kept_after_deposit)
      :meeting(Meeting { swap, .. }) | :hub_call(swap) => carrying += max(0, swap.gain())
    }

    prove carrying == planned_cash(load, route, position + 1)
    if carrying > load.pouch.limit { return position }
  }

  none
}

pub fn are_within_limits(riders: [Rider], plans: [Plan]) -> Bool {
  claim if result {
    every plan in plans { is_within_limit(riders[plan.rider].load, plan.route) }
  }

  plans.all(plan => first_breach(riders[plan.rider].load, plan.route) is none)
}
