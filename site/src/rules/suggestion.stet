// What the look-ahead can offer: a fix for a route's trouble, or a deposit to skip.
import ./cash { Cash }
import ./day { Order }
import ./plan { Plan, with_float }
import ./rider { Rider }
import ./swap { Swap }

pub type Remedy =
  | deposit
  | reorder(from: Size, to: Size)
  | meeting
  | call_off_meeting
  | top_up(Cash)
  | hub_call(Cash)
  | cancel_hub_call
  | take_back(parcel: Size)
  | skip_deposit(position: Size)

// The figures compare the plans with the routes that riders have now, and cover all the riders,
// apart from `troubles_left` and `leaves_stopped`, which are only for the one who needs help.
pub data Suggestion {
  remedy: Remedy,
  plans: List<Plan>,
  troubles_left: Int = 0,
  leaves_stopped: Bool = false,
  extra_minutes: Int = 0,
  extra_late: Int = 0,
  // Of the riders that it affects: the parcels that they'd be called in with, and when the last of
  // them would be back at the hub.
  undelivered: Int = 0,
  home_at: Int = 0,
}

// A top-up and its deposits are one order, so they're taken and undone together.
pub fn Suggestion.order(self) -> Order {
  match @remedy {
    :top_up(gets) => :change_float(@plans[0], Swap { gets })
    else => :replan(@plans)
  }
}

// The riders with the pouches that they'd follow the plans with.
pub fn Suggestion.equipped(self, riders: [Rider]) -> List<Rider> {
  // The limit is checked against these, so they have to carry all that the order would give them.
  claim result.size == riders.size and every i in 0..riders.size {
    added = if @remedy is :top_up(notes) and @plans[0].rider == i { notes.total() } else { 0 }
    result[i].load.pouch.notes.total() == riders[i].load.pouch.notes.total() + added
      and result[i].load.pouch.limit == riders[i].load.pouch.limit
      and result[i].load.parcels == riders[i].load.parcels
  }

  match @order() {
    :change_float(plan, swap) => with_float(riders, plan.rider, swap)
    else => riders
  }
}

// A door that the call-in comes before is no better than one where the rider is stopped.
pub fn Suggestion.shortfall(self) -> Int { @troubles_left + @undelivered }

pub fn Suggestion.clears_route(self) -> Bool { @shortfall() == 0 }
