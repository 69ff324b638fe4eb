// What a dispatcher can tell the riders to do, and when each order is taken.
part of day

// A change of float comes with its rider's route, as a heavier pouch may need a deposit.
pub type Order =
  | replan(List<Plan>)
  | ask_for_transfer(rider: Size)
  | sign_off(rider: Size)
  | change_float(plan: Plan, swap: Swap)

pub Order is Json

// Returns false if the order can't be followed. Each kind's own rule stands beside its code, below.
pub fn Day.give(edit self, order: Order) -> Bool {
  claim result or identical(self, old self)
  claim moves_no_money_but_a_float(old self, self, order)

  // Once everyone is home, no order sends anyone out.
  claim if old @is_over() { @is_over() }
  claim match order {
    :replan(plans) => keeps_route_rule(old self, self, plans, result)
    :change_float(plan, swap) => keeps_float_rule(old self, self, plan, swap, result)
    :ask_for_transfer(index) =>
      not result or keeps_transfer_rule(old @riders[index], @riders[index])
    :sign_off(_) => not result or keeps_sign_off_rule(old self)
  }

  match order {
    :replan(plans) => @replan(plans)
    :change_float(plan, swap) => @change_float(plan, swap)
    :ask_for_transfer(index) => @ask_for_transfer(index)
    :sign_off(index) => @sign_off(index)
  }
}

// Only a change of float moves money by itself. Otherwise that takes a stop.
spec fn moves_no_money_but_a_float(before: Day, after: Day, order: Order) -> Bool {
  (order is :change_float(_, _) or identical(after.safe, before.safe))
    and every i in 0..after.riders.size {
      (order is :change_float(plan, _) and plan.rider == i)
        or identical(after.riders[i].load.pouch, before.riders[i].load.pouch)
    }
}

pub fn Day.takes_new_routes(self) -> Bool {
  claim result
    == (@minute < 17 * 60
      and any rider in @riders { rider.activity != :at_hub or not rider.route.is_empty() })

  @minute < cutoff_time and not @is_over()
}

fn Day.replan(edit self, plans: [Plan]) -> Bool {
  if not @takes_new_routes() { return false }
  after = replanned(@riders, plans) else return false
  if left_after_calls(@safe.notes, after) is none { return false }
  @riders = after
  true
}

// New routes are taken whenever they're sound, the safe has their notes and the day is still open.
spec fn keeps_route_rule(before: Day, after: Day, plans: [Plan], is_taken: Bool) -> Bool {
  match with_plans(before.riders, plans) {
    some(riders)
      if are_sound(riders)
        and covers_calls(before.safe.notes, riders)
        and before.takes_new_routes() => is_taken and identical(after.riders, riders)
    else => not is_taken
  }
}

pub fn Day.takes_new_floats(self) -> Bool {
  claim result == (@minute == 9 * 60 and @takes_new_routes())

  @minute == opening_time and @takes_new_routes()
}

pub fn Day.can_change_float(self, index: Size, swap: Swap) -> Bool {
  // Any notes can move, if they're in the pouch or free in the safe, and the pouch has room.
  claim result
    == (@takes_new_floats()
      and @riders.get(index) is some(rider)
      and rider.load.pouch.notes.holds(swap.gives)
      and rider.load.pouch.notes.total() - swap.gives.total() + swap.gets.total()
        <= rider.load.pouch.limit
      and every note: Note {
        swap.gets.count(note) + promised_to(@riders, note) <= @safe.notes.count(note)
      })

  @takes_new_floats()
    and index < @riders.size
    and @free_notes().holds(swap.gets)
    and @riders[index].load.can_exchange(swap)
}

fn Day.change_float(edit self, plan: Plan, swap: Swap) -> Bool {
  if not @can_change_float(plan.rider, swap) { return false }
  after = replanned(with_float(@riders, plan.rider, swap), [plan]) else return false
  notes = swap.mirrored().applied_to(@safe.notes)
  if left_after_calls(notes, after) is none { return false }
  @riders = after
  @safe = Safe(notes)
  true
}

// A float changes only when it may, in no time, and by just the notes that the safe gives and
// takes. A change that may be made is never refused, if it leaves the route alone.
spec fn keeps_float_rule(before: Day, after: Day, plan: Plan, swap: Swap, is_taken: Bool) -> Bool {
  may_change = before.can_change_float(plan.rider, swap)
  if not is_taken {
    return not (may_change and plan.route == before.riders[plan.rider].route)
  }

  may_change and after.minute == before.minute and every note: Note {
    gain = swap.gets.count(note) - swap.gives.count(note)
    after.riders[plan.rider].load.pouch.notes.count(note)
        == before.riders[plan.rider].load.pouch.notes.count(note) + gain
      and after.safe.notes.count(note) == before.safe.notes.count(note) - gain
  }
}

pub const minutes_for_transfer = 15

fn Day.ask_for_transfer(edit self, index: Size) -> Bool {
  if index >= @riders.size { return false }
  parcel = @riders[index].transfer_to_ask_for() else return false
  @riders[index].load.mark_asked_to_transfer(parcel)
  @riders[index].activity = :awaiting_transfer(parcel)
  @riders[index].busy_until = @minute + minutes_for_transfer
  true
}

// A customer is asked for a transfer once at most, and while the rider is stopped at their door.
spec fn keeps_transfer_rule(before: Rider, after: Rider) -> Bool {
  before.activity is :stopped(parcel, _)
    and before.route.first() == Stop.door(parcel)
    and not before.load.parcels[parcel].was_asked_to_transfer
    and after.load.parcels[parcel].was_asked_to_transfer
}

fn Day.sign_off(edit self, index: Size) -> Bool {
  if index >= @riders.size or @riders[index].is_signed_off or not @is_over() { return false }
  @riders[index].is_signed_off = true
  true
}

// A pouch is counted only once everyone is home.
spec fn keeps_sign_off_rule(before: Day) -> Bool { before.is_over() }
