// What a dispatcher can tell the riders to do, and when each order is taken.
part of day

// A change of float comes with its rider's route, as a heavier pouch may need a deposit.
pub type Order =
  | replan(List<Plan>)
  | ask_for_transfer(rider: Size)
  | sign_off(rider: Size)
  | change_float(plan: Plan, swap: Swap)

pub Order is Json

// Returns false if the order can't be followed.
pub fn Day.give(edit self, order: Order) -> Bool {
  claim result or identical(self, old self)

  // Only a change of float moves money by itself. Otherwise that takes a stop.
  claim order is :change_float(_, _) or identical(@safe, old @safe)
  claim every i in 0..@riders.size {
    (order is :change_float(plan, _) and plan.rider == i)
      or identical(@riders[i].load.pouch, old @riders[i].load.pouch)
  }

  // A float changes only when it may, in no time, and by just the notes that the safe gives and
  // takes.
  claim if result and order is :change_float(plan, swap) {
    (old self).can_change_float(plan.rider, swap) and @minute == old @minute and every note: Note {
      gain = swap.gets.count(note) - swap.gives.count(note)
      @riders[plan.rider].load.pouch.notes.count(note)
          == old @riders[plan.rider].load.pouch.notes.count(note) + gain
        and @safe.notes.count(note) == old @safe.notes.count(note) - gain
    }
  }

  // One that may be made is never refused, if it leaves the route alone.
  claim if order is :change_float(plan, swap)
      and (old self).can_change_float(plan.rider, swap)
      and plan.route == old @riders[plan.rider].route {
    result
  }

  // New routes are taken whenever they're sound, the safe has their notes and the day is still
  // open.
  claim if order is :replan(plans) {
    match with_plans(old @riders, plans) {
      some(after)
        if are_sound(after) and covers_calls(old @safe.notes, after) and old @takes_new_routes() =>
          result and identical(@riders, after)
      else => not result
    }
  }

  // A customer is asked for a transfer once at most, and while the rider is stopped at their door.
  claim if result and order is :ask_for_transfer(index) {
    old @riders[index].activity is :stopped(parcel, _)
      and old @riders[index].route.first() == Stop.door(parcel)
      and not old @riders[index].load.parcels[parcel].was_asked_to_transfer
      and @riders[index].load.parcels[parcel].was_asked_to_transfer
  }

  // A pouch is counted only once everyone is home, and from then on no order sends anyone out.
  claim if result and order is :sign_off(_) { old @is_over() }
  claim if old @is_over() { @is_over() }

  match order {
    :replan(plans) => {
      if not @takes_new_routes() { return false }
      after = replanned(@riders, plans) else return false
      if left_after_calls(@safe.notes, after) is none { return false }
      @riders = after
    }
    :ask_for_transfer(index) => {
      if index >= @riders.size { return false }
      parcel = @riders[index].transfer_to_ask_for() else return false
      @riders[index].load.mark_asked_to_transfer(parcel)
      @riders[index].activity = :awaiting_transfer(parcel)
      @riders[index].busy_until = @minute + minutes_for_transfer
    }
    :sign_off(index) => {
      if index >= @riders.size or @riders[index].is_signed_off or not @is_over() { return false }
      @riders[index].is_signed_off = true
    }
    :change_float(plan, swap) => {
      if not @can_change_float(plan.rider, swap) { return false }
      after = replanned(with_float(@riders, plan.rider, swap), [plan]) else return false
      notes = swap.mirrored().applied_to(@safe.notes)
      if left_after_calls(notes, after) is none { return false }
      @riders = after
      @safe = Safe(notes)
    }
  }

  true
}

pub fn Day.takes_new_routes(self) -> Bool {
  claim result
    == (@minute < 17 * 60
      and any rider in @riders { rider.activity != :at_hub or not rider.route.is_empty() })

  @minute < cutoff_time and not @is_over()
}

pub fn Day.takes_new_floats(self) -> Bool {
  claim result == (@minute == 9 * 60 and @takes_new_routes())

  @minute == opening_time and @takes_new_routes()
}

pub fn Day.can_change_float(self, index: Size, swap: Swap) -> Bool {
  // Any notes can move, if they're in the pouch or free in the safe, and the pouch has room.
  claim result
    == (@takes_new_floats()
      and @riders.get(index) is some(rider)
      and rider.load.pouch.notes.holds(swap.gives)
      and rider.load.pouch.notes.total() - swap.gives.total() + swap.gets.total()
        <= rider.load.pouch.limit
      and every note: Note {
        swap.gets.count(note) + promised_to(@riders, note) <= @safe.notes.count(note)
      })

  @takes_new_floats()
    and index < @riders.size
    and @free_notes().holds(swap.gets)
    and @riders[index].load.can_exchange(swap)
}
