// What another tab has done to the day, as far as its saved logbook shows.
import ./shift { Logbook }

// Whether `theirs` is a day that was started afresh, and not `mine` carried on. Undoing a morning's
// only order leaves the same logbook as starting again, so it counts too.
pub fn is_new_day(mine: Logbook, theirs: Logbook) -> Bool {
  theirs.is_untouched() or not (leads_to(mine, theirs) or is_undo(mine, theirs))
}

fn is_same_day(one: Logbook, other: Logbook) -> Bool {
  one.number == other.number and one.level == other.level
}

fn keeps_orders(before: Logbook, after: Logbook) -> Bool {
  is_same_day(before, after)
    and after.orders.size >= before.orders.size
    and after.orders[..before.orders.size] == before.orders
}

// Whether more orders and more minutes could have made `after` out of `before`.
fn leads_to(before: Logbook, after: Logbook) -> Bool {
  keeps_orders(before, after)
    and (after.orders.get(before.orders.size)?.minute else after.minute) >= before.minute
}

// Whether `after` is what's left when the last order in `before` is undone, in its own minute.
fn is_undo(before: Logbook, after: Logbook) -> Bool {
  keeps_orders(after, before)
    and before.orders.size == after.orders.size + 1
    and before.orders.last()?.minute == after.minute
}
