// What another tab has done to the day, as far as its saved logbook shows.
import ./shift { Logbook }

// Whether `theirs` is a day that was started afresh, and not `mine` carried on. Undoing a morning's
// only order leaves the same logbook as starting again, so it counts too.
pub fn is_new_day(mine: Logbook, theirs: Logbook) -> Bool {
  theirs.is_untouched() or not (leads_to(mine, theirs) or is_undo(mine, theirs))
}

// A browser has no lock on its storage, so a tab that hasn't yet heard of a save can overwrite it.
// This is what a tab keeps so as to notice that, from one save of another tab's to the next.
pub type Changes {
  // The logbook that the tabs last shared, and each one that Undo or a new day has left behind.
  earlier: List<Logbook>,
  is_empty: Bool = true,
}

pub fn Changes.since(shared: Logbook) -> Changes { Changes { earlier: [shared] } }

// Notes an order, an Undo or a new day. The clock's minutes aren't noted, as they can be run again.
pub fn Changes.note(edit self, before: Logbook, after: Logbook) {
  @is_empty = false
  if not leads_to(before, after) { @earlier.push(before) }
}

// Whether `theirs` was made without knowing of these changes, which led to `mine`.
pub fn Changes.are_lost(self, mine: Logbook, theirs: Logbook) -> Bool {
  if @is_empty or is_one_step(mine, theirs) { return false }
  if is_same_day(mine, theirs) and not keeps_orders(mine, theirs) { return true }

  // Otherwise it's lost if they've carried on with something that this tab had left behind.
  @earlier.any(left => {
    not leads_to(left, mine) and (leads_to(left, theirs) or is_undo(left, theirs))
  })
}

// Whether one new day, Undo, order or minute could have made `after` out of `before`.
fn is_one_step(before: Logbook, after: Logbook) -> Bool {
  // An order takes no time, so one step is an order or a minute, and never both. Nothing is added
  // to `after.minute` or taken from it, since a save that was edited by hand may have any number
  // there.
  new_orders: Int = after.orders.size - before.orders.size
  minutes_allowed = 1 - new_orders
  after.is_untouched()
    or is_undo(before, after)
    or (leads_to(before, after) and after.minute <= before.minute + minutes_allowed)
}

fn is_same_day(one: Logbook, other: Logbook) -> Bool {
  one.number == other.number and one.level == other.level
}

fn keeps_orders(before: Logbook, after: Logbook) -> Bool {
  is_same_day(before, after)
    and after.orders.size >= before.orders.size
    and after.orders[..before.orders.size] == before.orders
}

// Whether more orders and more minutes could have made `after` out of `before`.
fn leads_to(before: Logbook, after: Logbook) -> Bool {
  keeps_orders(before, after)
    and (after.orders.get(before.orders.size)?.minute else after.minute) >= before.minute
}

// Whether `after` is what's left when the last order in `before` is undone, in its own minute.
fn is_undo(before: Logbook, after: Logbook) -> Bool {
  keeps_orders(after, before)
    and before.orders.size == after.orders.size + 1
    and before.orders.last()?.minute == after.minute
}
