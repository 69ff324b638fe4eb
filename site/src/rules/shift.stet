// A day together with the orders given in it. A day always goes the same way for the same orders,
// so those are all that's saved, and undoing one is a replay without it.
import json { Json }
import ./day { Day, Order, opening_time }
import ./morning { DayNumber, Level, new_day }

pub data Given { minute: Int, order: Order }
pub Given is Json

pub data Logbook {
  number: DayNumber,
  level: Level,
  minute: Int = opening_time,
  orders: List<Given> = [],
}

pub Logbook is Json

pub fn Logbook.is_untouched(self) -> Bool { @minute == opening_time and @orders.is_empty() }

pub type Shift { pub readonly logbook: Logbook, pub readonly day: Day }

// A logbook may have been edited by hand, so any order that can't be followed is left out.
pub fn Shift.new(logbook: Logbook) -> Shift {
  var shift = Shift {
    logbook: Logbook { number: logbook.number, level: logbook.level },
    day: new_day(logbook.number, logbook.level),
  }

  for given in logbook.orders {
    shift.run_until(given.minute)
    _ = shift.give(given.order)
  }

  shift.run_until(logbook.minute)
  shift
}

pub fn Shift.tick(edit self) {
  claim identical(@logbook, Logbook { ..old @logbook, minute: @day.minute })

  @day.tick()
  @logbook.minute = @day.minute
}

fn Shift.run_until(edit self, minute: Int) {
  while @day.minute < minute and not @day.is_over() { @tick() }
}

pub fn Shift.give(edit self, order: Order) -> Bool {
  // The logbook gets each order that's followed, and no other.
  claim if result {
    @logbook.orders == old @logbook.orders + [Given { minute: @day.minute, order }]
  } else {
    identical(self, old self)
  }

  if not @day.give(order) { return false }
  @logbook.orders.push(Given { minute: @day.minute, order })
  true
}

// An order can be taken back until the clock moves on.
pub fn Shift.can_undo(self) -> Bool {
  @logbook.orders.last() is some(last)
    and last.minute == @day.minute
    and last.order is not :sign_off(_)
}

pub fn Shift.undo(edit self) {
  // What riders have had time to act on is never taken back, and nor is the count of a pouch.
  claim identical(self, old self)
    or (old @logbook.orders.last() is some(last)
      and last.minute == old @day.minute
      and last.order is not :sign_off(_))

  if not @can_undo() { return }
  var logbook = copy @logbook
  _ = logbook.orders.pop()
  self = Shift(logbook)
}
