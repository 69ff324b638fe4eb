import ./moves { Move, order_for }
import ./plan { Plan }

test "whatever the dispatcher does, the day can be saved and resumed, and it ends balanced" (
  number: DayNumber,
  level: Level,
  moves: List<Move>,
) {
  var shift = Shift(Logbook { number, level })
  for move in moves {
    if move is :wait(minutes) { shift.run_until(shift.day.minute + minutes % 40) }
    if move == :undo { shift.undo() }
    if order_for(shift.day, move) is some(order) { _ = shift.give(order) }
  }

  expect Shift(json.decode<Logbook>(json.encode(shift.logbook))) == shift
  opening = shift.day.riders.sum(rider => rider.load.pouch.opening.total())
  shift.run_until(19 * 60)
  expect shift.day.is_over()
  banked = shift.day.reports.sum(it => if it.news is :deposited(_, amount) { amount } else { 0 })
  expect shift.day.riders.sum(rider => rider.load.pouch.notes.total())
    == opening + shift.day.riders.sum(rider => rider.load.value_with(:paid_cash)) - banked
}

test "an order can be undone until the clock moves" {
  fresh = Shift(Logbook { number: 1, level: :market })
  var shift = copy fresh
  expect not shift.can_undo()
  expect shift.give(:replan([Plan { rider: 0, route: [] }]))
  shift.undo()
  expect shift == fresh
  expect shift.give(:replan([Plan { rider: 0, route: [] }]))
  shift.tick()
  expect not shift.can_undo()
  later = copy shift
  shift.undo()
  expect shift == later
}

test "the count of a pouch can't be undone" {
  var shift = Shift(Logbook { number: 1, level: :market, minute: 24 * 60 })
  expect shift.give(:sign_off(0)) and not shift.can_undo()
}

test "a logbook with nonsense in it still opens" {
  orders: List<Given> = [Given { minute: -5, order: :sign_off(9) }]
  shift = Shift(Logbook { number: 1, level: :quiet, minute: Int.max_value(), orders })
  expect shift.day.is_over() and shift.logbook.orders.is_empty()
}
