import ./books { as_csv }
import ./cash { Cash }
import ./moves { Move, order_for }
import ./route { Stop }
import ./samples { cash_in_hand, meeting_at, replan }

test "whatever the dispatcher does, the day can be saved and resumed, and it ends balanced" (
  number: DayNumber,
  level: Level,
  moves: List<Move>,
) {
  var shift = Shift(Logbook { number, level })
  opening = cash_in_hand(shift.day)
  for move in moves {
    if move is :wait(minutes) { shift.run_until(shift.day.minute + minutes % 40) }
    if move == :undo { shift.undo() }
    if order_for(shift.day, move) is some(order) { _ = shift.give(order) }
  }

  expect Shift(json.decode<Logbook>(json.encode(shift.logbook))) == shift
  shift.run_until(19 * 60)
  expect shift.day.is_over()
  banked = shift.day.reports.sum(it => if it.news is :deposited(_, amount) { amount } else { 0 })
  expect cash_in_hand(shift.day)
    == opening + shift.day.riders.sum(rider => rider.load.value_with(:paid_cash)) - banked
}

test "an order can be undone until the clock moves" {
  fresh = Shift(Logbook { number: 1, level: :market })
  var shift = copy fresh
  expect not shift.can_undo()
  expect shift.give(replan([]))
  shift.undo()
  expect shift == fresh
  expect shift.give(replan([]))
  shift.tick()
  expect not shift.can_undo()
  later = copy shift
  shift.undo()
  expect shift == later
}

test "the count of a pouch can't be undone" {
  var shift = Shift(Logbook { number: 1, level: :market, minute: 24 * 60 })
  expect shift.give(:sign_off(0)) and not shift.can_undo()
}

test "a logbook with nonsense in it still opens" {
  orders: List<Given> = [Given { minute: -5, order: :sign_off(9) }]
  shift = Shift(Logbook { number: 1, level: :quiet, minute: Int.max_value(), orders })
  expect shift.day.is_over() and shift.logbook.orders.is_empty()
}

// A saved day is replayed from its number and its orders. So a change to the generator, the map or
// the timings would quietly alter a day that's under way in someone's browser. The figures in these
// two tests were recorded from the first version, and are here to make such a change a known one.
const saved_day: [u8] = embed "saved_day.json"

test "a day that the first version saved still ends the same way" {
  shift = Shift(json.decode<Logbook>(saved_day))
  expect shift.logbook.orders.size == 3
  expect as_csv(shift.day).lines()[1..] == [
    "Tunde,2950,6200,6000,-800,2350,2350,9400,7,1,2,0,4",
    "Amaka,4050,15850,0,0,19900,19900,0,7,4,0,0,3",
    "Musa,2400,12800,0,800,16000,16000,0,7,2,0,0,5",
    "Efe,2350,6450,0,0,8800,8800,8000,7,2,1,0,4",
    "Hub safe,2400,0,0,0,2400,2400,0,0,0,0,0,0",
  ]
}

test "a meeting is saved in the form that the first version gave it, and needs all of it" {
  saved = `{"meeting":{"place":"yaba","partner":1,`
    + `"gives":{"n1000":1,"n500":0,"n200":0,"n100":0,"n50":0},`
    + `"gets":{"n1000":0,"n500":0,"n200":1,"n100":0,"n50":0}}}`
  stop = Stop.meeting(meeting_at(:yaba, gives: Cash { n1000: 1 }, gets: Cash { n200: 1 }))
  expect json.encode(stop) == saved and json.decode<Stop>(saved) == stop
  expect json.try_decode<Stop>(`{"meeting":{"place":"yaba","partner":1,"gives":{}}}`) is none
}

// These figures were recorded from the last version that had no safe.
test "a day that was saved under way, before there was a safe, resumes as it was" {
  saved = json.decode<Logbook>(saved_day)
  day = Shift(Logbook { ..saved, minute: 620, orders: saved.orders[..1] }).day
  expect day.minute == 620
  expect day.riders.map(it => it.route) == [
    [:bank(:ikeja), :door(5)],
    [:door(4), :door(5), :door(6)],
    [:door(0)],
    [:door(3), :door(4), :door(5), :door(6)],
  ]
  expect day.riders.map(it => it.load.pouch.notes) == [
    Cash { n1000: 6, n500: 3, n200: 2, n100: 3, n50: 3 },
    Cash { n1000: 16, n500: 5, n200: 4, n100: 5, n50: 2 },
    Cash { n1000: 11, n200: 1, n100: 3, n50: 2 },
    Cash { n1000: 8, n500: 1, n100: 3 },
  ]
  expect day.riders.map(it => (it.load.count_with(:paid_cash), it.load.count_with(:aboard)))
    == [(1, 5), (4, 3), (1, 6), (2, 4)]
  expect day.safe.notes == Cash { n500: 2, n200: 4, n100: 4, n50: 4 }
}

// The sums, over twenty days with no orders, of the closing cash and of the times of all reports.
fn fingerprint(level: Level) -> (Int, Int) {
  days = List.filled_by(20, i => Shift(Logbook { number: 1 + 500 * i, level, minute: 24 * 60 }).day)
  cash = days.sum(day => day.riders.sum(rider => rider.load.pouch.notes.total()))
  (cash, days.sum(day => day.reports.sum(report => report.minute)))
}

test "each kind of day still brings the same customers, at the same times" {
  expect Level.all.map(fingerprint)
    == [(1_609_250, 368_652), (1_578_150, 363_063), (1_265_400, 306_008)]
}
