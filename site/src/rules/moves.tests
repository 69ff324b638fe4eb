// What a dispatcher might do, for generated tests to share.
import ./advice { advise }
import ./cash { Cash, Note }
import ./city { Place }
import ./day { Day, Order }
import ./meetings
import ./plan { Plan, inserted, moved, with_stop, without_stop }
import ./route { Meeting, Stop }
import ./samples { run_until }
import ./suggestion { Suggestion }
import ./swap { Swap }

pub type Who = Int where 0 <= it <= 3
pub type Few = Int where 0 <= it <= 9

// So few notes that a pouch or the safe often has them.
pub type Handful = List<Note> where it.size <= 3

pub fn cash_of(notes: [Note]) -> Cash {
  var cash = Cash {}
  for note in notes { cash.set_count(note, cash.count(note) + 1) }
  cash
}

fn swap_of(n1000: Few, n100: Few) -> Swap { Swap { gives: Cash { n1000 }, gets: Cash { n100 } } }

pub type Move =
  | wait(u8)
  | reorder(Who, Few, Few)
  | remove(Who, Few)
  | deposit(Who, Place)
  | meet(Who, Who, Place, Few, Few)
  | float(Who, gives: Handful, gets: Handful)
  | hub_call(Who, position: Few, gives: Handful, gets: Handful)
  | follow_advice(Who)
  | transfer(Who)
  | undo

// This keeps the tests quick. Very long routes have a test of their own.
pub type Moves = List<Move> where it.size <= 40

// What the console would offer.
pub fn advice_for(day: Day, rider: Size) -> List<Suggestion> {
  advise(day.riders, rider, day.minute, free: day.free_notes())
}

// It's none if the move isn't an order, or has nothing to act on.
pub fn order_for(day: Day, move: Move) -> Order? {
  riders = day.riders
  match move {
    :reorder(rider, from, to) if max(from, to) < riders[rider].route.size =>
      :replan([Plan { rider, route: moved(riders[rider].route, from, to) }])
    :remove(rider, at) if at < riders[rider].route.size => :replan(without_stop(riders, rider, at))
    :deposit(rider, place) =>
      :replan([Plan { rider, route: with_stop(riders[rider], :bank(place)) }])
    :meet(rider, partner, place, n1000, n100) => {
      meeting = Meeting { place, partner, swap: swap_of(n1000, n100) }
      :replan(meetings.at_place(riders, rider, meeting, day.minute))
    }
    :float(rider, gives, gets) => :change_float(
      Plan { rider, route: riders[rider].route },
      Swap { gives: cash_of(gives), gets: cash_of(gets) },
    )
    :hub_call(rider, position, gives, gets) => {
      swap = Swap { gives: cash_of(gives), gets: cash_of(gets) }
      :replan([plan_with(day, rider, position, :hub_call(swap))])
    }
    :follow_advice(rider) => (try advice_for(day, rider).first()).order()
    :transfer(rider) => :ask_for_transfer(rider)
    else => none
  }
}

// A day has no undo, so that move does nothing here.
pub fn play(edit day: Day, moves: [Move]) {
  for move in moves {
    if move is :wait(minutes) { run_until(edit day, day.minute + minutes % 40) }
    if order_for(day, move) is some(order) { _ = day.give(order) }
  }
}

// A meeting anywhere on two routes, as the dispatcher could drag it. Moves seldom make one that
// comes after any trouble.
pub data Appointment {
  rider: Who,
  position: Few,
  partner: Who,
  partner_position: Few,
  place: Place,
  n1000: Int where 0 <= it <= 4,
  n100: Int where 0 <= it <= 2,
}

// Nothing is arranged if the two riders are the same.
pub fn arrange(edit day: Day, appointment: Appointment) {
  Appointment { rider, position, partner, partner_position, place, n1000, n100 } = appointment
  meeting = Meeting { place, partner, swap: swap_of(n1000, n100) }
  _ = day.give(:replan([
    plan_with(day, rider, position, :meeting(meeting)),
    plan_with(day, partner, partner_position, :meeting(meeting.mirrored(rider))),
  ]))
}

fn plan_with(day: Day, rider: Size, position: Size, stop: Stop) -> Plan {
  route = day.riders[rider].route
  Plan { rider, route: inserted(route, min(position, route.size), stop) }
}
