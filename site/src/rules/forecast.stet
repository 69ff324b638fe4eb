// The look-ahead: how each stop will go if customers do as they've said.
import ./cash { Cash, Note }
import ./city { Place }
import ./day { cutoff_time }
import ./limit { is_within_limit, planned_cash }
import ./load { Load }
import ./plan { Plan }
import ./pouch { Trouble, can_exchange, kept_after_deposit, quote }
import ./rider { Rider }
import ./route { Meeting, Stop, meeting_in }

// `change` is what the rider gives at a door, and is empty anywhere else.
pub type Outlook = fine(change: Cash) | trouble(Trouble) | exchange_fails

const no_change_needed = Outlook.fine(Cash {})

// `minute` is when the stop begins, and `notes` is what's in the pouch after it.
pub data Step {
  stop: Stop,
  place: Place,
  minute: Int,
  notes: Cash,
  outlook: Outlook,
  is_late: Bool,
  // At a meeting, this is the place of any door that the partner won't get past on the way. The
  // rest of the step is how the meeting would go once that was mended.
  partner_stuck_in: Place?,
}

pub fn Step.is_trouble(self) -> Bool { @outlook is not :fine(_) or @partner_stuck_in is not none }

// A snag is trouble at a door or a meeting, and no meeting is planned on a rider's getting past
// one. A call at the hub that fails is trouble too, but isn't a snag, as the rider goes on as
// planned.
pub fn Step.is_snag(self) -> Bool { @is_trouble() and @stop is not :hub_call(_) }

pub fn Step.is_over_limit(self) -> Bool { @outlook is :trouble(:over_limit(_)) }

pub fn Step.is_after_call_in(self) -> Bool { @minute >= cutoff_time }

pub data Forecast { steps: List<Step>, home_at: Int }

pub fn Forecast.trouble_count(self) -> Int { @steps.count(step => step.is_trouble()) }

pub fn Forecast.late_count(self) -> Int { @steps.count(step => step.is_late) }

// The parcels whose doors the rider won't reach before being called in.
pub fn Forecast.undelivered_count(self) -> Int {
  @steps.count(step => step.stop is :door(_) and step.is_after_call_in())
}

pub fn Forecast.first_trouble(self) -> Step? { @steps.first_where(step => step.is_trouble()) }

// Whether this warns of anything that `before` didn't. One warning often takes another's place, so
// their number doesn't tell.
pub fn Forecast.has_new_trouble(self, before: Forecast) -> Bool {
  (@is_left_waiting() and not before.is_left_waiting())
    or @steps.any(step => @fails_at(step.stop) and not before.fails_at(step.stop))
}

pub fn Forecast.fails_at(self, stop: Stop) -> Bool {
  @steps.any(step => step.stop == stop and step.outlook is not :fine(_))
}

pub fn Forecast.is_left_waiting(self) -> Bool {
  @steps.any(step => step.partner_stuck_in is not none)
}

// When the partner reaches a meeting, whether they can do their side of it, and where they'd be
// stuck on the way.
data Arrival { minute: Int = 0, can_exchange: Bool = true, stuck_in: Place? = none }

// The forecast for one rider, as of `now`. Any `plans` stand in for the routes that riders have.
pub fn forecast_for(riders: [Rider], index: Size, now: Int, plans: [Plan] = []) -> Forecast {
  spec planned = plans.last_where(plan => plan.rider == index)?.route else riders[index].route
  claim is_forecast_of(riders[index].load, planned, result.steps)
  claim every step in result.steps { step.notes.total() <= riders[index].load.pouch.limit }
  claim if is_within_limit(riders[index].load, planned) {
    every step in result.steps { step.outlook is not :trouble(:over_limit(_)) }
  }

  route = route_for(riders, index, plans)
  partner = match meeting_in(route) {
    some(meeting) =>
      arrival(riders[meeting.partner], route_for(riders, meeting.partner, plans), now)
    none => Arrival {}
  }

  walk(riders[index], route, now, partner)
}

pub fn forecasts_for(riders: [Rider], now: Int, plans: [Plan] = []) -> List<Forecast> {
  List.filled_by(riders.size, index => forecast_for(riders, index, now, plans: plans))
}

// How the stops would go if just this rider had another route.
pub fn steps_on(riders: [Rider], index: Size, now: Int, route: [Stop]) -> List<Step> {
  forecast_for(riders, index, now, plans: [Plan { rider: index, route }]).steps
}

// There's a step for each stop, and each step starts with the notes that the last one left.
pub spec fn is_forecast_of(load: Load, route: [Stop], steps: [Step]) -> Bool {
  steps.size == route.size and every i in 0..steps.size {
    steps[i].stop == route[i]
      and is_right(load, if i == 0 { load.pouch.notes } else { steps[i - 1].notes }, steps[i])
  }
}

// Whether the step says what would happen to a rider who came to it with these notes.
spec fn is_right(load: Load, notes: Cash, step: Step) -> Bool {
  match step.stop {
    :door(index) => load.parcels.get(index) is some(parcel)
      and step.place == parcel.place
      and step.partner_stuck_in is none
      and match parcel.payment {
        :phone => step.outlook == :fine(Cash {}) and step.notes == notes
        :cash(tender) => is_right_about_sale(notes, load.pouch.limit, parcel.price, tender, step)
      }
    :bank(_) => not step.is_trouble() and step.notes == notes.smallest_within(kept_after_deposit)
    :meeting(meeting) => if step.outlook == :exchange_fails {
      step.notes == notes
    } else {
      notes.holds(meeting.swap.gives)
        and is_swap(notes, meeting.swap.gives, meeting.swap.gets, step.notes)
        and step.notes.total() <= load.pouch.limit
    }
    :hub_call(swap) => step.place == :yaba
      and step.partner_stuck_in is none
      and if notes.holds(swap.gives)
          and notes.total() - swap.gives.total() + swap.gets.total() <= load.pouch.limit {
            step.outlook == :fine(Cash {}) and is_swap(notes, swap.gives, swap.gets, step.notes)
          } else {
            step.outlook == :exchange_fails and step.notes == notes
          }
  }
}

spec fn is_right_about_sale(notes: Cash, limit: Int, price: Int, tender: Cash, step: Step) -> Bool {
  due = tender.total() - price
  match step.outlook {
    :fine(change) => notes.can_pay(due, change)
      and notes.total() + price <= limit
      and is_swap(notes, change, tender, step.notes)
    :trouble(:no_change(needed)) => step.notes == notes
      and needed == due
      and every part: Cash { not notes.can_pay(due, part) }
    :trouble(:over_limit(would_hold)) =>
      step.notes == notes and would_hold == notes.total() + price and would_hold > limit
    :exchange_fails => false
  }
}

spec fn is_swap(before: Cash, gave: Cash, took: Cash, after: Cash) -> Bool {
  every note: Note {
    after.count(note) == before.count(note) - gave.count(note) + took.count(note)
  }
}

// Of two plans for one rider, this takes the last, as `with_plans` does when they're given.
fn route_for(riders: [Rider], index: Size, plans: [Plan]) -> List<Stop> {
  claim identical(
    result,
    plans.last_where(plan => plan.rider == index)?.route else riders[index].route,
  )

  for plan in reverse plans {
    if plan.rider == index { return plan.route }
  }

  riders[index].route
}

fn arrival(rider: Rider, route: [Stop], now: Int) -> Arrival {
  steps = walk(rider, route, now, Arrival {}).steps
  position = steps.find_where(it => it.stop is :meeting(_)) else panic("both routes have a meeting")
  Arrival {
    minute: steps[position].minute,
    can_exchange: not steps[position].is_trouble(),
    stuck_in: steps[..position].first_where(it => it.is_snag())?.place,
  }
}

// A real rider would stay at a door that can't be served. Here they pass on without the money, so
// that trouble further along shows too.
fn walk(rider: Rider, route: [Stop], now: Int, partner: Arrival) -> Forecast {
  claim is_forecast_of(rider.load, route, result.steps)
  claim every step in result.steps { step.notes.total() <= rider.load.pouch.limit }

  // A route that's within the limit is never stopped by it, whichever notes change hands.
  claim if is_within_limit(rider.load, route) {
    every step in result.steps { step.outlook is not :trouble(:over_limit(_)) }
  }

  var steps = List<Step>(), notes = rider.load.pouch.notes
  var here = rider.place, minute = max(rider.busy_until, now + 1)
  for position, stop in route {
    invariant steps.size == position and notes.total() <= planned_cash(rider.load, route, position)
    invariant is_forecast_of(rider.load, route[..position], steps)
    invariant notes == (steps.last()?.notes else rider.load.pouch.notes)

    place = rider.place_of(stop)
    minute += city.minutes_between(here, place)
    if stop is :meeting(_) { minute = max(minute, partner.minute) }
    outlook = make_stop(rider, stop, edit notes, partner)
    prove notes.total() <= planned_cash(rider.load, route, position + 1)
    is_late = stop is :door(index) and minute > rider.load.parcels[index].due
    partner_stuck_in = if stop is :meeting(_) { partner.stuck_in } else { none }
    steps.push(Step { stop, place, minute, notes, outlook, is_late, partner_stuck_in })
    minute += stop.minutes()
    here = place
  }

  Forecast { steps, home_at: minute + city.minutes_between(here, city.hub) }
}

fn make_stop(rider: Rider, stop: Stop, edit notes: Cash, partner: Arrival) -> Outlook {
  limit = rider.load.pouch.limit
  match stop {
    :door(index) => {
      parcel = rider.load.parcels[index]
      :cash(tender) = parcel.payment else return no_change_needed
      match quote(notes, limit, parcel.price, tender) {
        :trouble(trouble) => return :trouble(trouble)
        :change(change) => {
          notes = notes.minus(change).plus(tender)
          return :fine(change)
        }
      }
    }
    :bank(_) => notes = notes.smallest_within(kept_after_deposit)
    :meeting(Meeting { swap, .. }) | :hub_call(swap) => {
      // The safe always has its side ready, as that was set aside.
      is_other_ready = stop is :hub_call(_) or partner.can_exchange
      if not (is_other_ready and can_exchange(notes, limit, swap)) { return :exchange_fails }
      notes = swap.applied_to(notes)
    }
  }

  no_change_needed
}
