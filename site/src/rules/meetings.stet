// Finds where two riders could meet, and which notes one could spare for the other.
import ./cash { Cash, Note }
import ./city { Place, detour, minutes_between }
import ./deposits { with_limit_kept }
import ./forecast { Step, forecast_for }
import ./plan { Plan, inserted, leg }
import ./rider { Rider }
import ./route { Meeting, Stop }
import ./swap { Swap }

// With each helper, only this many places are looked into.
const places_to_try = 3

// A gap in a route, where a meeting could go. The rider leaves `from` at `minute`.
data Gap { position: Size, from: Place, to: Place, minute: Int, spare: Cash }

data Side { index: Size, route: List<Stop>, gap: Gap }

// `cost` is the minutes that the two riders lose between them, in riding and in waiting.
data Rendezvous { asker: Side, helper: Side, place: Place, cost: Int }

fn Rendezvous.plans(self, swap: Swap) -> List<Plan> {
  meeting = Meeting { place: @place, partner: @helper.index, swap }
  [@asker.plan(meeting), @helper.plan(meeting.mirrored(@asker.index))]
}

fn Side.plan(self, meeting: Meeting) -> Plan {
  Plan { rider: @index, route: inserted(@route, @gap.position, :meeting(meeting)) }
}

// Meetings at which `helper` would bring `asker` the change that they're short of.
pub fn for_change(riders: [Rider], asker: Size, helper: Size, now: Int) -> List<List<Plan>> {
  var proposals = List<List<Plan>>()
  if asker == helper
      or riders[asker].meeting() is not none
      or riders[helper].meeting() is not none {
    return proposals
  }

  (route, steps) = with_limit_kept(riders, asker, now)
  (helper_route, helper_steps) = with_limit_kept(riders, helper, now)
  short_at = steps.find_where(step => step.is_snag()) else return proposals

  // A helper who's stuck at a door won't get to anything that comes after it.
  free_until = helper_steps.find_where(step => step.is_snag()) else helper_steps.size
  var options = List<Rendezvous>()
  for helper_gap in gaps(riders[helper], helper_route, helper_steps, now)[..=free_until] {
    if missing_change(steps[short_at], helper_gap.spare) is none { continue }
    for gap in gaps(riders[asker], route, steps, now)[..=short_at] {
      options.push(
        rendezvous(
          Side { index: asker, route, gap },
          Side { index: helper, route: helper_route, gap: helper_gap },
        )
      )
    }
  }

  options.sort_by(option => option.cost)
  options.truncate(places_to_try)
  for option in options { proposals.append(exchanges_at(riders, option, now)) }
  proposals
}

// The cheapest way for two riders to meet at a place that the dispatcher has picked.
pub fn at_place(riders: [Rider], index: Size, meeting: Meeting, now: Int) -> List<Plan> {
  var options = List<Rendezvous>()
  for asker in sides(riders, index, now) {
    for helper in sides(riders, meeting.partner, now) {
      cost = cost_at(meeting.place, asker.gap, helper.gap)
      options.push(Rendezvous { asker, helper, place: meeting.place, cost })
    }
  }

  best = options.min_by(option => option.cost) else panic("even an empty route has a gap")
  best.plans(meeting.swap)
}

// The gaps that a rider can reach before any snag.
fn sides(riders: [Rider], index: Size, now: Int) -> List<Side> {
  route = riders[index].route
  steps = forecast_for(riders, index, now).steps
  free_until = steps.find_where(step => step.is_snag()) else steps.size
  gaps(riders[index], route, steps, now)[..=free_until].map(gap => Side { index, route, gap })
}

// There's a gap before each stop, and one on the way home.
fn gaps(rider: Rider, route: [Stop], steps: [Step], now: Int) -> List<Gap> {
  List.filled_by(route.size + 1, position => {
    (from, to) = leg(rider, route, position)
    (minute, notes) = match steps[..position].last() {
      some(step) => (step.minute + step.stop.minutes(), step.notes)
      none => (max(rider.busy_until, now + 1), rider.load.pouch.notes)
    }

    Gap { position, from, to, minute, spare: untouched(notes, steps[position..]) }
  })
}

// The notes that the rest of a route never gives out.
fn untouched(notes: Cash, later: [Step]) -> Cash {
  var spare = notes
  for step in later {
    for note in Note.all {
      spare.set_count(note, min(spare.count(note), step.notes.count(note)))
    }
  }

  spare
}

fn rendezvous(take asker: Side, take helper: Side) -> Rendezvous {
  place = Place.all.min_by(it => cost_at(it, asker.gap, helper.gap)) else panic("there are places")
  cost = cost_at(place, asker.gap, helper.gap)
  Rendezvous { asker, helper, place, cost }
}

fn cost_at(place: Place, a: Gap, b: Gap) -> Int {
  wait = a.minute + minutes_between(a.from, place) - b.minute - minutes_between(b.from, place)
  wait.abs() + detour(a.from, place, a.to) + detour(b.from, place, b.to)
}

// Adds notes for one shortage after another, for as long as the helper can spare them. Each bundle
// is proposed as an even swap for ₦1,000, where that can be made up, and as a plain handover.
fn exchanges_at(riders: [Rider], meeting: Rendezvous, now: Int) -> List<List<Plan>> {
  var proposals = List<List<Plan>>(), gets = Cash {}
  var spare = Cash { ..meeting.helper.gap.spare, n1000: 0 }
  loop {
    seen = forecast_for(riders, meeting.asker.index, now, plans: meeting.plans(Swap { gets }))
    shortage = seen.steps.first_where(step => step.is_snag()) else return proposals
    more = missing_change(shortage, spare) else return proposals
    gets = gets.plus(more)
    spare = spare.minus(more)
    if spare.change_for(1000 - gets.total()) is some(rest) {
      proposals.push(meeting.plans(Swap { gives: Cash { n1000: 1 }, gets: gets.plus(rest) }))
    }

    proposals.push(meeting.plans(Swap { gets }))
  }
}

// The least that has to come out of `spare` for the rider to make change at this step.
fn missing_change(step: Step, spare: Cash) -> Cash? {
  :trouble(:no_change(needed)) = step.outlook else return none
  for amount in 50..=needed by 50 {
    if step.notes.change_for(needed - amount) is none { continue }
    if spare.change_for(amount) is some(notes) { return notes }
  }

  none
}
