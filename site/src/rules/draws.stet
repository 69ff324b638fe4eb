// Finds which of the safe's notes would help a rider who's short of change.
//
// More notes aren't always better: change prefers large ones, and a door that's been mended spends
// notes that a later one wanted. So every bundle is tried, from the cheapest up.
import ./cash { Cash, Note }
import ./deposits { with_deposits, with_limit_kept }
import ./forecast { steps_on }
import ./limit { first_breach }
import ./plan { inserted }
import ./rider { Rider }
import ./route { Meeting, Stop }
import ./swap { Swap }

// Whether some door on the rider's route would have no change, even with the limit kept.
pub fn is_short(riders: [Rider], index: Size, now: Int) -> Bool {
  (_, steps) = with_limit_kept(riders, index, now)
  steps.any(step => step.outlook is :trouble(:no_change(_)))
}

// What a call at `position` could take out of `free`. For each set of stops that could still fail,
// there's just the bundle with the fewest naira, and then the fewest notes.
pub fn for_change(
  riders: [Rider],
  index: Size,
  now: Int,
  position: Size,
  free: Cash,
) -> List<Cash> {
  rider = riders[index]
  (usable, most) = of_use(rider, rider.route[position..], free)
  var draws = List<Cash>(), outcomes = Set<List<Stop>>()
  var route = List<Stop>(), at = 0
  for amount in 0..=most by 50 {
    for notes in usable.parts_worth(amount) {
      // Deposits go by naira alone, so they're planned again only when the last ones won't do.
      call = Stop.hub_call(Swap { gets: notes })
      if not route.is_empty() { route[at] = call }
      if route.is_empty() or first_breach(rider.load, route) is not none {
        route = with_deposits(rider, inserted(rider.route, position, call))
        if first_breach(rider.load, route) is not none { return draws }
        at = route.find(call) else panic("it was just put in")
      }

      steps = steps_on(riders, index, now, route)
      failures = steps.filter(step => step.outlook is not :fine(_)).map(step => step.stop)
      if outcomes.has(failures) { continue }
      outcomes.add(failures)

      // The empty bundle is only there for the others to differ from.
      if amount > 0 { draws.push(notes) }
      if failures.is_empty() { return draws }
    }
  }

  draws
}

// The most of each free note that these stops could hand out, and the most naira in all.
fn of_use(rider: Rider, stops: [Stop], free: Cash) -> (Cash, Int) {
  owed = stops.map(stop => owed_at(rider, stop))
  var usable = free
  for note in Note.all {
    usable.set_count(note, min(free.count(note), owed.sum(amount => amount / note.value)))
  }

  (usable, min(usable.total(), owed.sum()))
}

fn owed_at(rider: Rider, stop: Stop) -> Int {
  match stop {
    :door(index) => match rider.load.parcels[index].payment {
      :cash(tender) => tender.total() - rider.load.parcels[index].price
      :phone => 0
    }
    :bank(_) => 0
    :meeting(Meeting { swap, .. }) | :hub_call(swap) => swap.gives.total()
  }
}
