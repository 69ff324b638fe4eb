// Finds where a route needs to call at a bank, and which of its deposits cost the most time.
import ./city { detour }
import ./forecast { Step, steps_on }
import ./limit { first_breach }
import ./plan { inserted, leg }
import ./rider { Rider }
import ./route { Stop }

// The route with deposits added until it's within the limit, or until they stop helping.
pub fn with_deposits(rider: Rider, route: [Stop]) -> List<Stop> {
  var stops: List<Stop> = route
  while first_breach(rider.load, stops) is some(breach) {
    stops = with_deposit_before(rider, stops, breach) else break
  }

  stops
}

// The rider's own route with the deposits that it needs, and how its stops would then go. Those
// show the trouble that deposits alone can't mend.
pub fn with_limit_kept(riders: [Rider], index: Size, now: Int) -> (List<Stop>, List<Step>) {
  route = with_deposits(riders[index], riders[index].route)
  steps = steps_on(riders, index, now, route)
  (route, steps)
}

// Chooses the deposit that gets the rider furthest, and of those, the one that's least out of the
// way.
fn with_deposit_before(rider: Rider, route: [Stop], breach: Size) -> List<Stop>? {
  var options = List<(List<Stop>, Int, Int)>()
  for position in reverse 0..=breach {
    (from, to) = leg(rider, route, position)
    bank = city.bank_between(from, to)
    stops = inserted(route, position, :bank(bank))
    reach = first_breach(rider.load, stops) else stops.size
    if reach > breach + 1 { options.push((stops, reach, detour(from, bank, to))) }
  }

  options.min_by(((_, reach, minutes)) => (-reach, minutes))?.0
}

// The positions of the deposits that might be the best to skip. Any one of several in a row leaves
// the same notes when it goes, so a later one counts only if it's further out of the way. That
// keeps the search short on a route of any length.
pub fn costliest_deposits(rider: Rider) -> List<Size> {
  claim every position in result { rider.route.get(position) is some(:bank(_)) }

  var positions = List<Size>(), furthest: Int? = none
  for position, stop in rider.route {
    :bank(bank) = stop else {
      furthest = none
      continue
    }

    (from, _) = leg(rider, rider.route, position)
    (_, to) = leg(rider, rider.route, position + 1)
    minutes = detour(from, bank, to)
    if furthest is some(most) and minutes <= most { continue }
    furthest = minutes
    positions.push(position)
  }

  positions
}
