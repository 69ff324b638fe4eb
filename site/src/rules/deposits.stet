// Finds where a route needs to call at a bank.
import ./city { detour }
import ./limit { first_breach }
import ./plan { inserted, leg }
import ./rider { Rider }
import ./route { Stop }

// The route with deposits added until it's within the limit, or until they stop helping.
pub fn with_deposits(rider: Rider, route: [Stop]) -> List<Stop> {
  var stops: List<Stop> = route
  while first_breach(rider.load, stops) is some(breach) {
    stops = with_deposit_before(rider, stops, breach) else break
  }

  stops
}

// Chooses the deposit that gets the rider furthest, and of those, the one that's least out of the
// way.
fn with_deposit_before(rider: Rider, route: [Stop], breach: Size) -> List<Stop>? {
  var options = List<(List<Stop>, Int, Int)>()
  for position in reverse 0..=breach {
    (from, to) = leg(rider, route, position)
    bank = city.bank_between(from, to)
    stops = inserted(route, position, :bank(bank))
    reach = first_breach(rider.load, stops) else stops.size
    if reach > breach + 1 { options.push((stops, reach, detour(from, bank, to))) }
  }

  options.min_by(((_, reach, minutes)) => (-reach, minutes))?.0
}
