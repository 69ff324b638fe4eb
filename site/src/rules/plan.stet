// New routes and floats for riders, and which routes can be followed.
import json { Json }
import ./city { Place, detour }
import ./rider { Rider }
import ./route { Stop }
import ./soundness { are_sound }
import ./swap { Swap }

// A parcel that's left off its rider's route goes back to the hub.
pub data Plan { rider: Size, route: List<Stop> }
pub Plan is Json

// The riders as they'd be with these plans, or none if the plans make no sense.
pub fn replanned(riders: [Rider], plans: [Plan]) -> List<Rider>? {
  claim if result is some(after) {
    after.size == riders.size
      and every i in 0..riders.size { identical(after[i].load, riders[i].load) }
  }

  // Plans are taken just when they leave every route sound, and they're taken as they're given.
  claim match with_plans(riders, plans) {
    some(after) if are_sound(after) => identical(result, some(after))
    else => result is none
  }

  after = try with_plans(riders, plans)
  if can_follow_routes(after) { after } else { none }
}

// The riders with their new routes, sound or not. It's none if a plan is for no rider. The page
// never makes two plans for one rider, but a save that was edited by hand may, and then the last
// counts.
pub fn with_plans(riders: [Rider], plans: [Plan]) -> List<Rider>? {
  claim (result is none) == any plan in plans { plan.rider >= riders.size }
  claim if result is some(after) {
    after.size == riders.size and every i in 0..riders.size {
      identical(after[i], Rider { ..riders[i], route: after[i].route })
        and after[i].route
          == (plans.last_where(plan => plan.rider == i)?.route else riders[i].route)
    }
  }

  var after: List<Rider> = riders
  for plan in plans {
    if plan.rider >= after.size { return none }
    after[plan.rider].route = plan.route
  }

  after
}

// The riders as they'd be if one of them made this swap before setting out.
pub fn with_float(riders: [Rider], index: Size, swap: Swap) -> List<Rider> {
  var after: List<Rider> = riders
  load = riders[index].load
  after[index].load = load.with_float(swap.applied_to(load.pouch.notes))
  after
}

pub fn can_follow_routes(riders: [Rider]) -> Bool {
  claim result == are_sound(riders)

  for index in 0..riders.size {
    if not can_follow_route(riders, index) { return false }
  }

  true
}

// A rider has at most one meeting ahead, so two riders can never be waiting in different places for
// each other.
fn can_follow_route(riders: [Rider], index: Size) -> Bool {
  rider = riders[index]
  rider.route.count(stop => stop is :meeting(_)) <= 1
    and rider.route.count(stop => stop is :hub_call(_)) <= 1
    and rider.route.all(stop => match stop {
      :door(parcel) => rider.load.is_aboard(parcel) and rider.route.count(it => it == stop) == 1
      :bank(place) => city.banks.has(place)
      :meeting(meeting) => meeting.partner != index
        and meeting.partner < riders.size
        and riders[meeting.partner].meeting() == meeting.mirrored(index)
      :hub_call(swap) => not swap.is_empty()
    })
}

// Plans that take one stop off a route. A meeting comes off the partner's route too.
pub fn without_stop(riders: [Rider], index: Size, position: Size) -> List<Plan> {
  var route = copy riders[index].route
  stop = route.remove(position)
  var plans: List<Plan> = [Plan { rider: index, route }]
  if stop is :meeting(meeting) {
    rest = riders[meeting.partner].route.filter(it => it is not :meeting(_))
    plans.push(Plan { rider: meeting.partner, route: rest })
  }

  plans
}

// The rider's route, with the stop wherever it adds the least riding.
pub fn with_stop(rider: Rider, stop: Stop) -> List<Stop> {
  positions = List.filled_by(rider.route.size + 1, position => position)
  nearest = positions.min_by(position => {
    (from, to) = leg(rider, rider.route, position)
    detour(from, rider.place_of(stop), to)
  })

  inserted(rider.route, nearest else panic("even an empty route has a position"), stop)
}

// Where the ride to the stop at `position` starts and ends. Past the last stop, it's the ride home.
pub fn leg(rider: Rider, route: [Stop], position: Size) -> (Place, Place) {
  from = if position == 0 { rider.place } else { rider.place_of(route[position - 1]) }
  (from, route.get(position).map(stop => rider.place_of(stop)) else city.hub)
}

pub fn inserted(route: [Stop], position: Size, stop: Stop) -> List<Stop> {
  var stops: List<Stop> = route
  stops.insert(position, stop)
  stops
}

pub fn moved(route: [Stop], from: Size, to: Size) -> List<Stop> {
  claim is_permutation(result, route)

  var stops: List<Stop> = route
  stop = stops.remove(from)
  stops.insert(to, stop)
  stops
}
