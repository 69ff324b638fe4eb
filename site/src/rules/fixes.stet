// Searches for ways round the trouble on one route. The search isn't proved, so `advise` checks
// what it finds.
import ./baseline { Baseline }
import ./cash { Cash }
import ./day { cutoff_time, opening_time }
import ./deposits { with_deposits }
import ./draws
import ./limit { are_within_limits }
import ./meetings
import ./plan { Plan, inserted, moved, with_float, without_stop }
import ./ranking { rank, thrift }
import ./rider { Rider }
import ./route { Stop }
import ./suggestion { Remedy, Suggestion }
import ./swap { Swap }

// The best fix of each kind. `free` is what the safe has that isn't set aside.
pub fn find_fixes(baseline: Baseline, free: Cash) -> List<Suggestion> {
  Baseline { riders, index, forecasts, .. } = baseline
  rider = riders[index]
  steps = forecasts[index].steps
  var found = List<Suggestion>()
  var to_beat = forecasts[index].trouble_count()
  if to_beat == 0 { return found }

  if steps.any(step => step.is_over_limit())
      and weigh_route(baseline, :deposit, rider.route) is some(deposit) {
    found.push(deposit)

    // Other remedies come with the same deposits, so they have to do better than those alone.
    to_beat = min(to_beat, deposit.shortfall())
  }

  for options in [reorderings(baseline), meetings_for_change(baseline)] {
    in_time = options.filter(option => option.home_at < cutoff_time)
    best = in_time.min_by(rank) else continue
    if best.troubles_left < to_beat { found.push(best) }
  }

  if draws_on_safe(baseline, free).min_by(thrift) is some(best) and best.troubles_left < to_beat {
    found.push(best)
  }

  found.append(cancellations(baseline))
  if rider.is_stopped() and rider.route[0] is :door(parcel) {
    if weigh_route(baseline, :take_back(parcel), rider.route[1..]) is some(take_back) {
      found.push(take_back)
    }
  }

  found
}

// Whether the rider's stops alone, without any riding, would end before the cutoff. If not, no
// reordering, meeting or call could be in time, so there's no need to search a route of any length.
fn has_time(rider: Rider, now: Int) -> Bool {
  now + rider.route.sum(stop => stop.minutes()) < cutoff_time
}

// Every way of moving one stop.
fn reorderings(baseline: Baseline) -> List<Suggestion> {
  rider = baseline.riders[baseline.index]
  var options = List<Suggestion>()
  if not has_time(rider, baseline.now) { return options }
  for from in 0..rider.route.size {
    for to in 0..rider.route.size {
      // Moving a stop up by one is the same as moving its neighbor down, which has been tried.
      if to == from or to + 1 == from { continue }
      route = moved(rider.route, from, to)
      options.push(weigh_route(baseline, :reorder(from, to), route) else continue)
    }
  }

  options
}

fn meetings_for_change(baseline: Baseline) -> List<Suggestion> {
  Baseline { riders, index, now, .. } = baseline
  var options = List<Suggestion>()
  for helper in 0..riders.size {
    if not (has_time(riders[index], now) and has_time(riders[helper], now)) { continue }
    for plans in meetings.for_change(riders, index, helper, now) {
      options.push(weigh(baseline, :meeting, plans, riders) else continue)
    }
  }

  options
}

// The safe helps by a top-up until the clock moves, and by a call at the hub after that.
fn draws_on_safe(baseline: Baseline, free: Cash) -> List<Suggestion> {
  if not draws.is_short(baseline.riders, baseline.index, baseline.now) { return [] }
  if baseline.now == opening_time { top_ups(baseline, free) } else { hub_calls(baseline, free) }
}

// A top-up does to the pouch just what a call would that came first, so that's how it's found.
fn top_ups(baseline: Baseline, free: Cash) -> List<Suggestion> {
  Baseline { riders, index, now, .. } = baseline
  draws.for_change(riders, index, now, 0, free).filter_map(notes => {
    swap = Swap { gets: notes }
    if not riders[index].load.can_exchange(swap) { return none }
    plan = Plan { rider: index, route: riders[index].route }
    weigh(baseline, :top_up(notes), [plan], with_float(riders, index, swap))
  })
}

fn hub_calls(baseline: Baseline, free: Cash) -> List<Suggestion> {
  Baseline { riders, index, now, .. } = baseline
  rider = riders[index]
  var options = List<Suggestion>()
  if rider.hub_call() is not none or not has_time(rider, now) { return options }
  for position in 0..rider.route.size {
    for notes in draws.for_change(riders, index, now, position, free) {
      route = inserted(rider.route, position, :hub_call(Swap { gets: notes }))
      options.push(weigh_route(baseline, :hub_call(notes), route) else continue)
    }
  }

  options.filter(option => option.home_at < cutoff_time)
}

// Takes a meeting or a call that has a warning off the route.
fn cancellations(baseline: Baseline) -> List<Suggestion> {
  Baseline { riders, index, forecasts, .. } = baseline
  var options = List<Suggestion>()
  for position, step in forecasts[index].steps {
    if not step.is_trouble() { continue }
    remedy: Remedy = match step.stop {
      :meeting(_) => :call_off_meeting
      :hub_call(_) => :cancel_hub_call
      :door(_) | :bank(_) => continue
    }

    plans = without_stop(riders, index, position)
    options.push(weigh(baseline, remedy, plans, riders) else continue)
  }

  // If the two rank the same, the meeting comes first.
  options.sorted_by(option => option.remedy != :call_off_meeting)
}

// Weighs a fix that changes only the rider's own route.
fn weigh_route(baseline: Baseline, remedy: Remedy, route: [Stop]) -> Suggestion? {
  weigh(baseline, remedy, [Plan { rider: baseline.index, route }], baseline.riders)
}

// Adds the deposits that the plans need, and compares them with the baseline. It's none if they'd
// still break the limit, so that such a fix can't crowd out the next best of its kind.
fn weigh(baseline: Baseline, remedy: Remedy, proposed: [Plan], equipped: [Rider]) -> Suggestion? {
  plans = proposed.map(it => Plan { ..it, route: with_deposits(equipped[it.rider], it.route) })
  if are_within_limits(equipped, plans) { baseline.compare(remedy, plans, equipped) } else { none }
}
