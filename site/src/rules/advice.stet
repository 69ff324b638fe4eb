// Suggests ways round the trouble on a route, and deposits to skip. Other code proposes them, and
// `advise` and `best_skip` decide.
import ./cash { Cash }
import ./day { cutoff_time, opening_time }
import ./deposits { costliest_deposits, with_deposits }
import ./draws
import ./forecast { Forecast, forecast_for, forecasts_for }
import ./limit { are_within_limits, is_within_limit }
import ./meetings
import ./plan { Plan, inserted, moved, with_float, without_stop }
import ./ranking { rank, thrift }
import ./rider { Rider }
import ./route { Stop }
import ./suggestion { Remedy, Suggestion }
import ./swap { Swap }

// The best suggestion of each kind for one rider, with the best of all first. `free` is what the
// safe has that isn't set aside.
pub fn advise(riders: [Rider], index: Size, now: Int, free: Cash = Cash {}) -> List<Suggestion> {
  // A suggested route never plans to exceed the carrying limit, for any rider that it changes.
  claim every suggestion in result {
    if suggestion.equipped(riders) returns equipped {
      every plan in suggestion.plans { is_within_limit(equipped[plan.rider].load, plan.route) }
    }
  }

  var found = Desk(riders, index, now).suggestions(free)
  found.sort_by(rank)
  found.filter(suggestion => are_within_limits(suggestion.equipped(riders), suggestion.plans))
}

// Of the deposits that the rider can do without, the one that saves the most minutes, and of equals
// the first on the route. It isn't a fix, so it's no part of `advise`.
pub fn best_skip(riders: [Rider], index: Size, now: Int) -> Suggestion? {
  claim if result is some(skip) { drops_one_deposit(riders, index, skip) }

  // Like any suggested route, what's left never plans to exceed the limit.
  claim if result is some(skip)
      and forecast_for(riders, index, now, plans: skip.plans) returns seen {
    is_within_limit(riders[index].load, skip.plans[0].route)
      or is_clear_within(riders[index].load.pouch.limit, seen)
  }

  claim if result is some(skip)
      and forecasts_for(riders, now) returns before
      and forecasts_for(riders, now, plans: skip.plans) returns after {
    only_saves_time(before, after, skip)
  }

  positions = costliest_deposits(riders[index])
  if positions.is_empty() { return none }
  desk = Desk(riders, index, now)
  var skips = List<Suggestion>()
  for position in positions { skips.push(desk.skip(position) else continue) }

  skips.min_by(skip => skip.extra_minutes)
}

// The skip's only plan is the rider's own route, less the deposit that it names.
spec fn drops_one_deposit(riders: [Rider], index: Size, skip: Suggestion) -> Bool {
  skip.remedy is :skip_deposit(position)
    and riders[index].route.get(position) is some(:bank(_))
    and skip.order() == :replan(skip.plans)
    and skip.plans.size == 1
    and skip.plans[0].rider == index
    and skip.plans[0].route == riders[index].route.without(position)
}

// Every payment and exchange is made, so the look-ahead leaves no money out, and the pouch is
// within the limit after each stop.
spec fn is_clear_within(limit: Int, seen: Forecast) -> Bool {
  every step in seen.steps {
    step.outlook is :fine(_) and step.partner_stuck_in is none and step.notes.total() <= limit
  }
}

// The riders are home sooner in total, by just the minutes that it says, and none has a new
// warning.
spec fn only_saves_time(before: [Forecast], after: [Forecast], skip: Suggestion) -> Bool {
  skip.extra_minutes < 0
    and skip.extra_minutes == after.sum(it => it.home_at) - before.sum(it => it.home_at)
    and after.size == before.size
    and every each in 0..before.size { warns_no_more(before[each], after[each]) }
}

spec fn warns_no_more(before: Forecast, after: Forecast) -> Bool {
  every step in after.steps {
    (step.outlook is :fine(_)
        or any was in before.steps { was.stop == step.stop and was.outlook is not :fine(_) })
      and (step.partner_stuck_in is none
        or any was in before.steps { was.partner_stuck_in is not none })
  }
}

// Nobody who takes a suggestion is then shown a stop over the limit on a route that it changed.
pub proof fn advice_clears_the_limit(riders: [Rider], index: Size, now: Int, free: Cash) {
  claim if advise(riders, index, now, free: free) returns suggestions {
    every suggestion in suggestions {
      every plan in suggestion.plans {
        if suggestion.equipped(riders) returns equipped
            and forecast_for(equipped, plan.rider, now, plans: suggestion.plans) returns seen {
          every step in seen.steps { step.outlook is not :trouble(:over_limit(_)) }
        }
      }
    }
  }
}

// Nor is anyone who takes a skip.
pub proof fn skip_clears_the_limit(riders: [Rider], index: Size, now: Int) {
  claim if best_skip(riders, index, now) returns some(skip)
      and forecast_for(riders, index, now, plans: skip.plans) returns seen {
    every step in seen.steps {
      step.outlook is not :trouble(:over_limit(_))
        and step.notes.total() <= riders[index].load.pouch.limit
    }
  }
}

// The rider who needs help, and how things stand for everyone.
type Desk { riders: [Rider], index: Size, now: Int, outlooks: List<Forecast> }

fn Desk.new(riders: [Rider], index: Size, now: Int) -> Desk {
  Desk { riders, index, now, outlooks: forecasts_for(riders, now) }
}

fn Desk.suggestions(self, free: Cash) -> List<Suggestion> {
  rider = @riders[@index]
  steps = @outlooks[@index].steps
  var found = List<Suggestion>()
  var to_beat = @outlooks[@index].trouble_count()
  if to_beat == 0 { return found }

  if steps.any(step => step.is_over_limit())
      and @weigh(:deposit, @alone(rider.route)) is some(deposit) {
    found.push(deposit)

    // Other remedies come with the same deposits, so they have to do better than those alone.
    to_beat = min(to_beat, deposit.shortfall())
  }

  for options in [@reorderings(), @meetings()] {
    in_time = options.filter(option => option.home_at < cutoff_time)
    best = in_time.min_by(rank) else continue
    if best.troubles_left < to_beat { found.push(best) }
  }

  if @draws(free).min_by(thrift) is some(best) and best.troubles_left < to_beat { found.push(best) }

  if steps.find_where(step => step.stop is :meeting(_) and step.is_trouble()) is some(position) {
    if @weigh(:call_off_meeting, without_stop(@riders, @index, position)) is some(call_off) {
      found.push(call_off)
    }
  }

  if steps.find_where(step => step.stop is :hub_call(_) and step.is_trouble()) is some(position) {
    if @weigh(:cancel_hub_call, without_stop(@riders, @index, position)) is some(cancel) {
      found.push(cancel)
    }
  }

  if rider.is_stopped() and rider.route[0] is :door(parcel) {
    if @weigh(:take_back(parcel), @alone(rider.route[1..])) is some(take_back) {
      found.push(take_back)
    }
  }

  found
}

fn Desk.alone(self, route: [Stop]) -> List<Plan> { [Plan { rider: @index, route }] }

// Whether the rider's stops alone, without any riding, would end before the cutoff. If not, no
// reordering, meeting or call could be in time, so there's no need to search a route of any length.
fn Desk.has_time(self, rider: Size) -> Bool {
  @now + @riders[rider].route.sum(stop => stop.minutes()) < cutoff_time
}

// Every way of moving one stop.
fn Desk.reorderings(self) -> List<Suggestion> {
  route = @riders[@index].route
  var options = List<Suggestion>()
  if not @has_time(@index) { return options }
  for from in 0..route.size {
    for to in 0..route.size {
      if to == from { continue }
      options.push(@weigh(:reorder(from, to), @alone(moved(route, from, to))) else continue)
    }
  }

  options
}

fn Desk.meetings(self) -> List<Suggestion> {
  var options = List<Suggestion>()
  for helper in 0..@riders.size {
    if not (@has_time(@index) and @has_time(helper)) { continue }
    for plans in meetings.for_change(@riders, @index, helper, @now) {
      options.push(@weigh(:meeting, plans) else continue)
    }
  }

  options
}

// The safe helps by a top-up until the clock moves, and by a call at the hub after that.
fn Desk.draws(self, free: Cash) -> List<Suggestion> {
  if not draws.is_short(@riders, @index, @now) { return [] }
  if @now == opening_time { @top_ups(free) } else { @hub_calls(free) }
}

// A top-up does to the pouch just what a call would that came first, so that's how it's found.
fn Desk.top_ups(self, free: Cash) -> List<Suggestion> {
  draws.for_change(@riders, @index, @now, 0, free).filter_map(notes => {
    if not @riders[@index].load.can_exchange(Swap { gets: notes }) { return none }
    riders = with_float(@riders, @index, Swap { gets: notes })
    topped_up = Desk { riders, index: @index, now: @now, outlooks: copy @outlooks }
    topped_up.weigh(:top_up(notes), @alone(@riders[@index].route))
  })
}

fn Desk.hub_calls(self, free: Cash) -> List<Suggestion> {
  rider = @riders[@index]
  var options = List<Suggestion>()
  if rider.hub_call() is not none or not @has_time(@index) { return options }
  for position in 0..rider.route.size {
    for notes in draws.for_change(@riders, @index, @now, position, free) {
      route = inserted(rider.route, position, :hub_call(Swap { gets: notes }))
      options.push(@weigh(:hub_call(notes), @alone(route)) else continue)
    }
  }

  options.filter(option => option.home_at < cutoff_time)
}

fn Desk.skip(self, position: Size) -> Suggestion? {
  proved require @riders[@index].route.get(position) is some(:bank(_))
  claim if result is some(skip) { drops_one_deposit(@riders, @index, skip) }
  claim if result is some(skip)
      and forecast_for(@riders, @index, @now, plans: skip.plans) returns seen {
    is_within_limit(@riders[@index].load, skip.plans[0].route)
      or is_clear_within(@riders[@index].load.pouch.limit, seen)
  }

  claim if result is some(skip)
      and forecasts_for(@riders, @now) returns before
      and identical(before, @outlooks)
      and forecasts_for(@riders, @now, plans: skip.plans) returns after {
    only_saves_time(before, after, skip)
  }

  plans = without_stop(@riders, @index, position)
  after = forecast_for(@riders, @index, @now, plans: plans)

  // A warning may hide a payment from the look-ahead, so a route with one has to fit at the worst.
  if after.trouble_count() > 0 and not are_within_limits(@riders, plans) { return none }
  skip = try @compare(:skip_deposit(position), plans)
  if skip.extra_minutes < 0 and not after.has_new_trouble(@outlooks[@index]) { skip } else { none }
}

// Adds the deposits that the plans need, before they're compared. It's none if they'd still break
// the limit.
fn Desk.weigh(self, remedy: Remedy, proposed: [Plan]) -> Suggestion? {
  plans = proposed.map(it => Plan { ..it, route: with_deposits(@riders[it.rider], it.route) })
  if are_within_limits(@riders, plans) { @compare(remedy, plans) } else { none }
}

// Works out what the plans would gain and cost. It's none if they'd make trouble for another rider.
fn Desk.compare(self, remedy: Remedy, take plans: List<Plan>) -> Suggestion? {
  claim if result is some(suggestion) {
    identical(suggestion.remedy, remedy) and identical(suggestion.plans, plans)
  }

  // The outlooks are those of these very riders, except while a top-up is weighed.
  claim if result is some(suggestion)
      and forecasts_for(@riders, @now) returns before
      and identical(before, @outlooks)
      and forecasts_for(@riders, @now, plans: plans) returns after {
    suggestion.extra_minutes == after.sum(it => it.home_at) - before.sum(it => it.home_at)
      and every each in 0..before.size {
        each == @index or warns_no_more(before[each], after[each])
      }
  }

  var suggestion = Suggestion { remedy, plans }
  for each, before in @outlooks {
    invariant if forecasts_for(@riders, @now) returns seen
        and identical(seen, @outlooks)
        and forecasts_for(@riders, @now, plans: plans) returns planned {
      suggestion.extra_minutes
          == planned[..each].sum(it => it.home_at) - seen[..each].sum(it => it.home_at)
        and every done in 0..each { done == @index or warns_no_more(seen[done], planned[done]) }
    }

    if not plans.any(plan => plan.rider == each) and @riders[each].meeting() is none { continue }
    after = forecast_for(@riders, each, @now, plans: plans)
    if each == @index {
      suggestion.troubles_left = after.trouble_count()
      suggestion.leaves_stopped =
        @riders[each].is_stopped() and stays_at(before.steps[0].stop, remedy, after)
    } else if after == before {
      continue
    } else if after.has_new_trouble(before) {
      return none
    }

    suggestion.extra_minutes += after.home_at - before.home_at
    suggestion.extra_late += after.late_count() - before.late_count()
    suggestion.undelivered += after.undelivered_count()
    suggestion.home_at = max(suggestion.home_at, after.home_at)
  }

  suggestion
}

// Whether a rider who's stopped at `door` is no better off. A call at the hub takes them away from
// it, but that's no use if they come straight back to the same trouble.
fn stays_at(door: Stop, remedy: Remedy, after: Forecast) -> Bool {
  after.steps.first()?.stop == door or (remedy is :hub_call(_) and after.fails_at(door))
}
