// Finds a deposit that a rider can do without.
import ./baseline { Baseline, Effect }
import ./deposits { costliest_deposits }
import ./forecast { Forecast, forecast_for, forecasts_for }
import ./limit { are_within_limits, is_within_limit }
import ./plan { Plan, without_stop }
import ./rider { Rider }
import ./suggestion { Suggestion }

// Of the deposits that the rider can do without, the one that saves the most minutes, and of equals
// the first on the route. It isn't a fix, so it's no part of `advise`.
pub fn best_skip(riders: [Rider], index: Size, now: Int) -> Suggestion? {
  claim if result is some(skip) { drops_one_deposit(riders, index, skip) }

  // Like any suggested route, what's left never plans to exceed the limit.
  claim if result is some(skip)
      and forecast_for(riders, index, now, plans: skip.plans) returns seen {
    is_within_limit(riders[index].load, skip.plans[0].route)
      or is_clear_within(riders[index].load.pouch.limit, seen)
  }

  claim if result is some(skip)
      and forecasts_for(riders, now) returns before
      and forecasts_for(riders, now, plans: skip.plans) returns after {
    only_saves_time(before, after, skip)
  }

  positions = costliest_deposits(riders[index])
  if positions.is_empty() { return none }
  baseline = Baseline(riders, index, now)
  var skips = List<Suggestion>()
  for position in positions { skips.push(skip_at(baseline, position) else continue) }

  skips.min_by(skip => skip.extra_minutes)
}

fn skip_at(baseline: Baseline, position: Size) -> Suggestion? {
  proved require baseline.riders[baseline.index].route.get(position) is some(:bank(_))
  spec load = baseline.riders[baseline.index].load
  claim if result is some(skip) { drops_one_deposit(baseline.riders, baseline.index, skip) }
  claim if result is some(skip)
      and forecast_for(
        baseline.riders,
        baseline.index,
        baseline.now,
        plans: skip.plans,
      ) returns seen {
    is_within_limit(load, skip.plans[0].route) or is_clear_within(load.pouch.limit, seen)
  }

  claim if result is some(skip)
      and forecasts_for(baseline.riders, baseline.now) returns before
      and forecasts_for(baseline.riders, baseline.now, plans: skip.plans) returns after {
    only_saves_time(before, after, skip)
  }

  Baseline { riders, index, now, forecasts } = baseline
  plans = without_stop(riders, index, position)
  after = forecast_for(riders, index, now, plans: plans)

  // A warning may hide a payment from the look-ahead, so a route with one has to fit at the worst.
  if after.trouble_count() > 0 and not are_within_limits(riders, plans) { return none }
  skip = try baseline.compare(:skip_deposit(position), plans, riders)
  proof effects_are_true(baseline, skip.plans, after)
  if skip.extra_minutes < 0 and not after.has_new_trouble(forecasts[index]) { skip } else { none }
}

// The skip's only plan is the rider's own route, less the deposit that it names.
spec fn drops_one_deposit(riders: [Rider], index: Size, skip: Suggestion) -> Bool {
  skip.remedy is :skip_deposit(position)
    and riders[index].route.get(position) is some(:bank(_))
    and skip.order() == :replan(skip.plans)
    and skip.plans.size == 1
    and skip.plans[0].rider == index
    and skip.plans[0].route == riders[index].route.without(position)
}

// Every payment and exchange is made, so the look-ahead leaves no money out, and the pouch is
// within the limit after each stop.
spec fn is_clear_within(limit: Int, seen: Forecast) -> Bool {
  every step in seen.steps {
    step.outlook is :fine(_) and step.partner_stuck_in is none and step.notes.total() <= limit
  }
}

// The riders are home sooner in total, by just the minutes that it says, and none has a new
// warning.
spec fn only_saves_time(before: [Forecast], after: [Forecast], skip: Suggestion) -> Bool {
  skip.extra_minutes < 0
    and skip.extra_minutes == after.sum(it => it.home_at) - before.sum(it => it.home_at)
    and after.size == before.size
    and every each in 0..before.size { warns_no_more(before[each], after[each]) }
}

spec fn warns_no_more(before: Forecast, after: Forecast) -> Bool {
  every step in after.steps {
    (step.outlook is :fine(_)
        or any was in before.steps { was.stop == step.stop and was.outlook is not :fine(_) })
      and (step.partner_stuck_in is none
        or any was in before.steps { was.partner_stuck_in is not none })
  }
}

// Nobody who takes a skip is then shown a stop over the limit.
pub proof fn skip_clears_the_limit(riders: [Rider], index: Size, now: Int) {
  claim if best_skip(riders, index, now) returns some(skip)
      and forecast_for(riders, index, now, plans: skip.plans) returns seen {
    every step in seen.steps {
      step.outlook is not :trouble(:over_limit(_))
        and step.notes.total() <= riders[index].load.pouch.limit
    }
  }
}

// The baseline looks again only at the riders whom the plans can affect. That gives the same
// minutes as a fresh look at everyone would, and misses no new warning.
proof fn effects_are_true(baseline: Baseline, plans: [Plan], own: Forecast) {
  claim if forecast_for(baseline.riders, baseline.index, baseline.now, plans: plans) returns seen
      and identical(seen, own)
      and baseline.effects(plans, baseline.riders, own) returns effects
      and forecasts_for(baseline.riders, baseline.now) returns before
      and forecasts_for(baseline.riders, baseline.now, plans: plans) returns after {
    effects.sum(it => it.extra_minutes)
        == after.sum(it => it.home_at) - before.sum(it => it.home_at)
      and every i in 0..before.size {
        i == baseline.index or effects[i].lets_other_down or warns_no_more(before[i], after[i])
      }
  }

  if baseline.effects(plans, baseline.riders, own) returns effects
      and forecasts_for(baseline.riders, baseline.now, plans: plans) returns after {
    minutes_add_up(effects, baseline.forecasts, after)
  }
}

proof fn minutes_add_up(effects: [Effect], before: [Forecast], after: [Forecast]) {
  claim if effects.size == before.size and after.size == before.size and every i in 0..before.size {
    effects[i].extra_minutes == after[i].home_at - before[i].home_at
  } {
    effects.sum(it => it.extra_minutes)
      == after.sum(it => it.home_at) - before.sum(it => it.home_at)
  }

  if effects.size > 0 and effects.size == before.size and after.size == before.size {
    last = effects.size - 1
    minutes_add_up(effects[..last], before[..last], after[..last])
  }
}
