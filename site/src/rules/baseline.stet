// How things stand now, and what new routes would gain and cost beside that.
import ./forecast { Forecast, forecast_for, forecasts_for }
import ./plan { Plan }
import ./rider { Rider }
import ./route { Stop }
import ./suggestion { Remedy, Suggestion }

// `index` is the rider that the suggestions are for.
pub type Baseline {
  pub readonly riders: [Rider],
  pub readonly index: Size,
  pub readonly now: Int,
  pub readonly forecasts: List<Forecast>,
}
  // The forecasts are those of these very riders, with the routes and the pouches that they have.
  claim if forecasts_for(@riders, @now) returns seen { identical(seen, @forecasts) }

pub fn Baseline.new(riders: [Rider], index: Size, now: Int) -> Baseline {
  Baseline { riders, index, now, forecasts: forecasts_for(riders, now) }
}

// Works out what the plans would gain and cost. `equipped` has the riders with the pouches that
// they'd follow them with. It's none if the plans would make trouble for another rider.
pub fn Baseline.compare(
  self,
  remedy: Remedy,
  take plans: List<Plan>,
  equipped: [Rider],
) -> Suggestion? {
  before = @forecasts[@index]
  after = forecast_for(equipped, @index, @now, plans: plans)
  effects = @effects(plans, equipped, after)
  if effects.any(it => it.lets_other_down) { return none }
  Suggestion {
    remedy,
    plans,
    troubles_left: after.trouble_count(),
    leaves_stopped: @riders[@index].is_stopped() and stays_at(before.steps[0].stop, remedy, after),
    extra_minutes: effects.sum(it => it.extra_minutes),
    extra_late: effects.sum(it => it.extra_late),
    undelivered: effects.sum(it => it.undelivered),
    home_at: effects.max_by(it => it.home_at)?.home_at else panic("there's a rider"),
  }
}

// One rider's share of a suggestion's figures. It's all zeros if their forecast stays as it is.
pub data Effect {
  extra_minutes: Int = 0,
  extra_late: Int = 0,
  undelivered: Int = 0,
  home_at: Int = 0,
  lets_other_down: Bool = false,
}

// What the plans would do to each rider. `own` is the forecast with them for the rider at `index`.
pub fn Baseline.effects(self, plans: [Plan], equipped: [Rider], own: Forecast) -> List<Effect> {
  List.filled_by(@forecasts.size, rider => {
    if rider == @index { return effect_between(@forecasts[rider], own) }
    @effect_on_other(rider, plans, equipped)
  })
}

fn effect_between(before: Forecast, after: Forecast) -> Effect {
  Effect {
    extra_minutes: after.home_at - before.home_at,
    extra_late: after.late_count() - before.late_count(),
    undelivered: after.undelivered_count(),
    home_at: after.home_at,
  }
}

fn Baseline.effect_on_other(self, rider: Size, plans: [Plan], equipped: [Rider]) -> Effect {
  // Only a new route or a meeting can change another rider's forecast.
  if not plans.any(plan => plan.rider == rider) and @riders[rider].meeting() is none {
    return Effect {}
  }

  before = @forecasts[rider]
  after = forecast_for(equipped, rider, @now, plans: plans)
  if after == before { return Effect {} }
  Effect { ..effect_between(before, after), lets_other_down: after.has_new_trouble(before) }
}

// Whether a rider who's stopped at `door` is no better off. A call at the hub takes them away from
// it, but that's no use if they come straight back to the same trouble.
fn stays_at(door: Stop, remedy: Remedy, after: Forecast) -> Bool {
  after.steps.first()?.stop == door or (remedy is :hub_call(_) and after.fails_at(door))
}
