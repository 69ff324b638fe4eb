// Which deposit the look-ahead suggests skipping.
import ./books { as_csv }
import ./cash { Cash }
import ./city
import ./day { Day, cutoff_time, opening_time }
import ./forecast { Forecast, forecast_for }
import ./limit { first_breach }
import ./morning { DayNumber, Level, new_day }
import ./moves { Appointment, Few, Moves, Who, advice_for, arrange, play }
import ./plan { inserted, with_stop }
import ./rider { Rider }
import ./route { Stop }
import ./samples {
  cash_parcel, finish, honest_day, meet_last, meeting_at, phone_parcel, replan, rider_with,
  run_until,
}

// The position of the deposit that the first rider should skip, and the minutes that it saves.
fn skip_for(riders: [Rider]) -> (Size, Int)? {
  skip = try best_skip(riders, 0, opening_time)
  :skip_deposit(position) = skip.remedy else panic("it's a skip")
  (position, -skip.extra_minutes)
}

fn on_route(rider: Rider, route: [Stop]) -> Rider { Rider { ..rider, route } }

test "a deposit is skipped only if the route fits the limit without it" {
  route: List<Stop> = [:door(0), :bank(:ikeja), :door(1)]
  fits = rider_with(Cash {}, [cash_parcel(:oshodi, 7000), cash_parcel(:ogba, 3000)])
  expect skip_for([on_route(fits, route)]) == (1, 12)
  over = rider_with(Cash { n50: 1 }, [cash_parcel(:oshodi, 7000), cash_parcel(:ogba, 3000)])
  expect skip_for([on_route(over, route)]) is none
  expect skip_for([fits]) is none and skip_for([rider_with(Cash {}, [])]) is none
}

test "of two deposits in a row, one is skipped and the other kept" {
  rider = rider_with(Cash {}, [cash_parcel(:oshodi, 7000), cash_parcel(:ogba, 6000)])
  expect skip_for([on_route(rider, [:door(0), :bank(:ikeja), :bank(:ikeja), :door(1)])]) == (1, 12)
  expect skip_for([on_route(rider, [:door(0), :bank(:ikeja), :bank(:lekki), :door(1)])])?.0 == 2
}

// The look-ahead leaves out the ₦6,500 that there's no change for, but the plan has to count it.
test "no skip plans to exceed the limit, even if it would bring no new warning" {
  hidden = rider_with(Cash {}, [cash_parcel(:surulere, 6500), cash_parcel(:mushin, 4000)])
  expect forecast_for([hidden], 0, opening_time).trouble_count() == 1
  expect skip_for([on_route(hidden, [:door(0), :bank(:yaba), :door(1)])]) is none

  over = rider_with(Cash {}, [cash_parcel(:surulere, 7000), cash_parcel(:mushin, 4000)])
  expect skip_for([on_route(over, [:bank(:yaba), :door(0), :door(1)])]) is none
}

// A market day on which the rider has taken the suggested deposits at 09:00.
fn with_suggested_deposits(number: DayNumber, rider: Size) -> Day {
  var day = new_day(number, :market)
  deposits =
    advice_for(day, rider).first_where(it => it.remedy == :deposit) else panic("it's offered")
  expect day.give(deposits.order())
  day
}

// Each stop's customer, or "bank".
fn stop_names(rider: Rider) -> List<Text> {
  rider.route.map(it => if it is :door(parcel) {
    rider.load.parcels[parcel].customer
  } else {
    "bank"
  })
}

fn peak(day: Day, rider: Size) -> Int? {
  forecast_for(day.riders, rider, day.minute).steps.map(step => step.notes.total()).max()
}

// Runs the day out, in which the rider is never stopped or offered a skip. It gives when they're
// home.
fn finish_without_skips(edit day: Day, rider: Size) -> Int? {
  while not day.is_over() {
    expect best_skip(day.riders, rider, day.minute) is none and not day.riders[rider].is_stopped()
    day.tick()
  }

  day.reports.last_where(it => it.rider == rider and it.news == :home)?.minute
}

test "on day 21, a refusal lets Amaka skip her second deposit, and fill her pouch to the limit" {
  var day = with_suggested_deposits(21, 1)
  run_until(edit day, 9 * 60 + 28)
  expect best_skip(day.riders, 1, day.minute) is none
  day.tick()
  skip = best_skip(day.riders, 1, day.minute)
  expect skip?.extra_minutes == -36
  expect day.give(skip?.order() else panic("it's offered"))
  names = stop_names(day.riders[1])
  expect names.count(it => it == "bank") == 1 and names.join(", ").contains("bank, Aisha")
  expect peak(day, 1) == 25_000
  expect finish_without_skips(edit day, 1) == 12 * 60 + 13
  expect as_csv(day).lines()[2] == "Amaka,2900,28000,6000,0,24900,24900,10150,7,4,2,1,0"
}

test "on day 82, Tunde can skip one of his two suggested deposits at once" {
  var day = with_suggested_deposits(82, 0)
  skip = best_skip(day.riders, 0, day.minute)
  expect skip?.extra_minutes == -12
  expect day.give(skip?.order() else panic("it's offered"))
  expect peak(day, 0) == 24_950
  expect finish_without_skips(edit day, 0) == 12 * 60 + 20
  expect as_csv(day).lines()[1] == "Tunde,3950,36000,15000,0,24950,24950,7400,7,6,1,0,0"
}

test "on day 25, Amaka has a warning either way, so her skip is judged by the worst case" {
  var day = new_day(25, :market)
  (rider, without) = (copy day.riders[1], forecast_for(day.riders, 1, day.minute))
  expect day.give(replan(with_stop(rider, :bank(:gbagada)), rider: 1))
  for forecast in [without, forecast_for(day.riders, 1, day.minute)] {
    [warning] = forecast.steps.filter(step => step.is_trouble()) else panic("there's one")
    expect warning.place == :magodo and warning.outlook is :trouble(:no_change(_))
  }

  // The look-ahead shows no door over the limit, but only as it leaves out Pastor Eze's payment.
  eze = rider.load.parcels.first_where(it => it.customer == "Pastor Eze") else panic("he's hers")
  expect without.steps.last()?.notes.total() == 27_050 - eze.price and eze.place == :magodo
  expect best_skip(day.riders, 1, day.minute) is none
}

// The partner's door is 15 minutes away, so they get to the meeting after 38.
test "before a meeting, a skip saves both riders just the time that the partner would wait" {
  partner = rider_with(Cash {}, [phone_parcel(:mushin, 900)])
  saved = [3, 4, 5].map(count => {
    rider = on_route(rider_with(Cash {}, []), List.filled(count, Stop.bank(:yaba)))
    skip_for(meet_last(rider, partner, meeting_at(:yaba)))
  })

  expect saved == [none, (0, 20), (0, 24)]
}

// With the deposit, the rider lacks the ₦4,000, so nothing changes hands. Without it, the partner
// gets them, and has no room for their customer's ₦7,000.
test "no skip is suggested that would give another rider a warning" {
  meeting = meeting_at(:yaba, gives: Cash { n1000: 4 })
  rider = on_route(rider_with(Cash { n1000: 4 }, []), [:bank(:yaba), :meeting(meeting)])
  found = [6000, 7000].map(price => {
    partner = rider_with(Cash {}, [cash_parcel(:mushin, price)])
    skip_for([rider, on_route(partner, [:meeting(meeting.mirrored(0)), :door(0)])])
  })

  expect found == [(0, 24), none]
}

// Without the deposit the meeting would work, and would take the ₦100 that the customer needs.
test "no skip is suggested that would swap one of the rider's warnings for another" {
  meeting = meeting_at(:yaba, gives: Cash { n1000: 4, n100: 1 })
  rider = rider_with(Cash { n1000: 4, n100: 1 }, [cash_parcel(:mushin, 900)])
  partner = on_route(rider_with(Cash {}, []), [:meeting(meeting.mirrored(0))])
  expect skip_for([on_route(rider, [:bank(:yaba), :meeting(meeting), :door(0)]), partner]) is none
  expect skip_for([on_route(rider, [:bank(:yaba), :meeting(meeting)]), partner]) == (0, 24)
}

type Bank = Int where 0 <= it <= 5

// Deposits anywhere on the routes, as the dispatcher could drag them.
type Deposits = List<(Who, Few, Bank)> where it.size <= 16

fn add_deposits(edit day: Day, deposits: Deposits) {
  for (rider, position, bank) in deposits {
    route = day.riders[rider].route
    longer = inserted(route, min(position, route.size), :bank(city.banks[bank]))
    _ = day.give(replan(longer, rider: rider))
  }
}

fn look_ahead(day: Day) -> List<Forecast> {
  List.filled_by(day.riders.size, rider => forecast_for(day.riders, rider, day.minute))
}

// Each warning, as its rider, its stop, and whether it's of a wait for a partner.
fn warnings(day: Day) -> List<(Size, Stop, Bool)> {
  var found = List<(Size, Stop, Bool)>()
  for rider, forecast in look_ahead(day) {
    for step in forecast.steps {
      if step.outlook is not :fine(_) { found.push((rider, step.stop, false)) }
      if step.partner_stuck_in is not none { found.push((rider, step.stop, true)) }
    }
  }

  found
}

// The slow model takes off each deposit in turn. It gives the riders that the best skip leaves, its
// position, and the minutes saved.
fn model_skip(day: Day, rider: Size) -> (List<Rider>, Size, Int)? {
  var best: (List<Rider>, Size, Int)? = none
  known = warnings(day)
  for position, stop in day.riders[rider].route {
    if stop is not :bank(_) { continue }
    route = day.riders[rider].route[..position] + day.riders[rider].route[position + 1..]
    var trial = copy day
    expect trial.give(replan(route, rider: rider))
    saved = look_ahead(day).sum(it => it.home_at) - look_ahead(trial).sum(it => it.home_at)
    left = warnings(trial)
    is_clear = left.all(it => it.0 != rider)
    if saved > (best?.2 else 0)
        and left.all(it => known.has(it))
        and (is_clear or first_breach(day.riders[rider].load, route) is none) {
      best = (trial.riders, position, saved)
    }
  }

  best
}

fn expect_model_skips(day: Day) {
  for rider in 0..4 {
    found = best_skip(day.riders, rider, day.minute).map(skip => {
      :skip_deposit(position) = skip.remedy else panic("it's a skip")
      var trial = copy day
      expect trial.give(skip.order())
      (trial.riders, position, -skip.extra_minutes)
    })

    expect found == model_skip(day, rider)
  }
}

test "after any orders, the skip is the one that a slow model finds" (
  number: DayNumber,
  level: Level,
  appointment: Appointment,
  moves: Moves,
  deposits: Deposits,
) {
  set_time_limit(120s)
  var day = new_day(number, level)
  arrange(edit day, appointment)
  play(edit day, moves)
  add_deposits(edit day, deposits)
  expect_model_skips(day)
}

// Suggested deposits leave little room to spare, which deposits at random seldom do.
test "on days that follow the suggestions, the skip is the one that a slow model finds" {
  set_time_limit(120s)
  level = each(Level.all)
  for number in 1..=100 {
    var day = new_day(number, level)
    play(edit day, List.filled_by(4, rider => :follow_advice(rider)))
    for _ in 0..4 {
      expect_model_skips(day)
      run_until(edit day, day.minute + 30)
    }
  }
}

fn minutes_home(day: Day) -> Int {
  day.reports.sum(report => if report.news == :home { report.minute } else { 0 })
}

test "with honest customers, a skip loses no delivery, and its minutes are really saved" (
  number: DayNumber,
  level: Level,
  appointment: Appointment,
  deposits: Deposits,
  minutes: u8,
) {
  set_time_limit(120s)
  var day = honest_day(new_day(number, level).riders)
  arrange(edit day, appointment)
  play(edit day, List.filled_by(4, rider => :follow_advice(rider)))
  add_deposits(edit day, deposits)
  run_until(edit day, opening_time + minutes)
  var kept = copy day
  finish(edit kept)
  for rider in 0..4 {
    skip = best_skip(day.riders, rider, day.minute) else continue
    var skipped = copy day
    expect skipped.give(skip.order())
    finish(edit skipped)
    for other in 0..4 {
      for position, parcel in kept.riders[other].load.parcels {
        expect skipped.riders[other].load.parcels[position].is_delivered()
          or not parcel.is_delivered()
      }
    }

    // The look-ahead's times don't allow for being stopped or called in.
    if kept.minute < cutoff_time {
      expect minutes_home(skipped) == minutes_home(kept) + skip.extra_minutes
    }
  }
}

// Trying every deposit would break the test's limit on time.
test "a skip still comes at once for a route with a thousand deposits" {
  rider = rider_with(Cash {}, [])
  var route = List.filled_by(1000, i => Stop.bank(if i % 2 == 0 { :yaba } else { :ikeja }))
  route[501] = :bank(:lekki)
  expect skip_for([on_route(rider, route)]) == (501, 12 + 2 * city.minutes_between(:yaba, :lekki))
}
