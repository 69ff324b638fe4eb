import ./day { Day, cutoff_time, opening_time }
import ./morning { DayNumber, Level, new_day }
import ./moves { Appointment, Moves, Who, advice_for, arrange, play }
import ./parcel { Parcel }
import ./plan { Plan }
import ./route { Stop, meeting_in }
import ./samples {
  cash_in_hand, cash_parcel, finish, honest_day, meet_first, meeting_at, phone_parcel, replan,
  rider_with, run_until,
}
import ./swap { Swap }

test "a clear route needs no advice" {
  expect advise([rider_with(Cash {}, [cash_parcel(:ikeja, 3000)])], 0, opening_time).is_empty()
}

test "a customer with small notes is visited before the one who needs them" {
  exact = Parcel { ..cash_parcel(:mushin, 1500), payment: :cash(Cash { n1000: 1, n500: 1 }) }
  rider = rider_with(Cash {}, [cash_parcel(:surulere, 2500), exact])
  [only] = advise([rider], 0, opening_time) else panic("one suggestion")
  expect only.plans == [Plan { rider: 0, route: [:door(1), :door(0)] }]
  expect (only.troubles_left, only.extra_minutes, only.extra_late) == (0, 0, 0)
}

test "a deposit is made at the bank that's on the way" {
  rider = rider_with(Cash {}, [cash_parcel(:oshodi, 7000), cash_parcel(:ogba, 6000)])
  [only] = advise([rider], 0, opening_time) else panic("one suggestion")
  expect only.plans == [Plan { rider: 0, route: [:door(0), :bank(:ikeja), :door(1)] }]
  expect (only.remedy, only.extra_minutes) == (:deposit, 12)
}

test "a fix for change brings the deposit that it makes necessary" {
  exact = Parcel { ..cash_parcel(:oshodi, 6500), payment: :cash(Cash { n1000: 6, n500: 1 }) }
  rider = rider_with(Cash {}, [cash_parcel(:ogba, 5500), exact])
  [only] = advise([rider], 0, opening_time) else panic("one suggestion")
  expect only.plans == [Plan { rider: 0, route: [:door(1), :bank(:ikeja), :door(0)] }]
}

test "a parcel that's worth more than the limit is never on a suggested route" {
  var day =
    honest_day([rider_with(Cash {}, [cash_parcel(:surulere, 11_000), cash_parcel(:mushin, 1000)])])
  expect advise(day.riders, 0, day.minute).is_empty()
  run_until(edit day, opening_time + 15)
  expect advise(day.riders, 0, day.minute).map(it => (it.remedy, it.plans[0].route))
    == [(:take_back(0), [:door(1)])]
}

fn meeting_advice(helper: Rider) -> List<(Cash, Cash)> {
  asker = rider_with(Cash { n1000: 1, n100: 1 }, [cash_parcel(:mushin, 2700)])
  advise([asker, helper], 0, opening_time)
    .filter_map(it => meeting_in(it.plans[0].route))
    .map(it => (it.swap.gives, it.swap.gets))
}

test "a rider with notes to spare breaks a thousand, or else hands over just what's missing" {
  rich = rider_with(Cash { n500: 1, n200: 2, n100: 1 }, [])
  expect meeting_advice(rich) == [(Cash { n1000: 1 }, Cash { n500: 1, n200: 2, n100: 1 })]
  expect meeting_advice(rider_with(Cash { n200: 2 }, [])) == [(Cash {}, Cash { n200: 1 })]
}

test "a rider is never asked for change that they need themselves" {
  expect meeting_advice(rider_with(Cash { n200: 1 }, [cash_parcel(:surulere, 1800)])).is_empty()
}

test "a call that will fail doesn't hide a meeting that comes after it" {
  var asker = rider_with(Cash {}, [cash_parcel(:mushin, 2800)])
  asker.route.insert(0, :hub_call(Swap { gives: Cash { n50: 1 } }))
  found = advise([asker, rider_with(Cash { n200: 1 }, [])], 0, opening_time)
  expect found.any(it => it.remedy == :meeting and it.troubles_left == 1)
}

test "a meeting that can't work is called off, for both riders" {
  meeting = meeting_at(:yaba, gives: Cash { n500: 1 })
  riders = meet_first(rider_with(Cash {}, []), rider_with(Cash {}, []), meeting)
  [only] = advise(riders, 0, opening_time) else panic("one suggestion")
  expect only.remedy == :call_off_meeting
  expect only.plans == [Plan { rider: 0, route: [] }, Plan { rider: 1, route: [] }]
}

test "a call that can't work is cancelled" {
  var rider = rider_with(Cash {}, [])
  rider.route.push(:hub_call(Swap { gives: Cash { n500: 1 } }))
  expect advise([rider], 0, opening_time).map(it => (it.remedy, it.plans))
    == [(:cancel_hub_call, [Plan { rider: 0, route: [] }])]
}

// Serving both doors before the meeting would spend the ₦200 notes that are promised to the
// partner.
test "no reordering is suggested that would let another rider down" {
  promised = Cash { n200: 2 }
  asker = rider_with(promised, [cash_parcel(:mushin, 1800), cash_parcel(:isolo, 1800)])
  riders = meet_first(asker, rider_with(Cash {}, []), meeting_at(:yaba, gives: promised))
  expect forecast_for(riders, 0, opening_time).trouble_count() == 2
  expect advise(riders, 0, opening_time).is_empty()
}

// Amaka's quickest deposit would bank the notes that she's promised to Tunde. Without them, he'd be
// over the limit at one door fewer, so he'd have as many warnings as before.
test "no deposit is suggested that would bank the notes promised to another rider" {
  var day = honest_day(new_day(17, :month_end).riders)
  play(edit day, [:meet(1, 0, :ketu, 4, 0)])
  found = advise(day.riders, 1, day.minute)
  expect not found.is_empty()
  for suggestion in found {
    seen = forecast_for(day.riders, 0, day.minute, plans: suggestion.plans)
    expect seen.steps.all(step => step.outlook != :exchange_fails)
  }
}

// Going to Mushin before the meeting would be quickest, and would save two doors' change. But the
// rider would be stuck there, without the ₦100 that the partner is bringing.
test "no reordering is suggested that would leave a partner waiting" {
  parcels = [cash_parcel(:mushin, 1500), cash_parcel(:ogba, 1800), cash_parcel(:ketu, 1800)]
  (asker, helper) = (rider_with(Cash { n200: 2 }, parcels), rider_with(Cash { n100: 1 }, []))
  var day = honest_day(meet_first(asker, helper, meeting_at(:ikeja, gets: Cash { n100: 1 })))
  [only] = advise(day.riders, 0, day.minute) else panic("one suggestion")
  expect day.give(:replan(only.plans))
  run_until(edit day, 12 * 60)
  expect day.riders[1].is_home()
}

// Takes the first suggestion for each rider, whenever there's news.
fn follow_advice(edit day: Day, check: fn(Day, Size, Suggestion)) {
  var reports_heard = -1
  while not day.is_over() {
    if day.reports.size > reports_heard and day.takes_new_routes() {
      reports_heard = day.reports.size
      for index in 0..day.riders.size {
        found = advice_for(day, index)
        for suggestion in found { check(day, index, suggestion) }
        if found.first() is some(best) { expect day.give(best.order()) }
      }
    }

    day.tick()
  }
}

test "with honest customers, any suggestion can be followed, and does what it says" (
  number: DayNumber,
  level: Level,
) {
  set_time_limit(120s)
  var day = honest_day(new_day(number, level).riders)
  follow_advice(edit day, (before, index, suggestion) => {
    var trial = copy before
    expect trial.give(suggestion.order())
    finish(edit trial)
    for report in trial.reports[before.reports.size..] {
      :stopped(_, trouble) = report.news else continue
      if suggestion.plans.any(plan => plan.rider == report.rider) {
        expect trouble is :no_change(_)
      }

      if report.rider == index { expect suggestion.troubles_left > 0 }
    }
  })
}

test "whatever customers do, following the advice gets everyone home with the books straight" (
  number: DayNumber,
  level: Level,
) {
  set_time_limit(120s)
  var day = new_day(number, level)
  opening = cash_in_hand(day)
  follow_advice(edit day, (_, _, _) => {})
  banked = day.reports.sum(it => if it.news is :deposited(_, amount) { amount } else { 0 })
  expect cash_in_hand(day)
    == opening + day.riders.sum(rider => rider.load.value_with(:paid_cash)) - banked

  // The next test pins how that one day ends.
  expect day.minute < cutoff_time or (number == 312 and level == :month_end)
}

// At 14:43 a surprise takes Musa near the limit, and only a deposit saves his last sale.
test "a late deposit may bring its rider home after the cutoff, with every stop made" {
  var day = new_day(312, :month_end)
  follow_advice(edit day, (_, _, _) => {})
  musa = day.reports.filter(it => it.rider == 2)
  expect day.minute == cutoff_time + 3 and musa[musa.size - 2].news is :delivered(_, _)
}

test "no meeting is suggested that would keep a rider out past the cutoff" {
  riders = [rider_with(Cash {}, [cash_parcel(:mushin, 2500)]), rider_with(Cash { n500: 1 }, [])]
  expect advise(riders, 0, 16 * 60).map(it => it.remedy) == [:meeting]
  expect advise(riders, 0, 16 * 60 + 40).is_empty()

  var day = new_day(3980, :month_end)
  follow_advice(edit day, (_, _, _) => {})
  expect day.minute < cutoff_time
}

// Late in the day, Amaka is stopped, and a reordering would mend only a door further on.
test "following the first suggestion doesn't leave a rider at a door until the cutoff" {
  var day = new_day(3288, :month_end)
  follow_advice(edit day, (_, _, _) => {})
  expect day.minute < cutoff_time
}

test "a fix isn't withheld because two other riders will be out late at a meeting" {
  exact = Parcel { ..cash_parcel(:mushin, 1500), payment: :cash(Cash { n1000: 1, n500: 1 }) }
  rider = rider_with(Cash {}, [cash_parcel(:surulere, 2500), exact])
  far = rider_with(Cash {}, [phone_parcel(:ikate, 900)])
  riders = meet_first(far, rider_with(Cash {}, []), meeting_at(:yaba)) + [rider]
  expect advise(riders, 2, 15 * 60 + 30).map(it => it.plans[0].route) == [[:door(1), :door(0)]]
}

fn doors_in(route: [Stop]) -> List<Size> {
  route.filter_map(stop => if stop is :door(parcel) { parcel } else { none }).sorted()
}

test "after any orders, a suggestion can be followed, drops no parcel unsaid, and has true figures" (
  number: DayNumber,
  level: Level,
  moves: Moves,
) {
  set_time_limit(120s)
  var day = new_day(number, level)
  play(edit day, moves)
  if not day.takes_new_routes() { return }
  before = List.filled_by(4, rider => forecast_for(day.riders, rider, day.minute))
  for index in 0..4 {
    for suggestion in advice_for(day, index) {
      var trial = copy day
      expect trial.give(suggestion.order())
      after = List.filled_by(4, rider => forecast_for(trial.riders, rider, day.minute))
      expect suggestion.troubles_left == after[index].trouble_count()
      expect suggestion.extra_minutes == after.sum(it => it.home_at) - before.sum(it => it.home_at)
      expect suggestion.extra_late
        == after.sum(it => it.late_count()) - before.sum(it => it.late_count())
      for rider in 0..4 {
        wanted = doors_in(day.riders[rider].route)
          .filter(parcel => rider != index or suggestion.remedy != :take_back(parcel))
        expect doors_in(trial.riders[rider].route) == wanted
        expect rider == index or after[rider].trouble_count() <= before[rider].trouble_count()
      }
    }
  }
}

fn has_exchanged(day: Day) -> Bool { day.reports.any(report => report.news is :exchanged(_)) }

test "helping one rider never costs another a delivery, or spoils a meeting that would have worked" (
  number: DayNumber,
  level: Level,
  appointment: Appointment,
) {
  set_time_limit(120s)
  var day = honest_day(new_day(number, level).riders)
  arrange(edit day, appointment)
  var unhelped = copy day
  finish(edit unhelped)
  for index in 0..4 {
    for suggestion in advice_for(day, index) {
      var helped = copy day
      expect helped.give(suggestion.order())
      finish(edit helped)
      expect has_exchanged(helped) or not has_exchanged(unhelped)
      for other in 0..4 {
        for position, parcel in unhelped.riders[other].load.parcels {
          if other == index or not parcel.is_delivered() { continue }
          expect helped.riders[other].load.parcels[position].is_delivered()
        }
      }
    }
  }
}

test "a suggestion's time home and undelivered parcels are those of the riders that it affects" (
  number: DayNumber,
  level: Level,
  appointment: Appointment,
  minute: Afternoon?,
) {
  var day = new_day(number, level)
  arrange(edit day, appointment)
  run_until(edit day, minute else opening_time)
  for index in 0..4 {
    for suggestion in advice_for(day, index) {
      changed = [0, 1, 2, 3].filter_map(rider => {
        riders = suggestion.equipped(day.riders)
        after = forecast_for(riders, rider, day.minute, plans: suggestion.plans)
        if after == forecast_for(day.riders, rider, day.minute) { none } else { after }
      })

      expect changed.map(it => it.home_at).max() == suggestion.home_at
      expect changed.sum(it => it.undelivered_count()) == suggestion.undelivered
    }
  }
}

type Afternoon = Int where 14 * 60 <= it < 17 * 60

// With no help until the afternoon, riders are still stopped wherever their first trouble was.
test "however late it's taken, a suggestion that clears the route gets its parcels delivered" (
  number: DayNumber,
  level: Level,
  appointment: Appointment,
  minute: Afternoon,
) {
  set_time_limit(120s)
  var day = honest_day(new_day(number, level).riders)
  arrange(edit day, appointment)
  run_until(edit day, minute)
  for index in 0..4 {
    for suggestion in advice_for(day, index).filter(it => it.clears_route()) {
      var helped = copy day
      expect helped.give(suggestion.order())
      wanted = doors_in(helped.riders[index].route)
      finish(edit helped)
      expect wanted.all(parcel => helped.riders[index].load.parcels[parcel].is_delivered())
    }
  }
}

// Trying every move of every stop would break the test's limits on time and memory.
test "advice still comes at once for a route with a thousand deposits" {
  var day = new_day(269, :market)
  route = day.riders[0].route + List.filled(1000, Stop.bank(:ikeja))
  expect day.give(replan(route))
  expect advice_for(day, 0).map(it => it.remedy) == [:top_up(Cash { n200: 1 })]
}

type Deposits = Int where 0 <= it <= 1000

// The long route may be that of the rider who needs help, or of one who could bring change.
test "whoever has a long route, everyone's advice comes within the test's limits" (
  number: DayNumber,
  level: Level,
  rider: Who,
  deposits: Deposits,
) {
  set_time_limit(120s)
  var day = new_day(number, level)
  route = List.filled(deposits, Stop.bank(:yaba)) + day.riders[rider].route
  expect day.give(replan(route, rider: rider))
  for index in 0..4 {
    for suggestion in advice_for(day, index) {
      var trial = copy day
      expect trial.give(suggestion.order())
    }
  }
}

test "the first suggestion for a stopped rider gets them moving" (number: DayNumber, level: Level) {
  var day = new_day(number, level)
  run_until(edit day, 12 * 60)
  for index, rider in day.riders {
    if not rider.is_stopped() { continue }
    frees = advice_for(day, index).map(suggestion => {
      var trial = copy day
      expect trial.give(suggestion.order())
      trial.tick()
      not trial.riders[index].is_stopped()
    })

    expect frees.first() == true
  }
}
