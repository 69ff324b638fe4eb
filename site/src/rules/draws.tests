import ./advice { advise }
import ./books { as_csv }
import ./cash { one }
import ./day { Day, Order, cutoff_time, opening_time }
import ./forecast { forecast_for }
import ./morning { DayNumber, Level, new_day }
import ./moves { Appointment, Moves, Who, advice_for, arrange, play }
import ./plan { Plan, with_float }
import ./safe { starting_notes }
import ./samples {
  cash_parcel, finish, honest_day, meet_last, meeting_at, phone_parcel, rider_with, run_until,
}
import ./suggestion { Suggestion }
import ./swap { Swap }

// The notes, the problems left and the route.
fn top_up_for(rider: Rider, free: Cash) -> (Cash, Int, List<Stop>)? {
  for suggestion in advise([rider], 0, opening_time, free: free) {
    :top_up(notes) = suggestion.remedy else continue
    return (notes, suggestion.troubles_left, suggestion.plans[0].route)
  }

  none
}

test "a top-up takes the fewest naira, and then the fewest notes, of those that are free" {
  rider = rider_with(Cash { n200: 1, n50: 1 }, [cash_parcel(:mushin, 2550)])
  expect top_up_for(rider, starting_notes)?.0 == Cash { n200: 1 }
  expect top_up_for(rider, Cash { n100: 1, n50: 4 })?.0 == Cash { n100: 1, n50: 2 }
  expect top_up_for(rider, Cash { n500: 2, n100: 1 }) is none
}

test "a top-up may mend a door by saving the small notes at an earlier one" {
  rider = rider_with(Cash { n100: 2 }, [cash_parcel(:mushin, 1800), cash_parcel(:oshodi, 1900)])
  expect top_up_for(rider, Cash { n200: 4 }) == (Cash { n200: 1 }, 0, rider.route)
}

// A third ₦200 would serve the first door, and leave nothing for the other two.
test "a top-up mends as many doors as it can, even where more notes would mend fewer" {
  parcels = [cash_parcel(:mushin, 1400), cash_parcel(:oshodi, 1800), cash_parcel(:ikeja, 1800)]
  rider = rider_with(Cash {}, parcels)
  expect top_up_for(rider, Cash { n200: 3 }) == (Cash { n200: 2 }, 1, rider.route)
}

// The two prices come to ₦9,950, and the limit is ₦10,000.
test "a top-up brings the deposit that its own notes make necessary" {
  parcels = [cash_parcel(:oshodi, 7000), cash_parcel(:ogba, 2950)]
  expect top_up_for(rider_with(Cash {}, parcels), starting_notes)
    == (Cash { n50: 1 }, 0, [:door(0), :door(1)])
  dearer = [cash_parcel(:oshodi, 7000), cash_parcel(:ogba, 2900)]
  expect top_up_for(rider_with(Cash { n50: 1 }, dearer), Cash { n100: 1 })
    == (Cash { n100: 1 }, 0, [:door(0), :bank(:ikeja), :door(1)])
}

test "a full pouch is offered no top-up" {
  expect top_up_for(rider_with(Cash { n1000: 10 }, [cash_parcel(:ogba, 2900)]), starting_notes)
    is none
}

fn call_for(rider: Rider, now: Int, free: Cash = starting_notes) -> Suggestion? {
  advise([rider], 0, now, free: free).first_where(it => it.remedy is :hub_call(_))
}

test "the safe offers a top-up at 09:00, and a call after that, if it's home by the cutoff" {
  rider = rider_with(Cash {}, [cash_parcel(:surulere, 2500)])
  remedies = [opening_time, opening_time + 1, cutoff_time - 42, cutoff_time - 41].map(
    now => advise([rider], 0, now, free: starting_notes).map(it => it.remedy)
  )
  notes = Cash { n500: 1 }
  expect remedies == [[:top_up(notes)], [:hub_call(notes)], [:hub_call(notes)], []]
}

// The hub is on the way from Surulere to Ebute Metta, near enough, and this rider has left it.
test "a call goes where it's least out of the way" {
  parcels = [phone_parcel(:surulere, 900), cash_parcel(:ebute_metta, 2800)]
  rider = Rider { ..rider_with(Cash {}, parcels), place: :mile_2 }
  expect call_for(rider, 10 * 60)?.plans
    == [Plan { rider: 0, route: [:door(0), :hub_call(Swap { gets: Cash { n200: 1 } }), :door(1)] }]
}

test "a rider who has a call ahead isn't offered a second" {
  var rider = rider_with(Cash {}, [cash_parcel(:surulere, 2500)])
  rider.route.push(:hub_call(Swap { gets: Cash { n50: 1 } }))
  expect call_for(rider, 10 * 60) is none
}

test "a call that can't mend a stopped rider's own door comes after taking the parcel back" {
  var day =
    honest_day([rider_with(Cash {}, [cash_parcel(:surulere, 2950), cash_parcel(:mushin, 1800)])])
  run_until(edit day, 10 * 60)
  expect advise(day.riders, 0, day.minute, free: Cash { n200: 1 }).map(it => it.remedy)
    == [:take_back(0), :hub_call(Cash { n200: 1 })]
}

test "on market day 269, one ₦200 gets Tunde to the end of his route if Chinedu pays as he said" {
  var day = honest_day(new_day(269, :market).riders)
  run_until(edit day, 11 * 60 + 3)
  call = advice_for(day, 0).first_where(it => it.remedy == :hub_call(Cash { n200: 1 }))
  expect day.give(call?.order() else panic("it's offered"))
  finish(edit day)
  expect as_csv(day).lines()[1].starts_with("Tunde,2950,21650,0,200,24800,24800,")
  expect as_csv(day).lines().last() == "Hub safe,2400,0,0,-200,2200,2200,0,0,0,0,0,0"
}

// With one ₦100, the door would take the note that the partner has been promised.
test "a top-up is found though the meeting already has a warning for the partner's sake" {
  asker = rider_with(Cash { n100: 1 }, [cash_parcel(:mushin, 1800)])
  partner = rider_with(Cash {}, [cash_parcel(:surulere, 1500)])
  riders = meet_last(asker, partner, meeting_at(:ikeja, gives: Cash { n100: 1 }))
  found = advise(riders, 0, opening_time, free: Cash { n100: 4 })
  expect found.any(it => it.remedy == :top_up(Cash { n100: 2 }))
}

// What follows is a slow model, which gives every order that it could on a copy of the day.

// `left` is the stops that still fail. A partner who's stuck makes one more problem than that.
data Trial {
  notes: Cash,
  route: List<Stop>,
  left: List<Stop>,
  is_stuck: Bool,
  problems: Int = 0,
  delay: Int = 0,
  home_at: Int = 0,
}

fn Trial.cost(self) -> (Int, Bool, Int, Int, Int) {
  (@problems, @is_stuck, @delay, @notes.total(), Note.all.sum(note => @notes.count(note)))
}

// It's none if the order is refused, breaks the limit, or makes trouble for someone else.
fn trial_of(day: Day, index: Size, order: Order, notes: Cash) -> Trial? {
  var tried = copy day
  if not tried.give(order) { return none }
  if first_breach(tried.riders[index].load, tried.riders[index].route) is not none { return none }
  route = tried.riders[index].route
  left = failing_stops(tried.riders, index, day.minute, route)
  is_stuck = day.riders[index].is_stopped() and left.has(day.riders[index].route[0])
  var trial = Trial { notes, route, left, is_stuck }
  for rider in 0..4 {
    if rider != index and day.riders[rider].meeting() is none { continue }
    before = forecast_for(day.riders, rider, day.minute)
    after = forecast_for(tried.riders, rider, day.minute)
    if rider == index { trial.problems = after.trouble_count() }
    if rider != index and after.has_new_trouble(before) { return none }
    trial.delay += after.home_at - before.home_at + 30 * (after.late_count() - before.late_count())
    if after != before { trial.home_at = max(trial.home_at, after.home_at) }
  }

  trial
}

fn every_part(free: Cash) -> List<Cash> {
  var parts: List<Cash> = [Cash {}]
  for note in Note.all {
    for part in copy parts {
      for count in 1..=free.count(note) {
        var more = part
        more.set_count(note, count)
        parts.push(more)
      }
    }
  }

  parts[1..]
}

fn failing_stops(riders: [Rider], index: Size, now: Int, route: [Stop]) -> List<Stop> {
  seen = forecast_for(riders, index, now, plans: [Plan { rider: index, route }])
  seen.steps.filter(it => it.outlook is not :fine(_)).map(it => it.stop)
}

// Spare notes mend nothing, but their weight can lead to other deposits, which may be better.
// `left_with` gives the stops that would fail on a trial's own route, if it took other notes.
fn without_spare_notes(trials: [Trial], left_with: fn(Trial, Cash) -> List<Stop>) -> List<Trial> {
  trials.filter(trial => {
    notes = trial.notes
    not trials.any(other => other.notes.total() < notes.total() and other.left == trial.left)
      and left_with(trial, Cash {}) != trial.left
      and Note.all.all(
        note => notes.count(note) == 0 or left_with(trial, notes.minus(one(note))) != trial.left
      )
  })
}

fn every_top_up(day: Day, index: Size) -> List<Trial> {
  trials = every_part(day.free_notes()).filter_map(gets => {
    rider = with_float(day.riders, index, Swap { gets })[index]
    route = with_deposits(rider, rider.route)
    trial_of(day, index, :change_float(Plan { rider: index, route }, Swap { gets }), gets)
  })

  without_spare_notes(trials, (trial, gets) => {
    failing_stops(with_float(day.riders, index, Swap { gets }), index, day.minute, trial.route)
  })
}

fn every_call(day: Day, index: Size) -> List<Trial> {
  rider = day.riders[index]
  var found = List<Trial>()
  for position in 0..=rider.route.size {
    trials = every_part(day.free_notes()).filter_map(gets => {
      route = with_deposits(rider, inserted(rider.route, position, :hub_call(Swap { gets })))
      trial_of(day, index, :replan([Plan { rider: index, route }]), gets)
    })

    found += without_spare_notes(trials, (trial, gets) => {
      route =
        trial.route.map(it => if it is :hub_call(_) { Stop.hub_call(Swap { gets }) } else { it })
      failing_stops(day.riders, index, day.minute, route)
    })
  }

  found.filter(trial => trial.home_at < cutoff_time)
}

// Nothing need be offered without a shortage, or unless it mends more than deposits alone.
fn expect_best(day: Day, index: Size, offered: Trial?, trials: [Trial]) {
  rider = day.riders[index]
  steps = steps_on(day.riders, index, day.minute, with_deposits(rider, rider.route))
  warnings = forecast_for(day.riders, index, day.minute).trouble_count()
  to_beat = min(warnings, steps.count(step => step.is_trouble()))
  is_short = steps.any(step => step.outlook is :trouble(:no_change(_)))
  match offered {
    some(best) =>
      expect is_short and best.problems < warnings and trials.all(it => best.cost() <= it.cost())
    none => expect not (is_short and trials.any(it => it.problems < to_beat))
  }
}

fn expect_best_top_ups(day: Day) {
  for index in 0..4 {
    offered = advice_for(day, index).filter_map(it => {
      :top_up(notes) = it.remedy else return none
      trial_of(day, index, it.order(), notes) else panic("it can be followed")
    })

    expect_best(day, index, offered.first(), every_top_up(day, index))
  }
}

test "the suggested top-up is as good as the best of every bundle in the safe" (
  number: DayNumber,
  level: Level,
  appointment: Appointment,
  moves: Moves,
) {
  set_time_limit(120s)
  var day = new_day(number, level)
  arrange(edit day, appointment)
  play(edit day, moves.filter(move => move is not :wait(_)))
  if day.takes_new_floats() { expect_best_top_ups(day) }
}

// With ₦2,750 in place of ₦250, Musa would be sent to other banks, and be 15 minutes better off.
test "a top-up doesn't empty the safe for the sake of other deposits" {
  var day = new_day(19, :month_end)
  play(edit day, [:reorder(2, 0, 6), :float(0, [:n500], [])])
  expect advice_for(day, 2).any(it => it.remedy == :top_up(Cash { n200: 1, n50: 1 }))
}

type Minute = Int where 9 * 60 < it < 17 * 60

fn expect_best_call(day: Day, index: Size) {
  offered = advice_for(day, index).filter_map(it => {
    :hub_call(notes) = it.remedy else return none
    trial_of(day, index, it.order(), notes) else panic("it can be followed")
  })

  expect_best(day, index, offered.first(), every_call(day, index))
}

test "the suggested call is as good as the best of every bundle, in every place on the route" (
  number: DayNumber,
  level: Level,
  appointment: Appointment,
  minute: Minute,
  index: Who,
) {
  set_time_limit(120s)
  var day = new_day(number, level)
  arrange(edit day, appointment)
  run_until(edit day, minute)
  expect_best_call(day, index)
}
