// One working day, which runs a minute at a time. Its parts have the dispatcher's orders, what
// happens at each stop, and the proofs about the whole fleet's cash.
import json { Json }
import ./cash { Cash, Note }
import ./load { Load, keeps_past }
import ./parcel { Customer, Fate, Parcel }
import ./plan { Plan, can_follow_routes, replanned, with_float, with_plans }
import ./pouch { Entry, Pouch, gains_add_up, kept_after_deposit }
import ./radio { News, Report }
import ./rider { Rider }
import ./route { Meeting, Stop }
import ./safe { Safe, left_after_calls, starting_notes }
import ./soundness { are_sound, covers_calls, cross_off, frees_notes, promised_to }
import ./swap { Swap }

part orders, stops, fleet

pub const opening_time = 9 * 60

// Anyone who's still out at this time is called in.
pub const cutoff_time = 17 * 60

pub type Day {
  pub readonly minute: Int = opening_time,
  pub readonly riders: List<Rider>,
  pub readonly safe: Safe,
  pub readonly reports: List<Report> = [],
  // There's one for each parcel of each rider. They're private, so the look-ahead can't peek.
  customers: List<List<Customer>>,
}
  // Whatever a rider hands over in an exchange, another rider or the safe receives, and the other
  // way round, in naira and note by note.
  claim @riders.sum(rider => rider.load.pouch.exchanged) + @safe.exchanged == 0
  claim every note: Note {
    @riders.sum(rider => rider.load.pouch.gain_from_exchanges(note))
      == @safe.opening.count(note) - @safe.notes.count(note)
  }
  // The safe holds every note that's set aside, and none is promised twice.
  claim covers_calls(@safe.notes, @riders)
  // No route leads to a settled parcel, and no rider goes to a meeting that the other doesn't have.
  claim are_sound(@riders)
  // Everyone has been called in by the cutoff, and can't be sent out again.
  claim @minute < cutoff_time or every rider in @riders { rider.route.is_empty() }
  // Each parcel is settled the way that its own customer settled it.
  claim @customers.size == @riders.size
    and every i in 0..@riders.size { are_settled_by(@riders[i].load.parcels, @customers[i]) }
  // Nothing is sold, banked or exchanged until the clock moves.
  claim @minute >= opening_time
  claim @minute > opening_time
    or (@safe.notes == @safe.opening
      and every rider in @riders { rider.load.pouch.entries.is_empty() })
  // Once it has, the books can't be made to balance by a fresh pouch or safe, or by other parcels.
  claim every method {
    (keeps_loads(old @riders, @riders) and @safe.opening == old @safe.opening)
      or (old @minute == opening_time
        and @minute == opening_time
        and keeps_all_but_floats(old @riders, @riders))
  }
  // Until then, floats only move notes about.
  claim every method {
    every note: Note {
      opening_count(@riders, @safe, note) == opening_count(old @riders, old @safe, note)
    }
  }

spec fn are_settled_by(parcels: [Parcel], customers: [Customer]) -> Bool {
  customers.size == parcels.size and every i in 0..parcels.size {
    match parcels[i].fate {
      :aboard => true
      :refused => customers[i].payment is none
      :paid_cash => customers[i].payment == parcels[i].payment
      :paid_phone => customers[i].payment is some(:phone) or customers[i].can_transfer
    }
  }
}

spec fn keeps_loads(before: [Rider], after: [Rider]) -> Bool {
  after.size == before.size
    and every i in 0..before.size { keeps_past(before[i].load, after[i].load) }
}

spec fn keeps_all_but_floats(before: [Rider], after: [Rider]) -> Bool {
  after.size == before.size and every i in 0..before.size {
    after[i].load.parcels == before[i].load.parcels
      and after[i].load.pouch.limit == before[i].load.pouch.limit
  }
}

// How many of this note the riders and the safe opened with, between them.
spec fn opening_count(riders: [Rider], safe: Safe, note: Note) -> Int {
  safe.opening.count(note) + riders.sum(rider => rider.load.pouch.opening.count(note))
}

pub fn Day.new(riders: [Rider], customers: [List<Customer>], safe: Cash = starting_notes) -> Day {
  require riders.all(rider => rider.load.pouch.entries.is_empty())
  require riders.all(rider => rider.load.parcels.all(parcel => parcel.fate == :aboard))
  require customers.map(list => list.size) == riders.map(rider => rider.load.parcels.size)
  require can_follow_routes(riders) and left_after_calls(safe, riders) is not none

  Day { riders, safe: Safe(safe), customers }
}

pub fn Day.is_over(self) -> Bool { @riders.all(rider => rider.is_home()) }

pub fn Day.is_closed(self) -> Bool { @riders.all(rider => rider.is_signed_off) }

// The notes in the safe that aren't set aside for anyone.
pub fn Day.free_notes(self) -> Cash {
  claim every note: Note {
    result.count(note) == @safe.notes.count(note) - promised_to(@riders, note)
  }

  left_after_calls(@safe.notes, @riders) else panic("the safe holds what's set aside")
}

// The number of doors at which a rider has been stopped, however many times they tried each.
pub fn Day.stoppage_count(self) -> Int {
  var doors = Set<(Size, Size)>()
  for report in @reports {
    if report.news is :stopped(parcel, _) { doors.add((report.rider, parcel)) }
  }

  doors.size
}

pub fn Day.tick(edit self) {
  claim if old @is_over() { identical(self, old self) } else { @minute == old @minute + 1 }
  claim pays_only_at_stops(old @riders, @riders)

  if @is_over() { return }
  if @minute + 1 == cutoff_time { @call_in() }
  @minute += 1
  for index in 0..@riders.size {
    if @riders[index].busy_until <= @minute { @act(index) }
  }
}

// Routes only get shorter, and a pouch changes only as a stop is crossed off its rider's route.
spec fn pays_only_at_stops(before: [Rider], after: [Rider]) -> Bool {
  after.size == before.size and every i in 0..before.size {
    after[i].route.size < before[i].route.size
      or (after[i].route.size == before[i].route.size
        and identical(after[i].load.pouch, before[i].load.pouch))
  }
}

fn Day.call_in(edit self) {
  claim every i in 0..@riders.size { identical(@riders[i].load, old @riders[i].load) }
  claim @minute == old @minute and every rider in @riders { rider.route.is_empty() }

  for index in 0..@riders.size { @riders[index].route.clear() }
}

fn Day.act(edit self, index: Size) {
  proved require @minute > opening_time
  claim @minute == old @minute and pays_only_at_stops(old @riders, @riders)

  if @riders[index].activity is :awaiting_transfer(parcel) { @finish_transfer(index, parcel) }
  if @riders[index].place != @riders[index].destination() {
    @riders[index].ride_on(@minute)
    return
  }

  match copy @riders[index].route.first() {
    some(:door(parcel)) => @knock(index, parcel)
    some(:bank(_)) => @deposit(index)
    some(:meeting(meeting)) => @meet(index, meeting)
    some(:hub_call(swap)) => @call_at_hub(index, swap)
    none => @park(index)
  }
}

fn Day.park(edit self, index: Size) {
  if @riders[index].activity == :at_hub { return }
  @riders[index].activity = :at_hub
  @report(index, :home)
}

fn Day.report(edit self, rider: Size, news: News) {
  @reports.push(Report { minute: @minute, rider, news })
}
