// One working day, which runs a minute at a time.
import json { Json }
import ./cash { Cash, Note }
import ./load { Load, keeps_past }
import ./parcel { Customer, Fate, Parcel }
import ./plan { Plan, can_follow_routes, left_after_calls, replanned, with_float, with_plans }
import ./pouch { Entry, Pouch, gains_add_up, kept_after_deposit }
import ./radio { News, Report }
import ./rider { Rider }
import ./route { Meeting, Stop }
import ./safe { Safe, starting_notes }
import ./soundness { are_sound, covers_calls, cross_off, frees_notes, promised_to }
import ./swap { Swap }

pub const opening_time = 9 * 60

// Anyone who's still out at this time is called in.
pub const cutoff_time = 17 * 60

pub const minutes_for_transfer = 15

// What a dispatcher can tell the riders to do. A change of float comes with its rider's route, as a
// heavier pouch may need a deposit.
pub type Order =
  | replan(List<Plan>)
  | ask_for_transfer(rider: Size)
  | sign_off(rider: Size)
  | change_float(plan: Plan, swap: Swap)

pub Order is Json

pub type Day {
  pub readonly minute: Int = opening_time,
  pub readonly riders: List<Rider>,
  pub readonly safe: Safe,
  pub readonly reports: List<Report> = [],
  // There's one for each parcel of each rider. They're private, so the look-ahead can't peek.
  customers: List<List<Customer>>,
}
  // Whatever a rider hands over in an exchange, another rider or the safe receives, and the other
  // way round, in naira and note by note.
  claim @riders.sum(rider => rider.load.pouch.exchanged) + @safe.exchanged == 0
  claim every note: Note {
    @riders.sum(rider => rider.load.pouch.gain_from_exchanges(note))
      == @safe.opening.count(note) - @safe.notes.count(note)
  }
  // The safe holds every note that's set aside, and none is promised twice.
  claim covers_calls(@safe.notes, @riders)
  // No route leads to a settled parcel, and no rider goes to a meeting that the other doesn't have.
  claim are_sound(@riders)
  // Everyone has been called in by the cutoff, and can't be sent out again.
  claim @minute < cutoff_time or every rider in @riders { rider.route.is_empty() }
  // Each parcel is settled the way that its own customer settled it.
  claim @customers.size == @riders.size
    and every i in 0..@riders.size { are_settled_by(@riders[i].load.parcels, @customers[i]) }
  // Nothing is sold, banked or exchanged until the clock moves.
  claim @minute >= opening_time
  claim @minute > opening_time
    or (@safe.notes == @safe.opening
      and every rider in @riders { rider.load.pouch.entries.is_empty() })
  // Once it has, the books can't be made to balance by a fresh pouch or safe, or by other parcels.
  claim every method {
    (keeps_loads(old @riders, @riders) and @safe.opening == old @safe.opening)
      or (old @minute == opening_time
        and @minute == opening_time
        and keeps_all_but_floats(old @riders, @riders))
  }
  // Until then, floats only move notes about.
  claim every method {
    every note: Note {
      opening_count(@riders, @safe, note) == opening_count(old @riders, old @safe, note)
    }
  }

spec fn are_settled_by(parcels: [Parcel], customers: [Customer]) -> Bool {
  customers.size == parcels.size and every i in 0..parcels.size {
    match parcels[i].fate {
      :aboard => true
      :refused => customers[i].payment is none
      :paid_cash => customers[i].payment == parcels[i].payment
      :paid_phone => customers[i].payment is some(:phone) or customers[i].can_transfer
    }
  }
}

spec fn keeps_loads(before: [Rider], after: [Rider]) -> Bool {
  after.size == before.size
    and every i in 0..before.size { keeps_past(before[i].load, after[i].load) }
}

spec fn keeps_all_but_floats(before: [Rider], after: [Rider]) -> Bool {
  after.size == before.size and every i in 0..before.size {
    after[i].load.parcels == before[i].load.parcels
      and after[i].load.pouch.limit == before[i].load.pouch.limit
  }
}

// How many of this note the riders and the safe opened with, between them.
spec fn opening_count(riders: [Rider], safe: Safe, note: Note) -> Int {
  safe.opening.count(note) + riders.sum(rider => rider.load.pouch.opening.count(note))
}

pub fn Day.new(riders: [Rider], customers: [List<Customer>], safe: Cash = starting_notes) -> Day {
  require riders.all(rider => rider.load.pouch.entries.is_empty())
  require riders.all(rider => rider.load.parcels.all(parcel => parcel.fate == :aboard))
  require customers.map(list => list.size) == riders.map(rider => rider.load.parcels.size)
  require can_follow_routes(riders) and left_after_calls(safe, riders) is not none

  Day { riders, safe: Safe(safe), customers }
}

pub fn Day.is_over(self) -> Bool { @riders.all(rider => rider.is_home()) }

pub fn Day.is_closed(self) -> Bool { @riders.all(rider => rider.is_signed_off) }

pub fn Day.takes_new_routes(self) -> Bool {
  claim result
    == (@minute < 17 * 60
      and any rider in @riders { rider.activity != :at_hub or not rider.route.is_empty() })

  @minute < cutoff_time and not @is_over()
}

pub fn Day.takes_new_floats(self) -> Bool {
  claim result == (@minute == 9 * 60 and @takes_new_routes())

  @minute == opening_time and @takes_new_routes()
}

// The notes in the safe that aren't set aside for anyone.
pub fn Day.free_notes(self) -> Cash {
  claim every note: Note {
    result.count(note) == @safe.notes.count(note) - promised_to(@riders, note)
  }

  left_after_calls(@safe.notes, @riders) else panic("the safe holds what's set aside")
}

pub fn Day.can_change_float(self, index: Size, swap: Swap) -> Bool {
  // Any notes can move, if they're in the pouch or free in the safe, and the pouch has room.
  claim result
    == (@takes_new_floats()
      and @riders.get(index) is some(rider)
      and rider.load.pouch.notes.holds(swap.gives)
      and rider.load.pouch.notes.total() - swap.gives.total() + swap.gets.total()
        <= rider.load.pouch.limit
      and every note: Note {
        swap.gets.count(note) + promised_to(@riders, note) <= @safe.notes.count(note)
      })

  @takes_new_floats()
    and index < @riders.size
    and @free_notes().holds(swap.gets)
    and @riders[index].load.can_exchange(swap)
}

// The number of doors at which a rider has been stopped, however many times they tried each.
pub fn Day.stoppage_count(self) -> Int {
  var doors = Set<(Size, Size)>()
  for report in @reports {
    if report.news is :stopped(parcel, _) { doors.add((report.rider, parcel)) }
  }

  doors.size
}

// Exchanges cancel out, so every naira is in a pouch, in the safe or at a bank.
pub proof fn fleet_balances(day: Day) {
  claim day.safe.notes.total() + day.riders.sum(rider => rider.load.pouch.notes.total())
    == day.safe.opening.total()
      + day.riders.sum(rider => rider.load.pouch.opening.total())
      + day.riders.sum(rider => rider.load.pouch.collected)
      - day.riders.sum(rider => rider.load.pouch.deposited)

  // Adding up the pouches' own balances leaves the exchanges, which the safe's cancel.
  each_pouch_balances(day.riders)
}

proof fn each_pouch_balances(riders: [Rider]) {
  claim riders.sum(rider => rider.load.pouch.notes.total())
    == riders.sum(rider => rider.load.pouch.opening.total())
      + riders.sum(rider => rider.load.pouch.collected)
      - riders.sum(rider => rider.load.pouch.deposited)
      + riders.sum(rider => rider.load.pouch.exchanged)

  if riders.size > 0 { each_pouch_balances(riders[..riders.size - 1]) }
}

// No note comes from nowhere or vanishes. Between them, the riders and the safe hold those that
// they opened with and those that customers handed over, less those that went as change or to a
// bank.
pub proof fn fleet_keeps_its_notes(day: Day, note: Note) {
  claim day.safe.notes.count(note) + day.riders.sum(rider => rider.load.pouch.notes.count(note))
    == day.safe.opening.count(note)
      + day.riders.sum(rider => rider.load.pouch.opening.count(note))
      + day.riders.sum(rider => rider.load.pouch.gain_from_outside(note))

  each_pouch_adds_up(day.riders, note)
}

proof fn each_pouch_adds_up(riders: [Rider], note: Note) {
  claim riders.sum(rider => rider.load.pouch.notes.count(note))
    == riders.sum(rider => rider.load.pouch.opening.count(note))
      + riders.sum(rider => rider.load.pouch.gain_from_exchanges(note))
      + riders.sum(rider => rider.load.pouch.gain_from_outside(note))

  if riders.last() is some(last) {
    gains_add_up(last.load.pouch, note)
    each_pouch_adds_up(riders[..riders.size - 1], note)
  }
}

// Returns false if the order can't be followed.
pub fn Day.give(edit self, order: Order) -> Bool {
  claim result or identical(self, old self)

  // Only a change of float moves money by itself. Otherwise that takes a stop.
  claim order is :change_float(_, _) or identical(@safe, old @safe)
  claim every i in 0..@riders.size {
    (order is :change_float(plan, _) and plan.rider == i)
      or identical(@riders[i].load.pouch, old @riders[i].load.pouch)
  }

  // A float changes only when it may, in no time, and by just the notes that the safe gives and
  // takes.
  claim if result and order is :change_float(plan, swap) {
    (old self).can_change_float(plan.rider, swap) and @minute == old @minute and every note: Note {
      gain = swap.gets.count(note) - swap.gives.count(note)
      @riders[plan.rider].load.pouch.notes.count(note)
          == old @riders[plan.rider].load.pouch.notes.count(note) + gain
        and @safe.notes.count(note) == old @safe.notes.count(note) - gain
    }
  }

  // One that may be made is never refused, if it leaves the route alone.
  claim if order is :change_float(plan, swap)
      and (old self).can_change_float(plan.rider, swap)
      and plan.route == old @riders[plan.rider].route {
    result
  }

  // New routes are taken whenever they're sound, the safe has their notes and the day is still
  // open.
  claim if order is :replan(plans) {
    match with_plans(old @riders, plans) {
      some(after)
        if are_sound(after) and covers_calls(old @safe.notes, after) and old @takes_new_routes() =>
          result and identical(@riders, after)
      else => not result
    }
  }

  // A customer is asked for a transfer once at most, and while the rider is stopped at their door.
  claim if result and order is :ask_for_transfer(index) {
    old @riders[index].activity is :stopped(parcel, _)
      and old @riders[index].route.first() == Stop.door(parcel)
      and not old @riders[index].load.parcels[parcel].was_asked_to_transfer
      and @riders[index].load.parcels[parcel].was_asked_to_transfer
  }

  // A pouch is counted only once everyone is home, and from then on no order sends anyone out.
  claim if result and order is :sign_off(_) { old @is_over() }
  claim if old @is_over() { @is_over() }

  match order {
    :replan(plans) => {
      if not @takes_new_routes() { return false }
      after = replanned(@riders, plans) else return false
      if left_after_calls(@safe.notes, after) is none { return false }
      @riders = after
    }
    :ask_for_transfer(index) => {
      if index >= @riders.size { return false }
      parcel = @riders[index].transfer_to_ask_for() else return false
      @riders[index].load.mark_asked_to_transfer(parcel)
      @riders[index].activity = :awaiting_transfer(parcel)
      @riders[index].busy_until = @minute + minutes_for_transfer
    }
    :sign_off(index) => {
      if index >= @riders.size or @riders[index].is_signed_off or not @is_over() { return false }
      @riders[index].is_signed_off = true
    }
    :change_float(plan, swap) => {
      if not @can_change_float(plan.rider, swap) { return false }
      after = replanned(with_float(@riders, plan.rider, swap), [plan]) else return false
      notes = swap.mirrored().applied_to(@safe.notes)
      if left_after_calls(notes, after) is none { return false }
      @riders = after
      @safe = Safe(notes)
    }
  }

  true
}

pub fn Day.tick(edit self) {
  claim if old @is_over() { identical(self, old self) } else { @minute == old @minute + 1 }
  claim pays_only_at_stops(old @riders, @riders)

  if @is_over() { return }
  if @minute + 1 == cutoff_time { @call_in() }
  @minute += 1
  for index in 0..@riders.size {
    if @riders[index].busy_until <= @minute { @act(index) }
  }
}

// Routes only get shorter, and a pouch changes only as a stop is crossed off its rider's route.
spec fn pays_only_at_stops(before: [Rider], after: [Rider]) -> Bool {
  after.size == before.size and every i in 0..before.size {
    after[i].route.size < before[i].route.size
      or (after[i].route.size == before[i].route.size
        and identical(after[i].load.pouch, before[i].load.pouch))
  }
}

fn Day.call_in(edit self) {
  claim every i in 0..@riders.size { identical(@riders[i].load, old @riders[i].load) }
  claim @minute == old @minute and every rider in @riders { rider.route.is_empty() }

  for index in 0..@riders.size { @riders[index].route.clear() }
}

fn Day.act(edit self, index: Size) {
  proved require @minute > opening_time
  claim @minute == old @minute and pays_only_at_stops(old @riders, @riders)

  if @riders[index].activity is :awaiting_transfer(parcel) { @finish_transfer(index, parcel) }
  if @riders[index].place != @riders[index].destination() {
    @riders[index].ride_on(@minute)
    return
  }

  match copy @riders[index].route.first() {
    some(:door(parcel)) => @knock(index, parcel)
    some(:bank(_)) => @deposit(index)
    some(:meeting(meeting)) => @meet(index, meeting)
    some(:hub_call(swap)) => @call_at_hub(index, swap)
    none => @park(index)
  }
}

fn Day.knock(edit self, index: Size, parcel: Size) {
  proved require @minute > opening_time and @riders[index].has_reached(:door(parcel))

  spec load = old @riders[index].load
  spec fate = fate_at_door(load.pouch, load.parcels[parcel].price, old @customers[index][parcel])
  claim @riders[index].load.parcels[parcel].fate == fate
  claim @riders[index].is_stopped() == (fate == :aboard)
  claim fate == :paid_cash or identical(@riders[index].load.pouch, load.pouch)
  claim every i in 0..@riders.size { i == index or identical(@riders[i], old @riders[i]) }

  edit rider = @riders[index]
  spec before = rider
  payment = @customers[index][parcel].payment else {
    rider.load.mark_refused(@minute, parcel)
    rider.finish_stop(@minute)
    proof cross_off(before, rider, :door(parcel))
    @report(index, :refused(parcel))
    return
  }

  was_surprise = payment != rider.load.parcels[parcel].payment
  if rider.load.deliver(@minute, parcel, payment) is some(trouble) {
    is_news = not rider.is_stopped()
    rider.activity = :stopped(parcel, trouble)
    if is_news { @report(index, :stopped(parcel, trouble)) }
  } else {
    rider.finish_stop(@minute)
    proof cross_off(before, rider, :door(parcel))
    @report(index, :delivered(parcel, was_surprise))
  }
}

// A customer with cash is served just when the pouch has their change, and room for the price.
spec fn fate_at_door(pouch: Pouch, price: Int, customer: Customer) -> Fate {
  payment = customer.payment else return :refused
  :cash(tender) = payment else return :paid_phone
  has_change = any change: Cash { pouch.notes.can_pay(tender.total() - price, change) }
  if has_change and pouch.notes.total() + price <= pouch.limit { :paid_cash } else { :aboard }
}

fn Day.finish_transfer(edit self, index: Size, parcel: Size) {
  claim every i in 0..@riders.size {
    @riders[i].route.size <= old @riders[i].route.size
      and identical(@riders[i].load.pouch, old @riders[i].load.pouch)
  }

  edit rider = @riders[index]
  spec before = rider
  if @customers[index][parcel].can_transfer {
    _ = rider.load.deliver(@minute, parcel, :phone)
    rider.route.retain(stop => stop != :door(parcel))
    proof cross_off(before, rider, :door(parcel))
    @report(index, :delivered(parcel, true))
  } else {
    @report(index, :transfer_failed(parcel))
  }
}

fn Day.deposit(edit self, index: Size) {
  proved require @minute > opening_time and @riders[index].has_reached(:bank(@riders[index].place))
  claim @riders[index].load.pouch.notes
    == (old @riders[index].load.pouch.notes).smallest_within(kept_after_deposit)

  edit rider = @riders[index]
  before = rider.load.pouch.deposited
  rider.load.deposit(@minute)
  rider.finish_stop(@minute)
  @report(index, :deposited(rider.place, rider.load.pouch.deposited - before))
}

// The first to arrive waits. If the agreed notes have gone by then, neither hands anything over.
fn Day.meet(edit self, index: Size, meeting: Meeting) {
  proved require @minute > opening_time and @riders[index].has_reached(:meeting(meeting))

  // The agreed notes change hands just when both riders are there, and both can do their side.
  spec own = old @riders[index].load
  spec other = old @riders[meeting.partner].load
  spec theirs = meeting.mirrored(index)
  claim if old @riders[meeting.partner].is_ready_to_meet(@minute)
      and can_keep(own, meeting)
      and can_keep(other, theirs) {
    old @riders[meeting.partner].has_reached(:meeting(theirs))
      and has_kept(own, @riders[index].load, meeting, @minute)
      and has_kept(other, @riders[meeting.partner].load, theirs, @minute)
  } else {
    identical(@riders[index].load, own) and identical(@riders[meeting.partner].load, other)
  }

  claim every i in 0..@riders.size {
    i == index or i == meeting.partner or identical(@riders[i], old @riders[i])
  }

  partner = meeting.partner
  if not @riders[partner].is_ready_to_meet(@minute) {
    @riders[index].activity = :awaiting_partner
    return
  }

  spec before = @riders
  prove before[partner].route[0] == :meeting(meeting.mirrored(index))
  @riders[index].finish_stop(@minute)
  @riders[partner].finish_stop(@minute)
  proof cross_off(before[index], @riders[index], :meeting(meeting))
  proof cross_off(before[partner], @riders[partner], :meeting(meeting.mirrored(index)))
  prove are_sound(@riders)
  if @riders[index].load.can_exchange(meeting.swap)
      and @riders[partner].load.can_exchange(meeting.swap.mirrored()) {
    @riders[index].load.exchange(@minute, :rider(partner), meeting.swap)
    @riders[partner].load.exchange(@minute, :rider(index), meeting.swap.mirrored())
    @report(index, :exchanged(meeting))
  } else {
    @report(index, :exchange_failed(meeting))
  }
}

// Whether the rider has the notes that they agreed to give, and room for those that they'd get.
spec fn can_keep(load: Load, meeting: Meeting) -> Bool {
  load.pouch.notes.holds(meeting.swap.gives)
    and load.pouch.notes.total() - meeting.swap.gives.total() + meeting.swap.gets.total()
      <= load.pouch.limit
}

// Whether the rider's book has gained just the line for their side of the meeting.
spec fn has_kept(before: Load, after: Load, meeting: Meeting, minute: Int) -> Bool {
  line = Entry {
    minute,
    reason: :exchange(:rider(meeting.partner)),
    took: meeting.swap.gets,
    gave: meeting.swap.gives,
  }

  after.pouch.entries == before.pouch.entries + [line] and after.parcels == before.parcels
}

// The safe always has its side ready, as that was set aside.
fn Day.call_at_hub(edit self, index: Size, swap: Swap) {
  proved require @minute > opening_time and @riders[index].has_reached(:hub_call(swap))

  // The notes move, with one line in the book, just when the rider has theirs and room for the
  // rest.
  spec pouch = old @riders[index].load.pouch
  spec line = Entry {
    minute: old @minute,
    reason: :exchange(:safe),
    took: swap.gets,
    gave: swap.gives,
  }

  claim if pouch.notes.holds(swap.gives) and pouch.notes.total() + line.net() <= pouch.limit {
    @riders[index].load.pouch.entries == pouch.entries + [line] and every note: Note {
      @safe.notes.count(note) == old @safe.notes.count(note) - line.gain(note)
    }
  } else {
    identical(@riders[index].load.pouch, pouch) and identical(@safe, old @safe)
  }

  // Either way, the call is over, and nobody else is touched.
  claim @riders[index].route == (old @riders[index].route).without(0)
  claim every i in 0..@riders.size { i == index or identical(@riders[i], old @riders[i]) }

  spec before = @riders
  @riders[index].finish_stop(@minute)
  proof cross_off(before[index], @riders[index], :hub_call(swap))
  proof frees_notes(before, @riders, index, swap)
  prove covers_calls(@safe.notes, @riders)
  if @riders[index].load.can_exchange(swap) {
    @riders[index].load.exchange(@minute, :safe, swap)
    proof frees_notes(before, @riders, index, swap)
    @safe.exchange(swap)
    @report(index, :called_at_hub(swap))
  } else {
    @report(index, :hub_call_failed)
  }
}

fn Day.park(edit self, index: Size) {
  if @riders[index].activity == :at_hub { return }
  @riders[index].activity = :at_hub
  @report(index, :home)
}

fn Day.report(edit self, rider: Size, news: News) {
  @reports.push(Report { minute: @minute, rider, news })
}
