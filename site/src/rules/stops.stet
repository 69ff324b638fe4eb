// What happens at each kind of stop, once a rider has reached it.
part of day

fn Day.knock(edit self, index: Size, parcel: Size) {
  proved require @minute > opening_time and @riders[index].has_reached(:door(parcel))

  spec load = old @riders[index].load
  spec fate = fate_at_door(load.pouch, load.parcels[parcel].price, old @customers[index][parcel])
  claim @riders[index].load.parcels[parcel].fate == fate
  claim @riders[index].is_stopped() == (fate == :aboard)
  claim fate == :paid_cash or identical(@riders[index].load.pouch, load.pouch)
  claim every i in 0..@riders.size { i == index or identical(@riders[i], old @riders[i]) }

  edit rider = @riders[index]
  spec before = rider
  payment = @customers[index][parcel].payment else {
    rider.load.mark_refused(@minute, parcel)
    rider.finish_stop(@minute)
    proof cross_off(before, rider, :door(parcel))
    @report(index, :refused(parcel))
    return
  }

  was_surprise = payment != rider.load.parcels[parcel].payment
  if rider.load.deliver(@minute, parcel, payment) is some(trouble) {
    is_news = not rider.is_stopped()
    rider.activity = :stopped(parcel, trouble)
    if is_news { @report(index, :stopped(parcel, trouble)) }
  } else {
    rider.finish_stop(@minute)
    proof cross_off(before, rider, :door(parcel))
    @report(index, :delivered(parcel, was_surprise))
  }
}

// A customer with cash is served just when the pouch has their change, and room for the price.
spec fn fate_at_door(pouch: Pouch, price: Int, customer: Customer) -> Fate {
  payment = customer.payment else return :refused
  :cash(tender) = payment else return :paid_phone
  has_change = any change: Cash { pouch.notes.can_pay(tender.total() - price, change) }
  if has_change and pouch.notes.total() + price <= pouch.limit { :paid_cash } else { :aboard }
}

fn Day.finish_transfer(edit self, index: Size, parcel: Size) {
  claim every i in 0..@riders.size {
    @riders[i].route.size <= old @riders[i].route.size
      and identical(@riders[i].load.pouch, old @riders[i].load.pouch)
  }

  edit rider = @riders[index]
  spec before = rider
  if @customers[index][parcel].can_transfer {
    _ = rider.load.deliver(@minute, parcel, :phone)
    rider.route.retain(stop => stop != :door(parcel))
    proof cross_off(before, rider, :door(parcel))
    @report(index, :delivered(parcel, true))
  } else {
    @report(index, :transfer_failed(parcel))
  }
}

fn Day.deposit(edit self, index: Size) {
  proved require @minute > opening_time and @riders[index].has_reached(:bank(@riders[index].place))
  claim @riders[index].load.pouch.notes
    == (old @riders[index].load.pouch.notes).smallest_within(kept_after_deposit)

  edit rider = @riders[index]
  before = rider.load.pouch.deposited
  rider.load.deposit(@minute)
  rider.finish_stop(@minute)
  @report(index, :deposited(rider.place, rider.load.pouch.deposited - before))
}

// The first to arrive waits. If the agreed notes have gone by then, neither hands anything over.
fn Day.meet(edit self, index: Size, meeting: Meeting) {
  proved require @minute > opening_time and @riders[index].has_reached(:meeting(meeting))

  // The agreed notes change hands just when both riders are there, and both can do their side.
  spec own = old @riders[index].load
  spec other = old @riders[meeting.partner].load
  spec theirs = meeting.mirrored(index)
  claim if old @riders[meeting.partner].is_ready_to_meet(@minute)
      and can_keep(own, meeting)
      and can_keep(other, theirs) {
    old @riders[meeting.partner].has_reached(:meeting(theirs))
      and has_kept(own, @riders[index].load, meeting, @minute)
      and has_kept(other, @riders[meeting.partner].load, theirs, @minute)
  } else {
    identical(@riders[index].load, own) and identical(@riders[meeting.partner].load, other)
  }

  claim every i in 0..@riders.size {
    i == index or i == meeting.partner or identical(@riders[i], old @riders[i])
  }

  partner = meeting.partner
  if not @riders[partner].is_ready_to_meet(@minute) {
    @riders[index].activity = :awaiting_partner
    return
  }

  spec before = @riders
  prove before[partner].route[0] == :meeting(meeting.mirrored(index))
  @riders[index].finish_stop(@minute)
  @riders[partner].finish_stop(@minute)
  proof cross_off(before[index], @riders[index], :meeting(meeting))
  proof cross_off(before[partner], @riders[partner], :meeting(meeting.mirrored(index)))
  prove are_sound(@riders)
  if @riders[index].load.can_exchange(meeting.swap)
      and @riders[partner].load.can_exchange(meeting.swap.mirrored()) {
    @riders[index].load.exchange(@minute, :rider(partner), meeting.swap)
    @riders[partner].load.exchange(@minute, :rider(index), meeting.swap.mirrored())
    @report(index, :exchanged(meeting))
  } else {
    @report(index, :exchange_failed(meeting))
  }
}

// Whether the rider has the notes that they agreed to give, and room for those that they'd get.
spec fn can_keep(load: Load, meeting: Meeting) -> Bool {
  load.pouch.notes.holds(meeting.swap.gives)
    and load.pouch.notes.total() - meeting.swap.gives.total() + meeting.swap.gets.total()
      <= load.pouch.limit
}

// Whether the rider's book has gained just the line for their side of the meeting.
spec fn has_kept(before: Load, after: Load, meeting: Meeting, minute: Int) -> Bool {
  line = Entry {
    minute,
    reason: :exchange(:rider(meeting.partner)),
    took: meeting.swap.gets,
    gave: meeting.swap.gives,
  }

  after.pouch.entries == before.pouch.entries + [line] and after.parcels == before.parcels
}

// The safe always has its side ready, as that was set aside.
fn Day.call_at_hub(edit self, index: Size, swap: Swap) {
  proved require @minute > opening_time and @riders[index].has_reached(:hub_call(swap))

  // The notes move, with one line in the book, just when the rider has theirs and room for the
  // rest.
  spec pouch = old @riders[index].load.pouch
  spec line = Entry {
    minute: old @minute,
    reason: :exchange(:safe),
    took: swap.gets,
    gave: swap.gives,
  }

  claim if pouch.notes.holds(swap.gives) and pouch.notes.total() + line.net() <= pouch.limit {
    @riders[index].load.pouch.entries == pouch.entries + [line] and every note: Note {
      @safe.notes.count(note) == old @safe.notes.count(note) - line.gain(note)
    }
  } else {
    identical(@riders[index].load.pouch, pouch) and identical(@safe, old @safe)
  }

  // Either way, the call is over, and nobody else is touched.
  claim @riders[index].route == (old @riders[index].route).without(0)
  claim every i in 0..@riders.size { i == index or identical(@riders[i], old @riders[i]) }

  spec before = @riders
  @riders[index].finish_stop(@minute)
  proof cross_off(before[index], @riders[index], :hub_call(swap))

  // Just this call's notes are no longer set aside. So the safe has them, and it still covers the
  // other calls whether or not they move.
  proof frees_notes(before, @riders, index, swap)
  prove covers_calls(@safe.notes, @riders)
  if @riders[index].load.can_exchange(swap) {
    @riders[index].load.exchange(@minute, :safe, swap)
    @safe.exchange(swap)
    @report(index, :called_at_hub(swap))
  } else {
    @report(index, :hub_call_failed)
  }
}
