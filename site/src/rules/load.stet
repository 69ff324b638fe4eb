// What a rider answers for at the end of the day: a pouch and some parcels.
import ./cash { Cash, Note }
import ./parcel { Fate, Parcel, Payment }
import ./pouch { Party, Pouch, Trouble, can_exchange, keeps_book, quote }
import ./swap { Swap }

pub type Load { pub readonly pouch: Pouch, pub readonly parcels: List<Parcel> }
  // The cash collected is exactly the price of the parcels that were handed over for cash.
  claim @pouch.collected == @parcels.sum(it => if it.fate == :paid_cash { it.price } else { 0 })
  // Each of those parcels has one line in the book, with its price and the notes that paid for it.
  claim every entry in @pouch.entries {
    if entry.reason is :sale(index) {
      index < @parcels.size
        and @parcels[index].fate == :paid_cash
        and @parcels[index].payment == :cash(entry.took)
        and @parcels[index].price == entry.net()
    }
  }
  claim every index in 0..@parcels.size {
    @pouch.entries.count(entry => entry.reason == :sale(index))
      == Int(@parcels[index].fate == :paid_cash)
  }
  claim every method { keeps_past(old self, self) }

// The book has only been added to, and no parcel has been lost, added or swapped for another.
pub spec fn keeps_past(before: Load, after: Load) -> Bool {
  keeps_book(before.pouch, after.pouch)
    and after.parcels.size == before.parcels.size
    and every i in 0..before.parcels.size { keeps_parcel(before.parcels[i], after.parcels[i]) }
}

// The order itself never changes, and a parcel that's been settled stays exactly as it is.
spec fn keeps_parcel(before: Parcel, after: Parcel) -> Bool {
  if before.fate != :aboard { return after == before }
  after.customer == before.customer
    and after.item == before.item
    and after.place == before.place
    and after.price == before.price
    and after.due == before.due
    and (after.was_asked_to_transfer or not before.was_asked_to_transfer)
}

pub fn Load.new(float: Cash, limit: Int, parcels: [Parcel]) -> Load {
  require parcels.all(it => it.fate == :aboard)

  Load { pouch: Pouch(float, limit), parcels }
}

// The same parcels with another float. Once there's a line in the book, it's too late for that.
pub fn Load.with_float(self, float: Cash) -> Load {
  require @pouch.entries.is_empty()

  Load { pouch: Pouch(float, @pouch.limit), parcels: @parcels }
}

// Tries to hand a parcel over for this payment. If that can't be done, the parcel stays aboard.
pub fn Load.deliver(edit self, minute: Int, index: Size, payment: Payment) -> Trouble? {
  require @is_aboard(index)
  claim @parcels[index].is_delivered() == (result is none)

  // It's recorded as it was paid, and no other parcel is touched.
  claim identical(@parcels, (old @parcels).with_item_at(index, Parcel {
    ..old @parcels[index],
    payment,
    fate: if result is not none {
      :aboard
    } else if payment == :phone {
      :paid_phone
    } else {
      :paid_cash
    },
    settled_at: if result is none { minute } else { old @parcels[index].settled_at },
  }))

  // A cash sale goes through just when the change is there and the pouch has room.
  claim (result is none) == match payment {
    :phone => true
    :cash(tender) =>
      quote(old @pouch.notes, @pouch.limit, @parcels[index].price, tender) is :change(_)
  }

  claim if result is not none or payment == :phone { identical(@pouch, old @pouch) }
  claim @pouch.exchanged == old @pouch.exchanged
  claim every note: Note {
    @pouch.gain_from_exchanges(note) == (old @pouch).gain_from_exchanges(note)
  }

  edit parcel = @parcels[index]
  parcel.payment = payment
  if payment is :cash(tender) {
    if @pouch.sell(minute, index, parcel.price, tender) is some(trouble) { return trouble }
  }

  parcel.fate = if payment == :phone { :paid_phone } else { :paid_cash }
  parcel.settled_at = minute
  none
}

pub fn Load.mark_refused(edit self, minute: Int, index: Size) {
  require @is_aboard(index)

  @parcels[index].fate = :refused
  @parcels[index].settled_at = minute
}

pub fn Load.mark_asked_to_transfer(edit self, index: Size) {
  require @is_aboard(index)

  @parcels[index].was_asked_to_transfer = true
}

pub fn Load.deposit(edit self, minute: Int) { @pouch.deposit(minute) }

pub fn Load.exchange(edit self, minute: Int, party: Party, swap: Swap) {
  require @can_exchange(swap)

  @pouch.exchange(minute, party, swap)
}

pub fn Load.can_exchange(self, swap: Swap) -> Bool {
  can_exchange(@pouch.notes, @pouch.limit, swap)
}

pub fn Load.is_aboard(self, index: Size) -> Bool {
  index < @parcels.size and @parcels[index].fate == :aboard
}

pub fn Load.count_with(self, fate: Fate) -> Int { @parcels.count(it => it.fate == fate) }

pub fn Load.value_with(self, fate: Fate) -> Int {
  @parcels.sum(it => if it.fate == fate { it.price } else { 0 })
}
