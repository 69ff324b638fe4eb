// What a rider answers for at the end of the day: a pouch and some parcels.
import ./cash { Cash, Note }
import ./parcel { Fate, Parcel, Payment }
import ./pouch { Pouch, Trouble, can_exchange, quote }

pub type Load { pub readonly pouch: Pouch, pub readonly parcels: List<Parcel> }
  // The cash collected is exactly the price of the parcels that were handed over for cash.
  claim @pouch.collected == @parcels.sum(it => if it.fate == :paid_cash { it.price } else { 0 })
  claim every method { keeps_parcels(old @parcels, @parcels) }

// No parcel is lost, added or repriced, and one that's been settled stays exactly as it is.
spec fn keeps_parcels(before: [Parcel], after: [Parcel]) -> Bool {
  after.size == before.size and every i in 0..before.size {
    after[i].price == before[i].price and (before[i].fate == :aboard or after[i] == before[i])
  }
}

pub fn Load.new(float: Cash, limit: Int, parcels: [Parcel]) -> Load {
  require parcels.all(it => it.fate == :aboard)

  Load { pouch: Pouch(float, limit), parcels }
}

// Tries to hand a parcel over for this payment. If that can't be done, the parcel stays aboard.
pub fn Load.deliver(edit self, minute: Int, index: Size, payment: Payment) -> Trouble? {
  require @is_aboard(index)
  claim @parcels[index].is_delivered() == (result is none)

  // A cash sale goes through just when the change is there and the pouch has room.
  claim (result is none) == match payment {
    :phone => true
    :cash(tender) =>
      quote(old @pouch.notes, @pouch.limit, @parcels[index].price, tender) is :change(_)
  }

  claim if result is not none or payment == :phone { identical(@pouch, old @pouch) }
  claim @pouch.exchanged == old @pouch.exchanged
  claim every note: Note {
    @pouch.gain_from_riders(note) == (old @pouch).gain_from_riders(note)
  }

  edit parcel = @parcels[index]
  parcel.payment = payment
  if payment is :cash(tender) {
    if @pouch.sell(minute, index, parcel.price, tender) is some(trouble) { return trouble }
  }

  parcel.fate = if payment == :phone { :paid_phone } else { :paid_cash }
  parcel.settled_at = minute
  none
}

pub fn Load.mark_refused(edit self, minute: Int, index: Size) {
  require @is_aboard(index)

  @parcels[index].fate = :refused
  @parcels[index].settled_at = minute
}

pub fn Load.mark_asked_to_transfer(edit self, index: Size) {
  require @is_aboard(index)

  @parcels[index].was_asked_to_transfer = true
}

pub fn Load.deposit(edit self, minute: Int) { @pouch.deposit(minute) }

pub fn Load.exchange(edit self, minute: Int, rider: Size, gives: Cash, gets: Cash) {
  require @can_exchange(gives, gets)

  @pouch.exchange(minute, rider, gives, gets)
}

pub fn Load.can_exchange(self, gives: Cash, gets: Cash) -> Bool {
  can_exchange(@pouch.notes, @pouch.limit, gives, gets)
}

pub fn Load.is_aboard(self, index: Size) -> Bool {
  index < @parcels.size and @parcels[index].fate == :aboard
}

pub fn Load.count_with(self, fate: Fate) -> Int { @parcels.count(it => it.fate == fate) }

pub fn Load.value_with(self, fate: Fate) -> Int {
  @parcels.sum(it => if it.fate == fate { it.price } else { 0 })
}
