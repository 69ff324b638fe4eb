// A rider's pouch, and the book that explains every note in it.
import ./cash { Cash, Note }
import ./swap { Swap }

// At a bank, a rider hands in everything above this many naira.
pub const kept_after_deposit = 3000

// Who is on the other side of an exchange.
pub type Party = rider(Size) | safe

// A sale has its parcel's number.
pub type Reason = sale(parcel: Size) | deposit | exchange(Party)

pub data Entry { minute: Int, reason: Reason, took: Cash = Cash {}, gave: Cash = Cash {} }

pub fn Entry.net(self) -> Int { @took.total() - @gave.total() }

// How many more of this note the pouch had afterward.
pub spec fn Entry.gain(self, note: Note) -> Int { @took.count(note) - @gave.count(note) }

// Why a rider can't take a payment.
pub type Trouble = no_change(needed: Int) | over_limit(would_hold: Int)

pub type Quote = change(Cash) | trouble(Trouble)

// What would happen if a rider with these notes were handed `tender` for a parcel at `price`. The
// simulation and the look-ahead both go by this.
pub fn quote(notes: Cash, limit: Int, price: Int, tender: Cash) -> Quote {
  claim match result {
    :change(change) =>
      notes.can_pay(tender.total() - price, change) and notes.total() + price <= limit
    :trouble(:over_limit(would_hold)) => would_hold == notes.total() + price and would_hold > limit
    :trouble(:no_change(needed)) => needed == tender.total() - price
      and every part: Cash { not notes.can_pay(needed, part) }
  }

  if notes.total() + price > limit { return :trouble(:over_limit(notes.total() + price)) }
  needed = tender.total() - price
  change = notes.change_for(needed) else return :trouble(:no_change(needed))
  :change(change)
}

// Whether a rider with these notes has all that the swap gives, and room for all that it gets.
pub fn can_exchange(notes: Cash, limit: Int, swap: Swap) -> Bool {
  notes.holds(swap.gives) and swap.total_after(notes) <= limit
}

pub type Pouch {
  pub readonly limit: Int,
  pub readonly opening: Cash,
  pub readonly notes: Cash,
  pub readonly entries: List<Entry> = [],
  // What customers have paid in cash, after their change.
  pub readonly collected: Int = 0,
  pub readonly deposited: Int = 0,
  // What other riders and the safe have handed over, less what they were handed.
  pub readonly exchanged: Int = 0,
}
  // Opening cash plus collections, less deposits and adjusted for exchanges, is the cash in hand.
  claim @opening.total() + @collected - @deposited + @exchanged == @notes.total()
  // Each kind of note is accounted for by itself, too.
  claim every note: Note {
    @notes.count(note)
      == @opening.count(note)
        + @entries.sum(entry => entry.took.count(note) - entry.gave.count(note))
  }
  // Each of those three figures is the sum of its lines in the book.
  claim @collected == @entries.sum(entry => if entry.reason is :sale(_) { entry.net() } else { 0 })
  claim @deposited == @entries.sum(entry => if entry.reason is :deposit { -entry.net() } else { 0 })
  claim @exchanged
    == @entries.sum(entry => if entry.reason is :exchange(_) { entry.net() } else { 0 })
  claim @notes.total() <= @limit
  // Banks give no change.
  claim every entry in @entries { entry.reason != :deposit or entry.took == Cash {} }
  // The books can't be made to balance by rewriting the past.
  claim every method { keeps_book(old self, self) }

// The float and the limit are the same, and the book has only been added to.
pub spec fn keeps_book(before: Pouch, after: Pouch) -> Bool {
  after.opening == before.opening
    and after.limit == before.limit
    and before.entries.is_prefix_of(after.entries)
}

// How many of this note have come from other riders and the safe, less how many have gone to them.
pub spec fn Pouch.gain_from_exchanges(self, note: Note) -> Int {
  @entries.sum(entry => if entry.reason is :exchange(_) { entry.gain(note) } else { 0 })
}

// The same for customers and banks.
pub spec fn Pouch.gain_from_outside(self, note: Note) -> Int {
  @entries.sum(entry => if entry.reason is :exchange(_) { 0 } else { entry.gain(note) })
}

pub proof fn gains_add_up(pouch: Pouch, note: Note) {
  claim pouch.notes.count(note)
    == pouch.opening.count(note) + pouch.gain_from_exchanges(note) + pouch.gain_from_outside(note)
}

pub fn Pouch.new(opening: Cash, limit: Int) -> Pouch {
  require opening.total() <= limit

  Pouch { limit, opening, notes: opening }
}

// Takes a customer's notes and gives change, or else says why it can't.
pub fn Pouch.sell(edit self, minute: Int, parcel: Size, price: Int, tender: Cash) -> Trouble? {
  spec quoted = quote(old @notes, old @limit, price, tender)
  claim match quoted {
    :change(change) => result is none
      and @notes == (old @notes).minus(change).plus(tender)
      and @entries
        == old @entries + [Entry { minute, reason: :sale(parcel), took: tender, gave: change }]
    :trouble(trouble) => result == trouble and identical(self, old self)
  }

  claim @collected == old @collected + (if result is none { price } else { 0 })
  claim @exchanged == old @exchanged and @limit == old @limit
  claim every note: Note {
    @gain_from_exchanges(note) == (old self).gain_from_exchanges(note)
  }

  match quote(@notes, @limit, price, tender) {
    :change(change) => @record(Entry { minute, reason: :sale(parcel), took: tender, gave: change })
    :trouble(trouble) => return trouble
  }

  none
}

pub fn Pouch.deposit(edit self, minute: Int) {
  claim @notes == (old @notes).smallest_within(kept_after_deposit)
  claim @collected == old @collected and @exchanged == old @exchanged
  claim every note: Note {
    @gain_from_exchanges(note) == (old self).gain_from_exchanges(note)
  }

  gave = @notes.minus(@notes.smallest_within(kept_after_deposit))
  if gave.total() > 0 { @record(Entry { minute, reason: :deposit, gave }) }
}

pub fn Pouch.exchange(edit self, minute: Int, party: Party, swap: Swap) {
  require can_exchange(@notes, @limit, swap)
  claim @exchanged == old @exchanged + swap.gets.total() - swap.gives.total()
  claim @collected == old @collected
  claim @entries
    == old @entries
      + [Entry { minute, reason: :exchange(party), took: swap.gets, gave: swap.gives }]
  claim every note: Note {
    @gain_from_exchanges(note)
      == (old self).gain_from_exchanges(note) + swap.gets.count(note) - swap.gives.count(note)
  }

  @record(Entry { minute, reason: :exchange(party), took: swap.gets, gave: swap.gives })
}

// This is the only code that changes the notes, and it can only give out those that were there.
fn Pouch.record(edit self, entry: Entry) {
  proved require can_exchange(@notes, @limit, Swap { gives: entry.gave, gets: entry.took })
  proved require entry.reason != :deposit or entry.took == Cash {}

  @notes = @notes.minus(entry.gave).plus(entry.took)
  @entries.push(entry)
  match entry.reason {
    :sale(_) => @collected += entry.net()
    :deposit => @deposited -= entry.net()
    :exchange(_) => @exchanged += entry.net()
  }
}
