// Proves that the books add up across all the riders and the safe.
part of day

// Exchanges cancel out, so every naira is in a pouch, in the safe or at a bank.
pub proof fn fleet_balances(day: Day) {
  claim day.safe.notes.total() + day.riders.sum(rider => rider.load.pouch.notes.total())
    == day.safe.opening.total()
      + day.riders.sum(rider => rider.load.pouch.opening.total())
      + day.riders.sum(rider => rider.load.pouch.collected)
      - day.riders.sum(rider => rider.load.pouch.deposited)

  // Adding up the pouches' own balances leaves the exchanges, which the safe's cancel.
  each_pouch_balances(day.riders)
}

proof fn each_pouch_balances(riders: [Rider]) {
  claim riders.sum(rider => rider.load.pouch.notes.total())
    == riders.sum(rider => rider.load.pouch.opening.total())
      + riders.sum(rider => rider.load.pouch.collected)
      - riders.sum(rider => rider.load.pouch.deposited)
      + riders.sum(rider => rider.load.pouch.exchanged)

  if riders.size > 0 { each_pouch_balances(riders[..riders.size - 1]) }
}

// No note comes from nowhere or vanishes. Between them, the riders and the safe hold those that
// they opened with and those that customers handed over, less those that went as change or to a
// bank.
pub proof fn fleet_keeps_its_notes(day: Day, note: Note) {
  claim day.safe.notes.count(note) + day.riders.sum(rider => rider.load.pouch.notes.count(note))
    == day.safe.opening.count(note)
      + day.riders.sum(rider => rider.load.pouch.opening.count(note))
      + day.riders.sum(rider => rider.load.pouch.gain_from_outside(note))

  each_pouch_adds_up(day.riders, note)
}

proof fn each_pouch_adds_up(riders: [Rider], note: Note) {
  claim riders.sum(rider => rider.load.pouch.notes.count(note))
    == riders.sum(rider => rider.load.pouch.opening.count(note))
      + riders.sum(rider => rider.load.pouch.gain_from_exchanges(note))
      + riders.sum(rider => rider.load.pouch.gain_from_outside(note))

  if riders.last() is some(last) {
    gains_add_up(last.load.pouch, note)
    each_pouch_adds_up(riders[..riders.size - 1], note)
  }
}
