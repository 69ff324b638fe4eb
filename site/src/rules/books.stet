// The reconciliation at the end of the day.
import csv
import ./day { Day }
import ./load { Load }
import ./safe { Safe }

// One rider's account, or the safe's. Money is in naira.
pub data Statement {
  rider: Text,
  opening: Int,
  collected: Int,
  deposited: Int,
  exchanged: Int,
  // What the book says should be in the pouch, and what's found when the notes are counted.
  expected: Int,
  counted: Int,
  paid_by_phone: Int,
  parcels_loaded: Int,
  parcels_for_cash: Int,
  parcels_by_phone: Int,
  parcels_refused: Int,
  parcels_undelivered: Int,
}

pub Statement is csv.Csv

pub fn statement_for(rider: Str, load: Load) -> Statement {
  claim result.counted == load.pouch.notes.total()
  claim result.opening + result.collected - result.deposited + result.exchanged == result.counted
  claim result.expected == result.counted
  claim result.parcels_loaded
    == result.parcels_for_cash
      + result.parcels_by_phone
      + result.parcels_refused
      + result.parcels_undelivered

  // Each figure is the right one by itself, so that two mistakes can't cancel out.
  claim result.rider == rider and result.opening == load.pouch.opening.total()
  claim result.collected == load.pouch.collected
    and result.deposited == load.pouch.deposited
    and result.exchanged == load.pouch.exchanged
  claim result.paid_by_phone
    == load.parcels.sum(it => if it.fate == :paid_phone { it.price } else { 0 })
  claim result.parcels_for_cash == load.parcels.count(it => it.fate == :paid_cash)
    and result.parcels_by_phone == load.parcels.count(it => it.fate == :paid_phone)
    and result.parcels_refused == load.parcels.count(it => it.fate == :refused)
    and result.parcels_undelivered == load.parcels.count(it => it.fate == :aboard)

  pouch = load.pouch

  // This comes from the parcels and not from the pouch, so that each is a check on the other.
  collected = load.value_with(:paid_cash)
  Statement {
    rider,
    opening: pouch.opening.total(),
    collected,
    deposited: pouch.deposited,
    exchanged: pouch.exchanged,
    expected: pouch.opening.total() + collected - pouch.deposited + pouch.exchanged,
    counted: pouch.notes.total(),
    paid_by_phone: load.value_with(:paid_phone),
    parcels_loaded: load.parcels.size,
    parcels_for_cash: load.count_with(:paid_cash),
    parcels_by_phone: load.count_with(:paid_phone),
    parcels_refused: load.count_with(:refused),
    parcels_undelivered: load.count_with(:aboard),
  }
}

pub fn safe_statement(safe: Safe) -> Statement {
  claim result.opening == safe.opening.total() and result.exchanged == safe.exchanged
  claim result.counted == safe.notes.total() and result.expected == result.counted
  claim result.opening + result.collected - result.deposited + result.exchanged == result.counted

  Statement {
    rider: "Hub safe",
    opening: safe.opening.total(),
    collected: 0,
    deposited: 0,
    exchanged: safe.exchanged,
    expected: safe.opening.total() + safe.exchanged,
    counted: safe.notes.total(),
    paid_by_phone: 0,
    parcels_loaded: 0,
    parcels_for_cash: 0,
    parcels_by_phone: 0,
    parcels_refused: 0,
    parcels_undelivered: 0,
  }
}

pub fn as_csv(day: Day) -> Text {
  var sheet = csv.Writer.for_programs(',')
  sheet.write_header<Statement>()
  for statement in day.riders.map(it => statement_for(it.name, it.load))
      + [safe_statement(day.safe)] {
    sheet.write_record(statement) catch _ { panic("a statement is flat") }
  }

  sheet.take_text()
}

// How the dispatcher did.
pub data Score { accepted: Int, on_time: Int, undelivered: Int, stoppages: Int }

pub fn score(day: Day) -> Score {
  parcels = day.riders.flat_map(rider => rider.load.parcels)
  Score {
    accepted: parcels.count(parcel => parcel.fate != :refused),
    on_time: parcels.count(parcel => parcel.was_on_time()),
    undelivered: parcels.count(parcel => parcel.fate == :aboard),
    stoppages: day.stoppage_count(),
  }
}

// Each goal that's met earns a star. A refusal isn't held against the dispatcher.
pub table Goal | title: Str {
  deliver_all  | "Deliver every parcel that's wanted"
  punctual     | "Get nine in ten there on time"
  keep_moving  | "Deliver half, with at most one stoppage"
}

pub fn Score.delivered(self) -> Int { @accepted - @undelivered }

pub fn Score.has_delivered_half(self) -> Bool { 2 * @delivered() >= @accepted }

pub fn Score.meets(self, goal: Goal) -> Bool {
  match goal {
    :deliver_all => @undelivered == 0
    :punctual => 10 * @on_time >= 9 * @accepted
    :keep_moving => @stoppages <= 1 and @has_delivered_half()
  }
}
