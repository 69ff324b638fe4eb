// Every note that has gone into or out of a pouch, with the balance after each line.
import fields
import extra/data_table
import ../console
import ../rules/day { opening_time }
import ../rules/pouch { Entry }
import ../rules/rider { Rider }
import ../wording { clock, naira, notes_text, signed_naira }

data Line { number: Int, time: Text, what: Text, notes: Text, amount: Int, balance: Int }
Line is fields.Fields

fn lines_of(riders: [Rider], index: Size) -> List<Line> {
  pouch = riders[index].load.pouch
  var balance = pouch.opening.total()
  var lines: List<Line> = [
    Line {
      number: 0,
      time: clock(opening_time),
      what: "Opening float",
      notes: notes_text(pouch.opening),
      amount: balance,
      balance,
    },
  ]

  for entry in pouch.entries {
    balance += entry.net()
    lines.push(Line {
      number: lines.size,
      time: clock(entry.minute),
      what: match entry.reason {
        :sale(parcel) => riders[index].load.parcels[parcel].customer
        :deposit => "Deposit"
        :exchange(:rider(partner)) => "Meeting with {riders[partner].name}"
        :exchange(:safe) => "Call at the hub"
      },
      notes: movement_text(entry),
      amount: entry.net(),
      balance,
    })
  }

  lines
}

fn movement_text(entry: Entry) -> Text {
  var parts = List<Text>()
  if entry.took.total() > 0 { parts.push("In: {notes_text(entry.took)}.") }
  if entry.gave.total() > 0 { parts.push("Out: {notes_text(entry.gave)}.") }
  parts.join(" ")
}

pub view PouchBook(index: Size) {
  live columns = [
    data_table.column("what", "Entry", sortable: false, also_shows: ["time", "notes"]),
    data_table.column("amount", "Amount", sortable: false, width: 74, numeric: true),
    data_table.column("balance", "Balance", sortable: false, width: 74, numeric: true),
  ]
  live table = data_table.table(
    lines_of(console.day.riders, index),
    line => "{line.number}",
    @columns,
    is_paged: false,
  )

  <data_table.Table table={@table} label="Pouch book" cards={false} class="book">
    view cell(line, field) {
      match field {
        "what" => <span class="entry">
          <b>"{line.time} {line.what}"</b><small>{line.notes}</small>
        </span>
        "amount" => <span class="amount">{signed_naira(line.amount)}</span>
        else => <span class="balance">{naira(line.balance)}</span>
      }
    }
  </data_table.Table>
}
