// What became of every parcel.
import fields
import extra/data_table { DataTable }
import ../console
import ../rules/day { Day }
import ../wording { clock, fate_text, naira }

// The search looks only in a row's fields, so a cell draws no text that isn't in one.
data Row {
  rider: Text,
  customer: Text,
  item: Text,
  area: Text,
  price: Int,
  shown_price: Text,
  outcome: Text,
  due: Text,
  at: Text,
  shown_at: Text,
  is_late: Bool,
}

Row is fields.Fields

fn rows_of(day: Day) -> List<Row> {
  day.riders.flat_map(rider => rider.load.parcels.map(parcel => {
    at = if parcel.fate == :aboard { "" } else { clock(parcel.settled_at) }
    is_late = parcel.was_late()
    Row {
      rider: rider.name,
      customer: parcel.customer,
      item: parcel.item,
      area: parcel.place.title,
      price: parcel.price,
      shown_price: naira(parcel.price),
      outcome: fate_text(parcel.fate),
      due: clock(parcel.due),
      at,
      shown_at: if is_late { "{at}, late" } else { at },
      is_late,
    }
  }))
}

pub view ParcelTable() {
  live columns = [
    data_table.column("customer", "Customer"),
    data_table.column("item", "Parcel"),
    data_table.column("area", "Area"),
    data_table.column("rider", "Rider", filter: true),
    data_table.column("outcome", "Outcome", filter: true),
    data_table.column("due", "Due"),
    data_table.column("at", "Settled", also_shows: ["shown_at"]),
    data_table.column("price", "Price", numeric: true, also_shows: ["shown_price"]),
  ]
  live table =
    data_table.table(rows_of(console.day), row => row.customer, @columns, is_paged: false)

  <DataTable table={@table} label="Parcels">
    view cell(row, field) {
      match field {
        "price" => "{row.shown_price}"
        "at" if row.is_late => <span class="danger">{row.shown_at}</span>
        else => "{@table.cell_text(row, field)}"
      }
    }
  </DataTable>
}
