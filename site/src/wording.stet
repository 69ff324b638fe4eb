// How the console writes money, times and trouble.
import ./rules/cash { Cash, Note }
import ./rules/parcel { Fate }
import ./rules/pouch { Trouble }
import ./rules/rider { Rider }
import ./rules/route { Stop }
import ./rules/swap { Swap }

pub fn naira(amount: Int) -> Text {
  if amount < 0 { "−₦{amount.abs().with_commas()}" } else { "₦{amount.with_commas()}" }
}

pub fn signed_naira(amount: Int) -> Text {
  if amount > 0 { "+{naira(amount)}" } else { naira(amount) }
}

pub fn clock(minute: Int) -> Text { "{(minute / 60).zero_pad(2)}:{(minute % 60).zero_pad(2)}" }

pub fn notes_text(notes: Cash) -> Text {
  if notes.total() == 0 { return "nothing" }
  Note.all
    .filter(note => notes.count(note) > 0)
    .map(
      note => "{if notes.count(note) > 1 { "{notes.count(note)}×" } else { "" }}{naira(note.value)}"
    )
    .join(" + ")
}

pub fn trouble_text(trouble: Trouble, limit: Int) -> Text {
  match trouble {
    :no_change(needed) => "Can't make {naira(needed)} change"
    :over_limit(would_hold) => "{naira(would_hold - limit)} over the limit"
  }
}

// This is for a parcel that isn't on a route.
pub table fate_text(fate: Fate) -> Str {
  :aboard     => "Undelivered"
  :paid_cash  => "Paid cash"
  :paid_phone => "Paid by phone"
  :refused    => "Refused"
}

pub fn stop_title(riders: [Rider], index: Size, stop: Stop) -> Text {
  place = riders[index].place_of(stop).title
  match stop {
    :door(parcel) => "{riders[index].load.parcels[parcel].customer}, {place}"
    :bank(_) => "Deposit in {place}"
    :meeting(meeting) => "Meet {riders[meeting.partner].name} in {place}"
    :hub_call(_) => "Call at the hub"
  }
}

pub fn exchange_text(swap: Swap) -> Text {
  if swap.gives.total() == 0 { return "Gets {notes_text(swap.gets)}" }
  if swap.gets.total() == 0 { return "Hands over {notes_text(swap.gives)}" }
  "Swaps {notes_text(swap.gives)} for {notes_text(swap.gets)}"
}

// What a rider is doing now.
pub fn status_text(riders: [Rider], index: Size) -> Text {
  rider = riders[index]
  here = rider.place.title
  match rider.activity {
    :at_hub => if rider.route.is_empty() { "Back at the hub" } else { "Ready at the hub" }
    :stopped(_, _) if rider.is_stopped() => "Stopped in {here}"
    :serving(:door(_)) => "At a door in {here}"
    :serving(:bank(_)) => "Banking in {here}"
    :serving(:meeting(meeting)) => "With {riders[meeting.partner].name}"
    :serving(:hub_call(_)) => "At the hub's safe"
    :awaiting_transfer(_) => "Waiting for a transfer"
    :awaiting_partner if rider.route.first() is some(:meeting(meeting)) =>
      "Waiting for {riders[meeting.partner].name}"
    else => if rider.route.is_empty() {
      "Riding home"
    } else {
      "Riding to {rider.destination().title}"
    }
  }
}

expect naira(12_500) == "₦12,500" and naira(-50) == "−₦50"
expect clock(9 * 60 + 5) == "09:05"
expect notes_text(Cash { n1000: 4, n50: 1 }) == "4×₦1,000 + ₦50"
