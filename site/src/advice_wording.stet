// How the console explains trouble ahead, and the ways round it.
import ./rules/cash { Cash }
import ./rules/forecast { Step }
import ./rules/rider { Rider }
import ./rules/route { Stop, meeting_in }
import ./rules/suggestion { Suggestion }
import ./wording { naira, notes_text, stop_title }

pub fn warning_title(step: Step) -> Text {
  if step.partner_stuck_in is not none { return "Left waiting in {step.place.title}" }
  match step.outlook {
    :trouble(:no_change(_)) => "No change in {step.place.title}"
    :trouble(:over_limit(_)) => "Too much cash in {step.place.title}"
    else => if step.stop is :hub_call(_) {
      "Call at the hub won't work"
    } else {
      "Meeting won't work"
    }
  }
}

pub fn warning_text(riders: [Rider], rider: Rider, step: Step) -> Text {
  if step.stop is :meeting(meeting) and step.partner_stuck_in is some(place) {
    return "{riders[meeting.partner].name} won't get past a door in {place.title}. "
      + "Mend that route, or call off the meeting."
  }

  if step.stop is :hub_call(swap) {
    if not step.notes.holds(swap.gives) {
      return "{rider.name} won't have {notes_text(swap.gives)} to hand in, so no notes will move."
    }

    return "The call would take the pouch to {naira(swap.total_after(step.notes))}, "
      + "and the limit is {naira(rider.load.pouch.limit)}, so no notes will move."
  }

  :door(number) =
    step.stop else return "One of the riders won't have the agreed notes, or the room for them."

  parcel = rider.load.parcels[number]
  if step.outlook is :trouble(:no_change(needed)) {
    small = Cash { ..step.notes, n1000: 0 }
    at_hand = if small.total() == 0 { "no small notes" } else { "only {notes_text(small)}" }
    return "{parcel.customer} needs {naira(needed)} back from {naira(parcel.price + needed)}, "
      + "and {rider.name} {if rider.is_stopped() { "has" } else { "will have" }} {at_hand}."
  }

  "{parcel.customer}'s {naira(parcel.price)} would take the pouch to "
    + "{naira(step.notes.total() + parcel.price)}, and the limit is {naira(rider.load.pouch.limit)}."
}

pub fn suggestion_title(riders: [Rider], index: Size, suggestion: Suggestion) -> Text {
  rider = riders[index]
  route = suggestion.plans[0].route
  match suggestion.remedy {
    :deposit => "Deposit in {places_text(new_banks(rider, route))}"
    :reorder(from, to) => {
      side = if to < from { "before" } else { "after" }
      "Move {short_name(rider, rider.route[from])} {side} {short_name(rider, rider.route[to])}"
    }
    :meeting => stop_title(riders, index, :meeting(meeting_in(route) else panic("it has one")))
    :call_off_meeting => "Call off the meeting"
    :top_up(notes) => "Top up the float with {notes_text(notes)}"
    :hub_call(_) => {
      position = route.find_where(stop => stop is :hub_call(_)) else panic("it has one")
      "Call at the hub before {short_name(rider, route[position + 1])}"
    }
    :cancel_hub_call => "Cancel the call at the hub"
    :take_back(parcel) => "Take {rider.load.parcels[parcel].customer}'s parcel back"
    :skip_deposit(position) => "Skip the deposit in {rider.place_of(rider.route[position]).title}"
  }
}

// Says what the title leaves out, including any deposits that come with the suggestion.
pub fn suggestion_text(riders: [Rider], suggestion: Suggestion) -> Text {
  route = suggestion.plans[0].route
  var sentences = List<Text>()
  match suggestion.remedy {
    :deposit => sentences.push("Banks the large notes and keeps the change.")
    :meeting if meeting_in(route) is some(meeting) => {
      deal = if meeting.swap.gives.total() == 0 { "hands over" } else { "breaks a ₦1,000 into" }
      sentences.push("{riders[meeting.partner].name} {deal} {notes_text(meeting.swap.gets)}.")
    }
    :reorder(_, _) => sentences.push("In this order, the pouch goes further.")
    :top_up(_) => sentences.push("From the safe, before setting out.")
    :hub_call(notes) => sentences.push("Takes {notes_text(notes)} from the safe.")
    :take_back(_) => sentences.push("The sale is lost, but the route goes on.")
    else => {}
  }

  for plan in suggestion.plans {
    banks = new_banks(riders[plan.rider], plan.route)
    if banks.is_empty() or suggestion.remedy == :deposit { continue }
    sentences.push("{riders[plan.rider].name} also deposits in {places_text(banks)}.")
  }

  sentences.join(" ")
}

pub fn minutes_text(extra: Int) -> Text {
  if extra == 0 {
    "No extra time"
  } else if extra > 0 {
    "+{extra} min"
  } else {
    "Saves {-extra} min"
  }
}

// The places of the deposits in `route` that the rider doesn't have already.
fn new_banks(rider: Rider, route: [Stop]) -> List<Text> {
  var added: List<Stop> = route.filter(stop => stop is :bank(_))
  for stop in rider.route {
    if added.find(stop) is some(position) { _ = added.remove(position) }
  }

  added.map(stop => "{rider.place_of(stop).title}")
}

fn places_text(places: [Text]) -> Text {
  if places.size == 2 and places[0] == places[1] {
    "{places[0]} twice"
  } else {
    places.join(" and ")
  }
}

fn short_name(rider: Rider, stop: Stop) -> Text {
  match stop {
    :door(parcel) => rider.load.parcels[parcel].customer
    :bank(place) => "the {place.title} deposit"
    :meeting(_) => "the meeting"
    :hub_call(_) => "the call at the hub"
  }
}
