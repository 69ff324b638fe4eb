// What the riders have said, with the latest first.
import ../console
import ../rules/parcel { Parcel }
import ../rules/radio { Report }
import ../rules/rider { Rider }
import ../wording { clock, naira, notes_text }

pub view RadioLog() {
  live day = console.day

  <section class="radio panel" aria-label="Radio" tabindex="0">
    <h2 class="eyebrow">"Radio"</h2>
    if @day.reports.is_empty() {
      <p class="quiet">
        "Nothing yet. "
        "The look-ahead goes by what customers have said, and some will change their minds."
      </p>
    }
    <ol>
      for number, report in reverse @day.reports key number {
        <li
          class="rider-{report.rider}"
          class.urgent={
            report.news is :stopped(_, _)
              | :exchange_failed(_)
              | :hub_call_failed
              | :transfer_failed(_)
          }
        >
          <span class="at">{clock(report.minute)}</span>
          <span class="said">
            <b>"{@day.riders[report.rider].name} "</b>{report_text(@day.riders, report)}
          </span>
        </li>
      }
    </ol>
  </section>
}

fn report_text(riders: [Rider], report: Report) -> Text {
  parcels = riders[report.rider].load.parcels
  match report.news {
    :delivered(parcel, was_surprise) => delivery_text(parcels[parcel], was_surprise)
    :refused(parcel) =>
      "{parcels[parcel].customer} refused the {parcels[parcel].item}. It's coming back with me."
    :stopped(parcel, :no_change(needed)) =>
      "Change no dey! I need {naira(needed)} for {parcels[parcel].customer}."
    :stopped(parcel, :over_limit(would_hold)) =>
      "Wahala! {parcels[parcel].customer}'s cash would take me to {naira(would_hold)}."
    :transfer_failed(parcel) => "Network no dey. {parcels[parcel].customer} can't do a transfer."
    :deposited(place, 0) => "I had nothing to bank in {place.title}."
    :deposited(place, amount) => "Banked {naira(amount)} in {place.title}."
    :exchanged(meeting) => "Met {riders[meeting.partner].name}. I gave {notes_text(meeting.swap.gives)} and got {notes_text(meeting.swap.gets)}."
    :exchange_failed(meeting) =>
      "Met {riders[meeting.partner].name}, but we couldn't make the exchange."
    :called_at_hub(swap) =>
      "Called at the hub. I handed in {notes_text(swap.gives)} and took {notes_text(swap.gets)}."
    :hub_call_failed => "Called at the hub, but I couldn't make the exchange. No notes moved."
    :home => "I don reach the hub."
  }
}

fn delivery_text(parcel: Parcel, was_surprise: Bool) -> Text {
  paid = "{parcel.customer} paid {naira(parcel.price)} for the {parcel.item}"
  match (parcel.payment, was_surprise) {
    (:phone, false) => "{paid} by phone."
    (:phone, true) => "{paid} by phone, and not in cash."
    (:cash(_), false) => "{paid} in cash."
    (:cash(tender), true) => "Surprise: {paid} with {notes_text(tender)}."
  }
}
