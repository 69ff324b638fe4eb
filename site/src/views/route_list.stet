// The stops ahead of a rider, which the dispatcher can reorder, add to and take from.
import icons { Icon }
import extra/sortable { Sortable }
import widgets/menus
import ../console
import ./hub_call_form { HubCallForm }
import ./meeting_form { MeetingForm, free_partners }
import ../rules/city
import ../rules/day { cutoff_time }
import ../rules/forecast { Step }
import ../rules/parcel { Parcel }
import ../rules/plan { moved, with_stop, without_stop }
import ../rules/rider { Rider }
import ../rules/route { Meeting }
import ../wording { clock, exchange_text, fate_text, naira, notes_text, stop_title, trouble_text }

// A route can call at one bank twice, so `repeat` tells those calls apart.
data Row { position: Size, repeat: Int, step: Step }

fn rows_of(steps: [Step]) -> List<Row> {
  List.filled_by(steps.size, position => {
    step = steps[position]
    Row { position, repeat: steps[position + 1..].count(it => it.stop == step.stop), step }
  })
}

type Form = meeting | hub_call

pub view RouteList(index: Size, rider: Rider) {
  var arranging: Form? = none
  live forecast = console.forecasts[index]

  fn arrange(form: Form) {
    console.pause()
    @arranging = form
  }

  <Sortable
    class="stops"
    items={rows_of(@forecast.steps)}
    id={row => (row.step.stop, row.repeat)}
    name={row => stop_title(console.day.riders, index, row.step.stop)}
    label="{rider.name}'s stops"
    on.move={console.set_route(index, moved(rider.route, value.from.index, value.to.index))}
  >
    view row(row) {
      <StopRow index={index} rider={rider} position={row.position} step={row.step}/>
    }
  </Sortable>
  <p class="home">
    if rider.is_home() {
      "No stops left."
    } else {
      "Back at the hub by {clock(@forecast.home_at)}."
    }
    if rider.route.size > 1 { " Drag a stop to move it." }
  </p>
  <div class="additions">
    <menus.Menu class="small" disabled={not console.day.takes_new_routes()}>
      view label() { <Icon name={icons.landmark}/>"Add a deposit" }
      for bank in city.banks {
        <menus.MenuItem on.click={console.set_route(index, with_stop(rider, :bank(bank)))}>
          "Bank in {bank.title}"
        </menus.MenuItem>
      }
    </menus.Menu>
    <button class="small" disabled={free_partners(index).is_empty()} on.click={arrange(:meeting)}>
      <Icon name={icons.handshake}/>
      "Arrange a meeting"
    </button>
    <button
      class="small"
      disabled={rider.hub_call() is not none or not console.day.takes_new_routes()}
      on.click={arrange(:hub_call)}
    >
      <Icon name={icons.vault}/>
      "Add a call at the hub"
    </button>
  </div>
  match @arranging {
    some(:meeting) => <MeetingForm index={index} on.close={@arranging = none}/>
    some(:hub_call) => <HubCallForm index={index} rider={rider} on.close={@arranging = none}/>
    none => {}
  }
  <ul class="off-route">
    for number, parcel in rider.load.parcels key number {
      if not rider.route.has(:door(number)) {
        <OffRoute
          parcel={parcel}
          on.restore={console.set_route(index, with_stop(rider, :door(number)))}
        />
      }
    }
  </ul>
}

view StopRow(index: Size, rider: Rider, position: Size, step: Step) {
  live title = stop_title(console.day.riders, index, step.stop)

  <div class="stop" class.trouble={step.is_trouble()}>
    <span class="order">"{position + 1}"</span>
    <div class="what">
      <b>{@title}</b>
      <span class="how">{plan_text(rider, step)}</span>
      match step.outlook {
        :trouble(trouble) => <strong>{trouble_text(trouble, rider.load.pouch.limit)}</strong>
        :exchange_fails => <strong>"This exchange won't work"</strong>
        :fine(_) => {}
      }
      if step.stop is :meeting(meeting) and step.partner_stuck_in is some(place) {
        <strong>"{console.day.riders[meeting.partner].name} won't get past {place.title}"</strong>
      }
      if step.is_after_call_in() { <strong>"After the {clock(cutoff_time)} call-in"</strong> }
    </div>
    <div class="when" class.late={step.is_late}>
      <span class="eta">{clock(step.minute)}</span>
      if step.stop is :door(number) { <small>"due {clock(rider.load.parcels[number].due)}"</small> }
      if step.is_late { <span class="sr-only">"late"</span> }
    </div>
    <button
      class="ghost icon small"
      aria-label="Remove {@title}"
      data-tip="Take off the route"
      on.click={console.replan(without_stop(console.day.riders, index, position))}
    >
      <Icon name={icons.x}/>
    </button>
  </div>
}

fn plan_text(rider: Rider, step: Step) -> Text {
  match step.stop {
    :door(number) => {
      parcel = rider.load.parcels[number]
      :cash(tender) = parcel.payment else return "{naira(parcel.price)} by phone"
      if tender.total() == parcel.price { return "{naira(parcel.price)} in exact cash" }
      "{naira(parcel.price)}, pays {naira(tender.total())} cash"
    }
    :bank(_) => "Keeps {naira(step.notes.total())}"
    :meeting(Meeting { swap, .. }) | :hub_call(swap) => exchange_text(swap)
  }
}

view OffRoute(parcel: Parcel, on.restore) {
  <li class.delivered={parcel.is_delivered()}>
    <Icon name={if parcel.is_delivered() { icons.check } else { icons.undo_2 }}/>
    <span class="who">"{parcel.customer}, {naira(parcel.price)}"</span>
    <span class="fate">
      {fate_text(parcel.fate)}
      if parcel.was_late() { ", late" }
    </span>
    if parcel.fate == :aboard and console.day.takes_new_routes() {
      <button class="link" aria-label="Put back {parcel.customer}" on.click={on.restore()}>
        "Put back"
      </button>
    }
  </li>
}
