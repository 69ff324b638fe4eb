// The live map, with each rider, their doors and the way that they'll go.
import icons { Icon }
import extra/zoomable { Zoomable }
import ../console
import ../rules/city { Place }
import ../rules/forecast { Step }
import ../rules/parcel { Parcel }
import ../rules/rider { Rider }
import ../rules/route { Stop }
import ./scenery { HubSign, Landmarks, Scenery, line_through }

// Clicking a rider here is a shortcut for the pointer. Their card does the same for the keyboard.
pub view CityMap() {
  live riders = console.day.riders

  <div class="map panel">
    <Zoomable label="Map of Lagos" most={3.0} fills>
      <svg
        class="city"
        viewBox="0 -15 1000 735"
        role="img"
        aria-label="The riders and their routes"
      >
        <Scenery/>
        for index, rider in @riders key index { <Trail index={index} rider={rider}/> }
        for plan in console.preview key plan.rider {
          <polyline
            class="proposal rider-{plan.rider}"
            points={line_through(junctions(@riders[plan.rider], plan.route))}
          />
        }
        <Landmarks/>
        for index, rider in @riders key index { <Doors index={index} rider={rider}/> }
        for index, rider in @riders key index { <Marker index={index} rider={rider}/> }
        // This comes last, so that no rider or stop can hide it.
        <HubSign/>
      </svg>
    </Zoomable>
    <Banner/>
  </div>
}

// Says what to do first, and why the clock has stopped by itself.
view Banner() {
  <div class="banner" role="status">
    if console.alert is some(alert) {
      name = console.day.riders[alert.rider].name
      <p class.stopped={alert.is_stopped}>
        <Icon name={icons.pause}/>
        if alert.is_stopped {
          "Paused: {name} is stopped at a door."
        } else {
          "Paused: there's new trouble ahead for {name}."
        }
      </p>
    } else if console.is_untouched {
      <p>"You're the dispatcher. Fix the look-ahead's warnings, then send the riders out."</p>
    }
  </div>
}

// Where a rider is at this moment, which may be between two junctions.
fn position(rider: Rider) -> (F64, F64) {
  to = rider.place
  :riding(from, since) = rider.activity else return (F64(to.x), F64(to.y))
  share = (F64(console.day.minute - since) + console.fraction) / F64(rider.busy_until - since)
  (F64(from.x) + F64(to.x - from.x) * share, F64(from.y) + F64(to.y - from.y) * share)
}

// Every junction from the rider's next one to their last stop, or to the hub if there are none.
fn junctions(rider: Rider, route: [Stop]) -> List<Place> {
  var places: List<Place> = [rider.place]
  for stop in route {
    places.append(city.path(places[places.size - 1], rider.place_of(stop)))
  }

  if route.is_empty() { places.append(city.path(rider.place, city.hub)) }
  places
}

view Trail(index: Size, rider: Rider) {
  live ahead = line_through(junctions(rider, rider.route))
  live here = position(rider)

  <polyline
    class="trail rider-{index}"
    class.selected={index == console.selected}
    class.replaced={console.preview.any(plan => plan.rider == index)}
    points="{@here.0.to_fixed(1)},{@here.1.to_fixed(1)} {@ahead}"
  />
}

view Doors(index: Size, rider: Rider) {
  live steps = console.shown_forecasts[index].steps

  <g
    class="doors rider-{index}"
    class.selected={index == console.selected}
    role="presentation"
    on.click={console.select(index)}
  >
    for number, parcel in rider.load.parcels key number {
      if not @steps.any(step => step.stop == :door(number)) { <PastDoor parcel={parcel}/> }
    }
    for position, step in @steps key position {
      <Pin index={index} step={step} number={position + 1}/>
    }
  </g>
}

view PastDoor(parcel: Parcel) {
  <g
    class="past"
    class.undelivered={not parcel.is_delivered()}
    transform="translate({parcel.place.x} {parcel.place.y})"
  >
    <circle r="9"/>
    <path
      d={if parcel.is_delivered() { "M -4 0 l 3 3 l 5 -6" } else { "M -3 -3 l 6 6 m 0 -6 l -6 6" }}
    />
  </g>
}

// Every rider may have a call. Their pins gather under the hub's sign, and take the nearest spots.
fn call_spot(index: Size) -> Str {
  earlier = console.shown_forecasts[..index]
  taken = earlier.count(forecast => forecast.steps.any(step => step.stop is :hub_call(_)))
  ["-25 15", "-66 15", "16 15", "-45 41"][taken]
}

// A door's pin is on its junction. Any other stop's is beside it, as a door may be there too.
view Pin(index: Size, step: Step, number: Int) {
  <g
    class="pin"
    class.trouble={step.is_trouble()}
    transform="translate({step.place.x} {step.place.y})"
  >
    match step.stop {
      :door(_) => {
        if step.is_trouble() { <circle class="alarm" r="18"/> }
        <circle r="12"/>
        <text y="5">"{number}"</text>
      }
      :bank(_) => {
        <rect x="18" y="-33" width="20" height="20" rx="5"/>
        <text x="28" y="-18">"{number}"</text>
      }
      // The two riders' pins go one above the other.
      :meeting(
        meeting
      ) => <g transform="translate(0 {if meeting.partner < index { -26 } else { 0 }})">
        <rect x="-52" y="-12" width="38" height="24" rx="12"/>
        <Icon name={icons.handshake} x="-47" y="-8" width="16" height="16"/>
        <text x="-24" y="5">"{number}"</text>
      </g>
      :hub_call(_) => <g class="hub-call" transform="translate({call_spot(index)})">
        <rect width="38" height="24" rx="12"/>
        <Icon name={icons.vault} x="5" y="4" width="16" height="16"/>
        <text x="28" y="17">"{number}"</text>
      </g>
    }
  </g>
}

// Each rider's marker leans its own way, so that none hides another at the same junction.
view Marker(index: Size, rider: Rider) {
  live here = position(rider)
  live lean = [-24, 24, -72, 72][index % 4]

  // A rider who's standing at the hub is drawn on top of its sign.
  live lift = if rider.place == city.hub and rider.activity is not :riding(_, _) { 13 } else { 0 }

  <g
    class="marker rider-{index}"
    class.stopped={rider.is_stopped()}
    transform="translate({@here.0.to_fixed(1)} {@here.1.to_fixed(1)})"
    role="presentation"
    on.click={console.select(index)}
  >
    <g transform="translate(0 {-@lift}) rotate({@lean}) translate(0 -40)">
      <path d="M 0 34 L -13 12 A 17.5 17.5 0 1 1 13 12 Z"/>
      <g transform="rotate({-@lean})">
        <Icon
          name={if rider.is_stopped() { icons.octagon_alert } else { icons.motorbike }}
          x="-11"
          y="-11"
          width="22"
          height="22"
        />
      </g>
    </g>
  </g>
}
