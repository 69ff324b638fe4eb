// Everything about the rider in focus.
import ../console
import ../wording { naira }
import ./route_list { RouteList }

pub view RiderPanel() {
  live index = console.selected
  live rider = console.day.riders[@index]

  <section class="rider-panel panel rider-{@index}" aria-label="{@rider.name}'s route and pouch">
    <header>
      <h2>{@rider.name}</h2>
      <p>"Carrying {naira(@rider.load.pouch.notes.total())} of {naira(@rider.load.pouch.limit)}"</p>
    </header>
    <RouteList key={@index} index={@index} rider={@rider}/>
  </section>
}
