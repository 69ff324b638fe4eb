// Everything about the rider in focus.
import widgets/tabs
import ../console
import ../wording { naira }
import ./float_sheet { FloatSheet }
import ./pouch_book { PouchBook }
import ./pouch_chart { PouchChart }
import ./route_list { RouteList }

table Sheet | title: Str {
  route     | "Route"
  float     | "Float"
  book      | "Pouch book"
}

pub view RiderPanel() {
  var chosen = Sheet.route
  live sheets = Sheet.all.filter(it => it != :float or console.day.takes_new_floats())
  live sheet = if @sheets.has(@chosen) { @chosen } else { Sheet.route }
  live index = console.selected
  live rider = console.day.riders[@index]

  // The skip in preview may be another rider's, and leave this chart as it is.
  live is_changed = console.shown_forecasts[@index] != console.forecasts[@index]

  <section class="rider-panel panel rider-{@index}" aria-label="{@rider.name}'s route and pouch">
    <header>
      <h2>{@rider.name}</h2>
      if not @is_changed {
        <p>"Carrying {naira(@rider.load.pouch.notes.total())}"</p>
      } else if console.is_previewing_skip {
        <p class="previewing">"The pouch with this skip"</p>
      } else {
        <p class="previewing">"The pouch with this fix"</p>
      }
    </header>
    <PouchChart
      pouch={console.shown_riders[@index].load.pouch}
      steps={console.shown_forecasts[@index].steps}
    />
    <tabs.Tabs
      id="sheets"
      aria-label="Details"
      items={@sheets}
      selected={@sheet}
      on.select={@chosen = value}
    >
      view label(sheet) { {sheet.title} }
    </tabs.Tabs>
    <tabs.Panel id="sheets" class="sheet">
      match @sheet {
        // A form, a menu or a drag in the list ends with the day that it was begun on.
        :route => <RouteList key={(@index, console.outside_starts)} index={@index} rider={@rider}/>
        :float => <FloatSheet key={@index} index={@index} rider={@rider}/>
        :book => <PouchBook key={@index} index={@index}/>
      }
    </tabs.Panel>
  </section>
}
