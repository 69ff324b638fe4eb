import widgets/toasts
import widgets/tooltips
import ./views/look_ahead { LookAhead }
import ./views/map { CityMap }
import ./views/radio_log { RadioLog }
import ./views/rider_cards { RiderCards }
import ./views/rider_panel { RiderPanel }
import ./views/top_bar { TopBar }

view Page() {
  <div class="app">
    <TopBar/>
    <main class="console">
      <div class="side"><LookAhead/><RadioLog/></div>
      <section class="middle"><CityMap/><RiderCards/></section>
      <RiderPanel/>
    </main>
    <toasts.ToastList/>
    <tooltips.Tooltips/>
  </div>
}
