import widgets/toasts
import widgets/tooltips
import ./views/look_ahead { LookAhead }
import ./views/map { CityMap }
import ./views/rider_cards { RiderCards }
import ./views/rider_panel { RiderPanel }
import ./views/top_bar { TopBar }

view Page() {
  <div class="app">
    <TopBar/>
    <main class="console">
      <div class="side"><LookAhead/></div>
      <section class="middle"><CityMap/><RiderCards/></section>
      <RiderPanel/>
    </main>
    <toasts.ToastList/>
    <tooltips.Tooltips/>
  </div>
}
