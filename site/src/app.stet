import widgets/toasts
import widgets/tooltips
import ./console
import ./views/closing { Closing }
import ./views/look_ahead { LookAhead }
import ./views/map { CityMap }
import ./views/radio_log { RadioLog }
import ./views/rider_cards { RiderCards }
import ./views/rider_panel { RiderPanel }
import ./views/top_bar { TopBar }

view Page() {
  <div class="app">
    <TopBar/>
    if console.day.is_over() { <Closing/> } else { <Desk/> }
    <toasts.ToastList/>
    <tooltips.Tooltips/>
  </div>
}

view Desk() {
  <main class="console">
    <div class="side"><LookAhead/><RadioLog/></div>
    <section class="middle"><CityMap/><RiderCards/></section>
    <RiderPanel/>
  </main>
}
