import widgets/dialog
import widgets/shortcuts
import widgets/toasts
import widgets/tooltips
import ./commands
import ./console
import ./views/closing { Closing }
import ./views/help { Help }
import ./views/look_ahead { LookAhead }
import ./views/map { CityMap }
import ./views/new_day_form { NewDayForm }
import ./views/radio_log { RadioLog }
import ./views/rider_cards { RiderCards }
import ./views/rider_panel { RiderPanel }
import ./views/safe_panel { SafePanel }
import ./views/top_bar { TopBar }

view Page() {
  var listener = shortcuts.Listener()

  <div
    class="app"
    on.keydown={if @listener.press(event, commands.listed) is some(id) { commands.run(id) }}
  >
    <TopBar/>
    if console.day.is_over() { <Closing/> } else { <Desk/> }
    match commands.popup {
      some(:help) => <Help on.close={commands.close()}/>
      some(:new_day) => <NewDayForm on.close={commands.close()}/>
      none => {}
    }
    <dialog.ConfirmDialog/>
    <toasts.ToastList/>
    <tooltips.Tooltips/>
  </div>
}

view Desk() {
  <main class="console">
    <div class="side"><LookAhead/><RadioLog/></div>
    <section class="middle"><CityMap/><RiderCards/><SafePanel/></section>
    <RiderPanel/>
  </main>
}
