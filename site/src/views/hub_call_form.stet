// A form for arranging a call at the hub by hand.
import widgets/dialog
import ../console
import ../rules/cash { Cash }
import ../rules/day { cutoff_time }
import ../rules/forecast { Step, forecast_for }
import ../rules/plan { Plan, inserted }
import ../rules/rider { Rider }
import ../wording { clock, stop_title }
import ./note_picker { NotePicker }
import ../rules/swap { Swap }

fn plan_for(index: Size, position: Size, swap: Swap) -> Plan {
  route = console.day.riders[index].route
  Plan { rider: index, route: inserted(route, position, :hub_call(swap)) }
}

fn call_step(index: Size, position: Size, swap: Swap) -> Step {
  plan = plan_for(index, position, swap)
  forecast_for(console.day.riders, index, console.day.minute, plans: [plan]).steps[position]
}

// The clock has to be paused while this is open.
pub view HubCallForm(index: Size, rider: Rider, on.close) {
  var chosen: Size = 0
  var gives = Cash {}
  var gets = Cash {}

  // Another tab can shorten the route meanwhile, and then the call goes at its end.
  live position = min(@chosen, rider.route.size)
  live swap = Swap { gives: @gives, gets: @gets }
  live step = call_step(index, @position, @swap)
  live free = console.day.free_notes()

  // With nothing exchanged, the notes after the call are those that the rider brings to it.
  live own_notes = call_step(index, @position, Swap {}).notes
  live is_ready = not @swap.is_empty() and not @step.is_trouble() and @free.holds(@gets)

  fn arrange() {
    if not @is_ready { return }
    console.replan([plan_for(index, @position, @swap)])
    on.close()
  }

  <dialog.Dialog aria-label="Arrange a call at the hub" on.close={on.close()}>
    <form on.submit={arrange()}>
      <h2>"A call at the hub for {rider.name}"</h2>
      <label>
        "When"
        <select value={@position} on.change={@chosen = value}>
          <option value="0">"First"</option>
          for before, stop in rider.route key before {
            <option value="{before + 1}">
              "After {before + 1}. {stop_title(console.day.riders, index, stop)}"
            </option>
          }
        </select>
      </label>
      <div class="pair">
        <NotePicker owner={rider.name} available={@own_notes} picked={edit @gives}/>
        <NotePicker owner="The safe" available={@free} picked={edit @gets}/>
      </div>
      <p
        class="verdict"
        class.danger={@step.is_trouble() or @step.is_after_call_in() or not @free.holds(@gets)}
        role="status"
      >
        if not @free.holds(@gets) {
          "The safe no longer has all of those notes free."
        } else if not @own_notes.holds(@gives) {
          "{rider.name} won't have all of those notes by then."
        } else if @step.is_trouble() {
          "That would put the pouch over the limit."
        } else if @step.is_after_call_in() {
          "{rider.name} would be called in at {clock(cutoff_time)}, before the call."
        } else {
          "{rider.name} would call at {clock(@step.minute)}."
          if @swap.is_empty() { " Pick the notes that change hands." }
        }
      </p>
      <footer>
        <button type="button" on.click={on.close()}>"Cancel"</button>
        <button class="primary" disabled={not @is_ready}>"Arrange it"</button>
      </footer>
    </form>
  </dialog.Dialog>
}
