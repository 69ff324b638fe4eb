// A form for arranging a call at the hub by hand.
import ../console
import ../rules/day { cutoff_time }
import ../rules/forecast { Step, forecast_for }
import ../rules/plan { Plan, inserted }
import ../rules/rider { Rider }
import ../wording { clock, stop_title }
import ./swap_form { NotePicker, Pair, SwapForm }
import ../rules/swap { Swap }

fn plan_for(index: Size, position: Size, swap: Swap) -> Plan {
  route = console.day.riders[index].route
  Plan { rider: index, route: inserted(route, position, :hub_call(swap)) }
}

fn call_step(index: Size, position: Size, swap: Swap) -> Step {
  plan = plan_for(index, position, swap)
  forecast_for(console.day.riders, index, console.day.minute, plans: [plan]).steps[position]
}

// The clock has to be paused while this is open.
pub view HubCallForm(index: Size, rider: Rider, on.close) {
  var chosen: Size = 0
  var swap = Swap {}

  // Another tab can shorten the route meanwhile, and then the call goes at its end.
  live position = min(@chosen, rider.route.size)
  live step = call_step(index, @position, @swap)
  live free = console.day.free_notes()
  live is_safe_short = not @free.holds(@swap.gets)

  // With nothing exchanged, the notes after the call are those that the rider brings to it.
  live own_notes = call_step(index, @position, Swap {}).notes

  live verdict: Text = if @is_safe_short {
    "The safe no longer has all of those notes free."
  } else if not @own_notes.holds(@swap.gives) {
    "{rider.name} won't have all of those notes by then."
  } else if @step.is_trouble() {
    "That would put the pouch over the limit."
  } else if @step.is_after_call_in() {
    "{rider.name} would be called in at {clock(cutoff_time)}, before the call."
  } else {
    "{rider.name} would call at {clock(@step.minute)}."
  }

  <SwapForm
    what="call at the hub"
    name={rider.name}
    swap={@swap}
    step={@step}
    verdict={@verdict}
    is_blocked={@is_safe_short}
    on.arrange={console.replan([plan_for(index, @position, @swap)])}
    on.close={on.close()}
  >
    <label>
      "When"
      <select value={@position} on.change={@chosen = value}>
        <option value="0">"First"</option>
        for before, stop in rider.route key before {
          <option value="{before + 1}">
            "After {before + 1}. {stop_title(console.day.riders, index, stop)}"
          </option>
        }
      </select>
    </label>
    <Pair>
      <NotePicker owner={rider.name} available={@own_notes} picked={edit @swap.gives}/>
      <NotePicker owner="The safe" available={@free} picked={edit @swap.gets}/>
    </Pair>
  </SwapForm>
}
