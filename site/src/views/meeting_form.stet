// A form for arranging a meeting by hand.
import ../console
import ../rules/city { Place }
import ../rules/day { cutoff_time }
import ../rules/forecast { Step, forecast_for }
import ../rules/meetings
import ../rules/plan { Plan }
import ../rules/route { Meeting }
import ../rules/swap { Swap }
import ../wording { clock }
import ./swap_form { NotePicker, Pair, SwapForm }

// The riders that this one could meet now.
pub fn free_partners(index: Size) -> List<Size> {
  riders = console.day.riders
  if riders[index].meeting() is not none or not console.day.takes_new_routes() { return [] }
  List
    .filled_by(riders.size, other => Size(other))
    .filter(other => other != index and riders[other].meeting() is none)
}

fn plans_for(index: Size, meeting: Meeting) -> List<Plan> {
  meetings.at_place(console.day.riders, index, meeting, console.day.minute)
}

fn meeting_step(index: Size, plans: [Plan]) -> Step {
  steps = forecast_for(console.day.riders, index, console.day.minute, plans: plans).steps
  steps.first_where(step => step.stop is :meeting(_)) else panic("the plans have a meeting")
}

// The clock has to be paused while this is open, and the rider has to have a free partner.
pub view MeetingForm(index: Size, on.close) {
  var partner = free_partners(index)[0]
  var place = console.day.riders[index].destination()
  var swap = Swap {}

  live riders = console.day.riders
  live plans = plans_for(index, Meeting { place: @place, partner: @partner, swap: @swap })
  live step = meeting_step(index, @plans)

  // With nothing exchanged, the notes after the meeting are those that each rider brings to it.
  live bare = plans_for(index, Meeting { place: @place, partner: @partner, swap: Swap {} })
  live own_notes = meeting_step(index, @bare).notes
  live partner_notes = meeting_step(@partner, @bare).notes

  live verdict: Text = if not (@own_notes.holds(@swap.gives) and @partner_notes.holds(@swap.gets)) {
    "They won't have all of those notes by then."
  } else if @step.is_trouble() {
    "That would put a pouch over the limit."
  } else if @step.is_after_call_in() {
    "They'd be called in at {clock(cutoff_time)}, before they could meet."
  } else {
    "They'd meet at {clock(@step.minute)}."
  }

  <SwapForm
    what="meeting"
    name={@riders[index].name}
    swap={@swap}
    step={@step}
    verdict={@verdict}
    on.arrange={console.replan(@plans)}
    on.close={on.close()}
  >
    <Pair>
      <label>
        "With"
        <select value={edit @partner}>
          for other in free_partners(index) {
            <option value="{other}">{@riders[other].name}</option>
          }
        </select>
      </label>
      <label>
        "Where"
        <select value={edit @place}>
          for choice in Place.all.sorted_by(it => it.title) {
            <option value={choice.name}>{choice.title}</option>
          }
        </select>
      </label>
      <NotePicker owner={@riders[index].name} available={@own_notes} picked={edit @swap.gives}/>
      <NotePicker
        owner={@riders[@partner].name}
        available={@partner_notes}
        picked={edit @swap.gets}
      />
    </Pair>
  </SwapForm>
}
