// A form for arranging a meeting by hand.
import widgets/dialog
import ../console
import ../rules/cash { Cash }
import ../rules/city { Place }
import ../rules/day { cutoff_time }
import ../rules/forecast { Step, forecast_for }
import ../rules/meetings
import ../rules/plan { Plan }
import ../rules/route { Meeting }
import ../rules/swap { Swap }
import ../wording { clock }
import ./note_picker { NotePicker }

// The riders that this one could meet now.
pub fn free_partners(index: Size) -> List<Size> {
  riders = console.day.riders
  if riders[index].meeting() is not none or not console.day.takes_new_routes() { return [] }
  List
    .filled_by(riders.size, other => Size(other))
    .filter(other => other != index and riders[other].meeting() is none)
}

fn plans_for(index: Size, meeting: Meeting) -> List<Plan> {
  meetings.at_place(console.day.riders, index, meeting, console.day.minute)
}

fn meeting_step(index: Size, plans: [Plan]) -> Step {
  steps = forecast_for(console.day.riders, index, console.day.minute, plans: plans).steps
  steps.first_where(step => step.stop is :meeting(_)) else panic("the plans have a meeting")
}

// The clock has to be paused while this is open, and the rider has to have a free partner.
pub view MeetingForm(index: Size, on.close) {
  var partner = free_partners(index)[0]
  var place = console.day.riders[index].destination()
  var gives = Cash {}
  var gets = Cash {}

  live riders = console.day.riders
  live plans = plans_for(index, Meeting {
    place: @place,
    partner: @partner,
    swap: Swap { gives: @gives, gets: @gets },
  })

  live step = meeting_step(index, @plans)
  live is_blank = @gives.total() + @gets.total() == 0

  // With nothing exchanged, the notes after the meeting are those that each rider brings to it.
  live bare = plans_for(index, Meeting { place: @place, partner: @partner, swap: Swap {} })
  live own_notes = meeting_step(index, @bare).notes
  live partner_notes = meeting_step(@partner, @bare).notes

  fn arrange() {
    if @is_blank or @step.is_trouble() { return }
    console.replan(@plans)
    on.close()
  }

  <dialog.Dialog aria-label="Arrange a meeting" on.close={on.close()}>
    <form on.submit={arrange()}>
      <h2>"A meeting for {@riders[index].name}"</h2>
      <div class="pair">
        <label>
          "With"
          <select value={edit @partner}>
            for other in free_partners(index) {
              <option value="{other}">{@riders[other].name}</option>
            }
          </select>
        </label>
        <label>
          "Where"
          <select value={edit @place}>
            for choice in Place.all.sorted_by(it => it.title) {
              <option value={choice.name}>{choice.title}</option>
            }
          </select>
        </label>
        <NotePicker owner={@riders[index].name} available={@own_notes} picked={edit @gives}/>
        <NotePicker owner={@riders[@partner].name} available={@partner_notes} picked={edit @gets}/>
      </div>
      <p
        class="verdict"
        class.danger={@step.is_trouble() or @step.is_after_call_in()}
        role="status"
      >
        if not (@own_notes.holds(@gives) and @partner_notes.holds(@gets)) {
          "They won't have all of those notes by then."
        } else if @step.is_trouble() {
          "That would put a pouch over the limit."
        } else if @step.is_after_call_in() {
          "They'd be called in at {clock(cutoff_time)}, before they could meet."
        } else {
          "They'd meet at {clock(@step.minute)}."
          if @is_blank { " Pick the notes that change hands." }
        }
      </p>
      <footer>
        <button type="button" on.click={on.close()}>"Cancel"</button>
        <button class="primary" disabled={@is_blank or @step.is_trouble()}>"Arrange it"</button>
      </footer>
    </form>
  </dialog.Dialog>
}
