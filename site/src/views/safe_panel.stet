// The notes in the hub's safe, and which are set aside for whom.
import icons { Icon }
import ../console
import ../wording { naira, notes_text }
import ./rider_cards { NoteStacks }

pub view SafePanel() {
  live safe = console.day.safe

  <section class="safe panel" aria-label="Hub safe">
    <div class="about">
      <h2>
        <Icon name={icons.vault}/>"Hub safe"<span class="worth">{naira(@safe.notes.total())}</span>
      </h2>
      if console.day.free_notes() == @safe.notes {
        <p>"Nothing is set aside."</p>
      }
      for index, rider in console.day.riders key index {
        if rider.hub_call() is some(swap) and swap.gets.total() > 0 {
          <p class="rider-{index}">
            "Set aside for "<b>{rider.name}</b>": {notes_text(swap.gets)}"
          </p>
        }
      }
    </div>
    <NoteStacks notes={@safe.notes}/>
  </section>
}
