// The notes in the hub's safe.
import icons { Icon }
import ../console
import ../wording { naira }
import ./rider_cards { NoteStacks }

pub view SafePanel() {
  live safe = console.day.safe

  <section class="safe panel" aria-label="Hub safe">
    <div class="about">
      <h2>
        <Icon name={icons.vault}/>"Hub safe"<span class="worth">{naira(@safe.notes.total())}</span>
      </h2>
    </div>
    <NoteStacks notes={@safe.notes}/>
  </section>
}
