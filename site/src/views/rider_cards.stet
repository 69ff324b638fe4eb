// A card for each rider, which shows the very notes in their pouch.
import ../console
import ../rules/cash { Cash, Note }
import ../rules/rider { Rider }
import ../wording { naira, status_text }

// A stack is drawn with at most this many notes, though its figure is exact.
const tallest_stack = 9

pub view RiderCards() {
  <div class="cards" role="group" aria-label="Riders">
    for index, rider in console.day.riders key index { <RiderCard index={index} rider={rider}/> }
  </div>
}

view RiderCard(index: Size, rider: Rider) {
  live pouch = rider.load.pouch
  live percent_full = 100 * @pouch.notes.total() / @pouch.limit

  <button
    class="plain panel rider-card rider-{index}"
    class.stopped={rider.is_stopped()}
    aria-pressed={index == console.selected}
    on.click={console.select(index)}
  >
    <span class="heading">
      <b class="rider-name">{rider.name}</b>
      <b class="carrying">{naira(@pouch.notes.total())}</b>
    </span>
    <span class="meter" class.nearly-full={@percent_full >= 80}>
      <span style.width="{@percent_full}%"></span>
    </span>
    <span class="doing">{status_text(console.day.riders, index)}</span>
    <NoteStacks notes={@pouch.notes}/>
  </button>
}

pub view NoteStacks(notes: Cash) {
  <span class="stacks">
    for note in Note.all {
      count = notes.count(note)
      <span class="pile note-{note.name}" class.none={count == 0}>
        <span class="count">"{count}"<span class="sr-only">" of"</span></span>
        for _layer in 1..min(count, tallest_stack) { <span class="edge"></span> }
        <span class="face">"{note.value}"</span>
      </span>
    }
  </span>
}
