// Moves notes between the safe and a pouch, before the riders set out.
import icons { Icon }
import ../advice_wording { warning_title }
import ../console
import ../rules/cash { Note, one }
import ../rules/rider { Rider }
import ../wording { naira }
import ../rules/swap { Swap }

pub view FloatSheet(index: Size, rider: Rider) {
  <div class="float">
    for note in Note.all {
      back = Swap { gives: one(note) }
      out = Swap { gets: one(note) }
      <div class="line note-{note.name}">
        <span class="banknote">{naira(note.value)}</span>
        <button
          class="icon small"
          aria-label="Return {naira(note.value)} from {rider.name}'s float"
          disabled={not console.day.can_change_float(index, back)}
          on.click={console.change_float(index, back)}
        >
          <Icon name={icons.minus}/>
        </button>
        <b class="held">"{rider.load.pouch.notes.count(note)}"</b>
        <button
          class="icon small"
          aria-label="Add {naira(note.value)} to {rider.name}'s float"
          disabled={not console.day.can_change_float(index, out)}
          on.click={console.change_float(index, out)}
        >
          <Icon name={icons.plus}/>
        </button>
        <span class="spare">"{console.day.free_notes().count(note)} free in the safe"</span>
      </div>
    }
    // On a phone, the look-ahead is a long way up the page.
    <p class="outlook" role="status">
      match console.forecasts[index].first_trouble() {
        some(step) => <span class="danger">"{warning_title(step)}."</span>
        none => "No trouble ahead."
      }
    </p>
    <p class="hint">"Floats can be changed until the clock moves."</p>
  </div>
}
