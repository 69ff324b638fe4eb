// Picks the notes for one side of an exchange.
import icons { Icon }
import ../rules/cash { Cash, Note }
import ../wording { naira }

pub view NotePicker(owner: Str, available: Cash, edit picked: Cash) {
  <fieldset>
    <legend>"{owner} hands over {naira(@picked.total())}"</legend>
    for note in Note.all {
      count = @picked.count(note)
      <div class="line note-{note.name}">
        <span class="banknote">{naira(note.value)}</span>
        <button
          type="button"
          class="icon small"
          aria-label="One less {naira(note.value)} from {owner}"
          disabled={count == 0}
          on.click={@picked.set_count(note, count - 1)}
        >
          <Icon name={icons.minus}/>
        </button>
        <span class="picked" class.danger={count > available.count(note)}>
          "{count} of {available.count(note)}"
        </span>
        <button
          type="button"
          class="icon small"
          aria-label="One more {naira(note.value)} from {owner}"
          disabled={count >= available.count(note)}
          on.click={@picked.set_count(note, count + 1)}
        >
          <Icon name={icons.plus}/>
        </button>
      </div>
    }
  </fieldset>
}
