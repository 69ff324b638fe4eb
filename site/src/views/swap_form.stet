// What the forms for a meeting and for a call at the hub have in common.
import icons { Icon }
import widgets/dialog
import ../rules/cash { Cash, Note }
import ../rules/forecast { Step }
import ../rules/swap { Swap }
import ../wording { naira }

// `step` is the look-ahead for the stop that's being arranged, and `verdict` puts that in words.
// `is_blocked` is for an obstacle that the look-ahead doesn't see.
pub view SwapForm(
  what: Str,
  name: Str,
  swap: Swap,
  step: Step,
  verdict: Str,
  is_blocked: Bool = false,
  children: view(),
  on.arrange,
  on.close,
) {
  live will_fail = is_blocked or step.is_trouble()
  live is_ready = not swap.is_empty() and not @will_fail

  // A stop that the call-in would come before is warned of, but can still be arranged.
  live is_warning = @will_fail or step.is_after_call_in()

  fn arrange() {
    if not @is_ready { return }
    on.arrange()
    on.close()
  }

  <dialog.Dialog aria-label="Arrange a {what}" on.close={on.close()}>
    <form on.submit={arrange()}>
      <h2>"A {what} for {name}"</h2>
      children()
      <p class="verdict" class.danger={@is_warning} role="status">
        {verdict}
        if swap.is_empty() and not @is_warning { " Pick the notes that change hands." }
      </p>
      <footer>
        <button type="button" on.click={on.close()}>"Cancel"</button>
        <button class="primary" disabled={not @is_ready}>"Arrange it"</button>
      </footer>
    </form>
  </dialog.Dialog>
}

// Two columns, or one on a narrow screen.
pub view Pair(children: view()) {
  <div class="pair">children()</div>
}

// Picks the notes for one side of a swap.
pub view NotePicker(owner: Str, available: Cash, edit picked: Cash) {
  <fieldset>
    <legend>"{owner} hands over {naira(@picked.total())}"</legend>
    for note in Note.all {
      count = @picked.count(note)
      <div class="line note-{note.name}">
        <span class="banknote">{naira(note.value)}</span>
        <button
          type="button"
          class="icon small"
          aria-label="One less {naira(note.value)} from {owner}"
          disabled={count == 0}
          on.click={@picked.set_count(note, count - 1)}
        >
          <Icon name={icons.minus}/>
        </button>
        <span class="picked" class.danger={count > available.count(note)}>
          "{count} of {available.count(note)}"
        </span>
        <button
          type="button"
          class="icon small"
          aria-label="One more {naira(note.value)} from {owner}"
          disabled={count >= available.count(note)}
          on.click={@picked.set_count(note, count + 1)}
        >
          <Icon name={icons.plus}/>
        </button>
      </div>
    }
  </fieldset>
}
