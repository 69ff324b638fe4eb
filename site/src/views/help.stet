// A short guide to the console.
import icons { Drawing, Icon }
import widgets/dialog
import widgets/shortcuts
import ../commands
import ../rules/books { Goal }
import ../rules/day { cutoff_time, opening_time }
import ../rules/pouch { kept_after_deposit }
import ../rules/route { minutes_at_hub_call }
import ../rules/safe { starting_notes }
import ../wording { clock, naira }

pub view Help(on.close) {
  <dialog.Dialog class="help" aria-label="How it works" on.close={on.close()}>
    <h2 tabindex="-1" autofocus>"How it works"</h2>
    <p>
      "You dispatch four riders who collect payment at the door. A rider is stopped if the notes "
      "in the pouch can't make the exact change, or if a payment would take it over the limit. "
      "The look-ahead warns you of both, going by what customers have said they'll do."
    </p>
    <ul>
      <Tip icon={icons.banknote} title="Set the floats.">
        "The hub's safe starts with {naira(starting_notes.total())}. At {clock(opening_time)}, a rider's Float tab "
        "moves notes between it and their pouch, in no time."
      </Tip>
      <Tip icon={icons.vault} title="Call at the hub.">
        "A rider hands notes in to the safe, or takes some, in {minutes_at_hub_call} minutes. "
        "Those to be taken are set aside. If the rider lacks their side by then, or the room, nothing moves."
      </Tip>
      <Tip icon={icons.arrow_up_down} title="Reorder.">
        "A customer with the exact money restocks the pouch, so go there first."
      </Tip>
      <Tip icon={icons.handshake} title="Meet.">
        "Two riders exchange notes. Whoever gets there first has to wait."
      </Tip>
      <Tip icon={icons.landmark} title="Deposit.">
        "A rider banks the large notes and keeps up to {naira(kept_after_deposit)}. Banks give no change."
      </Tip>
      <Tip icon={icons.skip_forward} title="Skip a deposit.">
        "A refusal or a payment by phone can make one needless. The look-ahead offers to skip it if "
        "that saves time, keeps to the limit and brings no new warning. It stays until you click."
      </Tip>
      <Tip icon={icons.star} title="Earn three stars.">
        "{Goal.all.map(goal => goal.title).join(". ")}. Anyone still out at {clock(cutoff_time)} is called in."
      </Tip>
    </ul>
    <shortcuts.Sheet commands={commands.listed}/>
    <footer><button class="primary" on.click={on.close()}>"Got it"</button></footer>
  </dialog.Dialog>
}

view Tip(icon: Drawing, title: Str, children: view()) {
  <li><Icon name={icon}/><span><b>"{title} "</b>children()</span></li>
}
