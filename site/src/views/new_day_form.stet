// A form for choosing the next day to work.
import widgets/dialog
import ../console
import ../rules/morning { DayNumber, Level, day_after }
import ../wording { naira }

table description(level: Level) -> Str {
  :quiet     => "Few surprises, and time in hand."
  :market    => "More cash, and customers who change their minds."
  :month_end => "Everyone has just been paid, in thousands."
}

pub view NewDayForm(on.close) {
  var number: DayNumber? = day_after(console.logbook.number)
  var level = console.logbook.level

  live is_midday = not console.day.is_closed() and not console.is_untouched

  fn start() {
    console.start_day(@number else return, @level)
    on.close()
  }

  <dialog.Dialog aria-label="Start a new day" on.close={on.close()}>
    <form on.submit={start()}>
      <h2>"Start a new day"</h2>
      <fieldset>
        <legend>"What kind of day?"</legend>
        for choice in Level.all {
          <label>
            <input
              type="radio"
              name="level"
              checked={choice == @level}
              on.change={@level = choice}
            />
            <span>
              <b>{choice.title}</b>
              <br/>
              <small>"{description(choice)} The limit is {naira(choice.limit)}."</small>
            </span>
          </label>
        }
      </fieldset>
      <label>
        "Day number"
        <input inputmode="numeric" required value={edit @number}/>
        <small>"From 1 to 9999. The same kind and number always bring the same customers."</small>
      </label>
      if @is_midday {
        <p class="alert warning">"The day that's under way will be lost."</p>
      }
      <footer>
        <button type="button" on.click={on.close()}>"Cancel"</button>
        <button class="primary" disabled={@number is none}>"Start"</button>
      </footer>
    </form>
  </dialog.Dialog>
}
