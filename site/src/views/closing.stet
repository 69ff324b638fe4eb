// The end of the day, when each pouch is counted and the books are closed.
import browser
import icons { Icon }
import ../commands
import ../console
import ../rules/books { Goal, Score, as_csv, score }
import ../wording { clock, naira }
import ./parcel_table { ParcelTable }
import ./statement_card { SafeReceipt, StatementCard }

pub view Closing() {
  live day = console.day

  <main class="closing">
    if @day.is_closed() {
      <Result score={score(@day)}/>
    } else {
      <hgroup>
        <h2 tabindex="-1" autofocus>"Everyone was back by {clock(@day.minute)}"</h2>
        <p>"Count each pouch against its book to close the day."</p>
      </hgroup>
    }
    <div class="receipts">
      for index, rider in @day.riders key index { <StatementCard index={index} rider={rider}/> }
      <SafeReceipt safe={@day.safe}/>
    </div>
    <section class="panel manifest">
      <h3>"Every parcel"</h3>
      <ParcelTable/>
    </section>
  </main>
}

const verdicts = [
  "Wahala plenty.",
  "We go try again tomorrow.",
  "You try well well.",
  "Oga dispatcher!",
]

view Result(score: Score) {
  live stars = Goal.all.count(goal => score.meets(goal))
  live takings =
    console.day.riders.sum(it => it.load.pouch.collected + it.load.value_with(:paid_phone))

  <section class="result panel">
    <div class="verdict">
      <p class="eyebrow">"Day closed · {@stars} of 3 stars"</p>
      <h2 tabindex="-1" autofocus>{verdicts[@stars]}</h2>
      <p class="takings">"{naira(@takings)} taken, and every naira accounted for."</p>
    </div>
    <ul class="goals">
      for goal in Goal.all {
        <li class.met={score.meets(goal)}>
          <Icon name={icons.star}/>
          <b>{goal.title}</b>
          <small>{progress_text(score, goal)}</small>
        </li>
      }
    </ul>
    <div class="next">
      <button class="primary" on.click={commands.open(:new_day)}>"Start a new day"</button>
      <button on.click={download_books()}><Icon name={icons.download}/>"Download the books"</button>
    </div>
  </section>
}

fn progress_text(score: Score, goal: Goal) -> Text {
  stoppages = score.stoppages.with_noun("stoppage", "stoppages")
  match goal {
    :deliver_all => "{score.delivered()} of {score.accepted} delivered"
    :punctual => "{score.on_time} of {score.accepted} on time"
    :keep_moving if score.has_delivered_half() => stoppages
    :keep_moving => "{stoppages}, under half delivered"
  }
}

fn download_books() {
  Files.download(File([as_csv(console.day)], "books-day-{console.logbook.number}.csv"))
}
