// The bar along the top, with the clock and the day's running totals.
import icons { Icon }
import widgets/menus
import ../commands
import ../console { Speed }
import ../rules/day { opening_time }
import ../wording { clock, naira }

pub view TopBar() {
  <header class="top-bar">
    <hgroup>
      <h1>"Change Dey"</h1>
      <p>"Day {console.logbook.number} · {console.logbook.level.title}"</p>
    </hgroup>
    <ClockControls/>
    <Totals/>
    <Tools/>
  </header>
}

view ClockControls() {
  <div class="clock">
    <time>{clock(console.day.minute)}</time>
    if not console.day.is_over() {
      <button class="play" on.click={console.toggle_clock()}>
        if console.is_running {
          <Icon name={icons.pause}/>
          "Pause"
        } else {
          <Icon name={icons.play}/>
          if console.day.minute == opening_time {
            <span>"Send " <span class="if-room">"riders "</span> "out"</span>
          } else {
            "Resume"
          }
        }
      </button>
      <div class="speeds" role="group" aria-label="Speed">
        for speed in Speed.all {
          <button aria-pressed={speed == console.speed} on.click={console.set_speed(speed)}>
            {speed.title}
          </button>
        }
      </div>
    }
  </div>
}

view Totals() {
  live riders = console.day.riders
  live parcels = @riders.flat_map(rider => rider.load.parcels)

  <dl class="totals">
    <div>
      <dt>"Delivered"</dt>
      <dd>"{@parcels.count(parcel => parcel.is_delivered())} of {@parcels.size}"</dd>
    </div>
    <div>
      <dt>"In pouches"</dt>
      <dd>{naira(@riders.sum(rider => rider.load.pouch.notes.total()))}</dd>
    </div>
    <div>
      <dt>"Banked"</dt>
      <dd>{naira(@riders.sum(rider => rider.load.pouch.deposited))}</dd>
    </div>
  </dl>
}

view Tools() {
  <div class="tools">
    <button aria-label="Undo" disabled={not console.can_undo} on.click={console.undo()}>
      <Icon name={icons.undo_2}/>
      <span class="tool-name">"Undo"</span>
    </button>
    <button aria-label="How it works" on.click={commands.open(:help)}>
      <Icon name={icons.circle_help}/>
      <span class="tool-name">"How it works"</span>
    </button>
    <menus.Menu class="more" aria-label="More">
      view label() { <Icon name={icons.menu}/> }
      <menus.MenuItem on.click={commands.open(:new_day)}>"Start a new day…"</menus.MenuItem>
      <menus.MenuItem
        disabled={not console.day.takes_new_routes()}
        on.click={commands.call_everyone_in()}
      >
        "Call everyone in…"
      </menus.MenuItem>
    </menus.Menu>
  </div>
}
