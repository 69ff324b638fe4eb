// What the keys and the top bar can do, and which dialog is open.
import widgets/dialog
import widgets/shortcuts { Command }
import ./console
import ./rules/plan { Plan }

pub type Action = toggle_clock | next_rider | next_speed | undo | help
pub type Popup = help | new_day

pub var popup: Popup? = none

pub live listed = [
  Command { id: Action.toggle_clock, label: "Run or pause the clock", keys: "p" },
  Command { id: Action.next_speed, label: "Change speed", keys: "s" },
  Command { id: Action.next_rider, label: "Next rider", keys: "n" },
  Command { id: Action.undo, label: "Undo, until the clock moves", keys: "mod+z" },
  Command { id: Action.help, label: "How it works", keys: "?" },
]

pub fn run(id: Action) {
  speeds = console.Speed.all
  match id {
    :toggle_clock => console.toggle_clock()
    :next_speed => console.set_speed(speeds[(Int(console.speed) + 1) % speeds.size])
    :next_rider => console.select((console.selected + 1) % console.day.riders.size)
    :undo => console.undo()
    :help => open(:help)
  }
}

pub fn open(wanted: Popup) {
  console.pause()
  @popup = wanted
}

pub fn close() { @popup = none }

pub action call_everyone_in() {
  skip if running

  console.pause()
  detail = "They'll ride back to the hub with any parcels that they haven't delivered."
  if await dialog.confirm("Call everyone in?", detail: detail, accept: "Call them in") {
    plans = List.filled_by(console.day.riders.size, rider => Plan { rider, route: [] })
    if console.replan(plans) { console.toggle_clock() }
  }
}

// The question is about the day as it stood when it was asked.
task withdraw_question {
  restart on console.outside_changes

  call_everyone_in.stop()
}
