// Which of two fixes is the better. Each of these is a key to sort by, with the best first.
import ./suggestion { Suggestion }

// A late parcel counts as this many minutes of riding.
const minutes_for_late_parcel = 30

// Giving up a sale is quick, but it comes after anything else that gets the rider moving.
pub fn rank(fix: Suggestion) -> (Bool, Bool, Int, Int) {
  (fix.leaves_stopped, fix.remedy is :take_back(_), fix.shortfall(), delay(fix))
}

// Chooses among the ways of drawing on the safe.
pub fn thrift(fix: Suggestion) -> (Int, Bool, Int, Int, Int) {
  notes = match fix.remedy {
    :top_up(notes) | :hub_call(notes) => notes
    else => panic("it takes nothing from the safe")
  }

  (fix.shortfall(), fix.leaves_stopped, delay(fix), notes.total(), notes.note_count())
}

fn delay(fix: Suggestion) -> Int { fix.extra_minutes + minutes_for_late_parcel * fix.extra_late }
