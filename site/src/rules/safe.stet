// The safe at the hub, which has notes for floats and change, and which of those are free.
import ./cash { Cash, Note }
import ./rider { Rider }
import ./soundness { covers_calls, promised_to }
import ./swap { Swap }

pub const starting_notes = Cash { n500: 2, n200: 4, n100: 4, n50: 4 }

pub type Safe {
  pub readonly opening: Cash,
  pub readonly notes: Cash,
  // What riders have handed in, less what they took.
  pub readonly exchanged: Int = 0,
}
  claim @opening.total() + @exchanged == @notes.total()

pub fn Safe.new(opening: Cash) -> Safe { Safe { opening, notes: opening } }

// A rider makes this swap at a call. There's no way to ask for a note that isn't there.
pub fn Safe.exchange(edit self, swap: Swap) {
  proved require @notes.holds(swap.gets)
  claim @opening == old @opening
  claim every note: Note {
    @notes.count(note) == old @notes.count(note) - swap.gets.count(note) + swap.gives.count(note)
  }

  @notes = swap.mirrored().applied_to(@notes)
  @exchanged -= swap.gain()
}

// What's left of the safe's notes once each call's are set aside, or none if there aren't enough.
// Only the routes say what's set aside, so a call that leaves its route in any way frees its notes.
pub fn left_after_calls(notes: Cash, riders: [Rider]) -> Cash? {
  claim (result is not none) == covers_calls(notes, riders)
  claim if result is some(free) {
    every note: Note {
      free.count(note) == notes.count(note) - promised_to(riders, note)
    }
  }

  var free = notes
  for rider in riders {
    for stop in rider.route {
      :hub_call(swap) = stop else continue
      if not free.holds(swap.gets) { return none }
      free = free.minus(swap.gets)
    }
  }

  free
}
