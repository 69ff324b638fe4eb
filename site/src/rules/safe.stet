// The safe at the hub, which has notes for floats and change.
import ./cash { Cash, Note }
import ./swap { Swap }

pub const starting_notes = Cash { n500: 2, n200: 4, n100: 4, n50: 4 }

pub type Safe {
  pub readonly opening: Cash,
  pub readonly notes: Cash,
  // What riders have handed in, less what they took.
  pub readonly exchanged: Int = 0,
}
  claim @opening.total() + @exchanged == @notes.total()

pub fn Safe.new(opening: Cash) -> Safe { Safe { opening, notes: opening } }

// A rider makes this swap at a call. There's no way to ask for a note that isn't there.
pub fn Safe.exchange(edit self, swap: Swap) {
  proved require @notes.holds(swap.gets)
  claim @opening == old @opening
  claim every note: Note {
    @notes.count(note) == old @notes.count(note) - swap.gets.count(note) + swap.gives.count(note)
  }

  @notes = swap.mirrored().applied_to(@notes)
  @exchanged -= swap.gain()
}
