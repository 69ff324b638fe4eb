// The safe at the hub, which has notes for floats and change.
import json { Json }
import ./cash { Cash, Note }

pub const starting_notes = Cash { n500: 2, n200: 4, n100: 4, n50: 4 }

// The notes that move between a pouch and the safe. The rider gives one bundle and gets the other.
pub data Swap { gives: Cash = Cash {}, gets: Cash = Cash {} }
pub Swap is Json

pub fn Swap.is_empty(self) -> Bool { @gives.total() + @gets.total() == 0 }

pub type Safe {
  pub readonly opening: Cash,
  pub readonly notes: Cash,
  // What riders have handed in, less what they took.
  pub readonly exchanged: Int = 0,
}
  claim @opening.total() + @exchanged == @notes.total()

pub fn Safe.new(opening: Cash) -> Safe { Safe { opening, notes: opening } }

// A rider makes this swap at a call. There's no way to ask for a note that isn't there.
pub fn Safe.exchange(edit self, swap: Swap) {
  proved require @notes.holds(swap.gets)
  claim @opening == old @opening
  claim every note: Note {
    @notes.count(note) == old @notes.count(note) - swap.gets.count(note) + swap.gives.count(note)
  }

  @notes = @notes.minus(swap.gets).plus(swap.gives)
  @exchanged += swap.gives.total() - swap.gets.total()
}
