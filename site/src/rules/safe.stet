// The safe at the hub, which has notes for floats and change.
import json { Json }
import ./cash { Cash }

pub const starting_notes = Cash { n500: 2, n200: 4, n100: 4, n50: 4 }

// The notes that move between a pouch and the safe. The rider gives one bundle and gets the other.
pub data Swap { gives: Cash = Cash {}, gets: Cash = Cash {} }
pub Swap is Json

pub type Safe {
  pub readonly opening: Cash,
  pub readonly notes: Cash,
  // What riders have handed in, less what they took.
  pub readonly exchanged: Int = 0,
}
  claim @opening.total() + @exchanged == @notes.total()

pub fn Safe.new(opening: Cash) -> Safe { Safe { opening, notes: opening } }
