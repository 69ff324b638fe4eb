// Notes that change hands: at a meeting, at a call at the hub, or in a change of float.
import json { Json }
import ./cash { Cash }

// This is a rider's side of it. They give one bundle and get the other, and either may be empty.
pub data Swap { gives: Cash = Cash {}, gets: Cash = Cash {} }
pub Swap is Json

pub fn Swap.is_empty(self) -> Bool { @gives.total() + @gets.total() == 0 }

// The same swap, as the other rider or the safe sees it.
pub fn Swap.mirrored(self) -> Swap { Swap { gives: @gets, gets: @gives } }

// What `notes` become. They have to include all that's given.
pub fn Swap.applied_to(self, notes: Cash) -> Cash { notes.minus(@gives).plus(@gets) }

// The naira that `notes` would come to afterward.
pub fn Swap.total_after(self, notes: Cash) -> Int { notes.total() + @gain() }

// How many more naira the rider has afterward.
pub fn Swap.gain(self) -> Int { @gets.total() - @gives.total() }
