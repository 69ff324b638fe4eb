// Naira banknotes, and bundles of them.
import json { Json }

pub table Note | value: Int {
  n1000        | 1000
  n500         | 500
  n200         | 200
  n100         | 100
  n50          | 50
}

// No motorbike could carry this many notes. The bound lets totals be proved not to overflow.
pub type Count = Int where 0 <= it <= 1_000_000

// A bundle holds particular notes, and never fewer than none of a kind.
pub data Cash {
  n1000: Count = 0,
  n500: Count = 0,
  n200: Count = 0,
  n100: Count = 0,
  n50: Count = 0,
}

pub Cash is Json

pub fn Cash.count(self, note: Note) -> Count {
  match note {
    :n1000 => @n1000
    :n500 => @n500
    :n200 => @n200
    :n100 => @n100
    :n50 => @n50
  }
}

pub fn Cash.set_count(edit self, note: Note, count: Count) {
  claim every other: Note {
    @count(other) == if other == note { count } else { (old self).count(other) }
  }

  match note {
    :n1000 => @n1000 = count
    :n500 => @n500 = count
    :n200 => @n200 = count
    :n100 => @n100 = count
    :n50 => @n50 = count
  }
}

pub fn one(note: Note) -> Cash {
  var bundle = Cash {}
  bundle.set_count(note, 1)
  bundle
}

// What the bundle is worth, in naira.
pub fn Cash.total(self) -> Int {
  claim result == Note.all.sum(note => note.value * @count(note))

  1000 * @n1000 + 500 * @n500 + 200 * @n200 + 100 * @n100 + 50 * @n50
}

pub fn Cash.note_count(self) -> Int { @n1000 + @n500 + @n200 + @n100 + @n50 }

// Whether every note of `part` is in this bundle.
pub fn Cash.holds(self, part: Cash) -> Bool {
  claim result == every note: Note { part.count(note) <= @count(note) }

  part.n1000 <= @n1000
    and part.n500 <= @n500
    and part.n200 <= @n200
    and part.n100 <= @n100
    and part.n50 <= @n50
}

pub fn Cash.plus(self, more: Cash) -> Cash {
  claim every note: Note { result.count(note) == @count(note) + more.count(note) }

  Cash {
    n1000: @n1000 + more.n1000,
    n500: @n500 + more.n500,
    n200: @n200 + more.n200,
    n100: @n100 + more.n100,
    n50: @n50 + more.n50,
  }
}

pub fn Cash.minus(self, part: Cash) -> Cash {
  require @holds(part)
  claim every note: Note { result.count(note) == @count(note) - part.count(note) }

  Cash {
    n1000: @n1000 - part.n1000,
    n500: @n500 - part.n500,
    n200: @n200 - part.n200,
    n100: @n100 - part.n100,
    n50: @n50 - part.n50,
  }
}

// Finds notes in the bundle that come to exactly `amount`, and prefers large ones.
//
// Taking the largest note that fits can miss: ₦600 from a ₦500 and three ₦200s has to leave the
// ₦500 alone. So each number of the two large notes is tried. Each small note divides the one above
// it, so among those the largest that fits is always right.
pub fn Cash.change_for(self, amount: Int) -> Cash? {
  claim if result is some(change) { @can_pay(amount, change) }
  claim if result is none {
    every part: Cash { not @can_pay(amount, part) }
  }

  // No other way of paying has more of a larger note.
  claim if result is some(change) {
    every part: Cash {
      if @can_pay(amount, part) {
        (part.n1000, part.n500, part.n200, part.n100)
          <= (change.n1000, change.n500, change.n200, change.n100)
      }
    }
  }

  if amount < 0 { return none }
  for n1000 in reverse 0..=min(@n1000, amount / 1000) {
    invariant every part: Cash {
      if @can_pay(amount, part) { part.n1000 <= n1000 }
    }

    rest = amount - 1000 * n1000
    for n500 in reverse 0..=min(@n500, rest / 500) {
      invariant every part: Cash {
        if @can_pay(amount, part) and part.n1000 == n1000 { part.n500 <= n500 }
      }

      small = @small_change_for(rest - 500 * n500) else continue
      return Cash { ..small, n1000, n500 }
    }
  }

  none
}

pub spec fn Cash.can_pay(self, amount: Int, part: Cash) -> Bool {
  @holds(part) and part.total() == amount
}

fn Cash.small_change_for(self, amount: Int) -> Cash? {
  require amount >= 0

  n200 = min(@n200, amount / 200)
  n100 = min(@n100, (amount - 200 * n200) / 100)
  n50 = min(@n50, (amount - 200 * n200 - 100 * n100) / 50)
  small = Cash { n200, n100, n50 }
  if small.total() == amount { small } else { none }
}

// Every way of making `amount` from the bundle, with the fewest notes first.
pub fn Cash.parts_worth(self, amount: Size) -> List<Cash> {
  var parts = List<Cash>()
  for n1000 in 0..=min(@n1000, amount / 1000) {
    for n500 in 0..=min(@n500, (amount - 1000 * n1000) / 500) {
      small = amount - 1000 * n1000 - 500 * n500
      for n200 in 0..=min(@n200, small / 200) {
        for n100 in 0..=min(@n100, (small - 200 * n200) / 100) {
          rest = small - 200 * n200 - 100 * n100
          if rest % 50 == 0 and rest / 50 <= @n50 {
            parts.push(Cash { n1000, n500, n200, n100, n50: rest / 50 })
          }
        }
      }
    }
  }

  parts.sorted_by(part => part.note_count())
}

// The most that fits within `amount` when the smallest notes are taken first, as they're the ones
// that make change.
pub fn Cash.smallest_within(self, amount: Size) -> Cash {
  claim @holds(result) and result.total() <= amount
  claim if @total() <= amount { result == self }

  // A note is left out only if there's no room for it beside the smaller ones.
  claim every note: Note {
    result.count(note) == @count(note)
      or note.value
          + Note.all.sum(it => if it.value <= note.value { it.value * result.count(it) } else { 0 })
        > amount
  }

  n50 = min(@n50, amount / 50)
  n100 = min(@n100, (amount - 50 * n50) / 100)
  n200 = min(@n200, (amount - Cash { n100, n50 }.total()) / 200)
  n500 = min(@n500, (amount - Cash { n200, n100, n50 }.total()) / 500)
  n1000 = min(@n1000, (amount - Cash { n500, n200, n100, n50 }.total()) / 1000)
  Cash { n1000, n500, n200, n100, n50 }
}
