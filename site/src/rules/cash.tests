type Few = Int where 0 <= it <= 4
type Amount = Int where -50 <= it <= 4000

test "change leaves a large note alone when it would get in the way" {
  expect Cash { n500: 1, n200: 3 }.change_for(600) == Cash { n200: 3 }
  expect Cash { n1000: 1, n500: 1, n200: 3 }.change_for(1100) == Cash { n500: 1, n200: 3 }
}

test "change uses large notes when it can" {
  pouch = Cash { n500: 2, n200: 5, n100: 5, n50: 5 }
  expect pouch.change_for(850) == Cash { n500: 1, n200: 1, n100: 1, n50: 1 }
}

test "a full pouch can still have no change" {
  expect Cash { n1000: 20, n200: 4 }.change_for(300) is none
}

expect Cash {}.change_for(0) == Cash {}
expect Cash { n50: 9 }.change_for(-50) is none
expect Cash { n50: 9 }.change_for(75) is none

test "change is found just when picking notes one by one can reach the amount" (
  counts: [Few; 5],
  amount: Amount,
) {
  var pouch = Cash {}, reachable = Set.of([0])
  for i, note in Note.all {
    pouch.set_count(note, counts[i])
    for _ in 0..counts[i] {
      for sum in copy reachable { reachable.add(sum + note.value) }
    }
  }

  expect pouch.total() == Note.all.sum(note => note.value * pouch.count(note))
  for wanted in [amount, amount / 50 * 50] {
    expect (pouch.change_for(wanted) is not none) == reachable.has(wanted)
  }
}

test "the smallest notes are kept first" {
  pouch = Cash { n1000: 9, n500: 1, n200: 2, n50: 3 }
  expect pouch.smallest_within(3000) == Cash { n1000: 1, n500: 1, n200: 2, n50: 3 }
  expect pouch.smallest_within(400) == Cash { n200: 1, n50: 3 }
}
