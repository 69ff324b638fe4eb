const float = Cash { n500: 1, n200: 2, n100: 1, n50: 1 }

test "one large note uses up the change for the next door" {
  var pouch = Pouch(float, 20_000)
  expect pouch.sell(0, 0, 3150, Cash { n1000: 4 }) is none
  expect pouch.notes == Cash { n1000: 4, n200: 1 }
  expect pouch.sell(9, 1, 2700, Cash { n1000: 3 }) == Trouble.no_change(300)
  expect pouch.collected == 3150
}

test "a pouch may be filled to its limit, and no further" {
  var pouch = Pouch(float, 5050)
  expect pouch.sell(0, 0, 4050, Cash { n1000: 4, n50: 1 }) == Trouble.over_limit(5100)
  expect pouch.sell(0, 0, 4000, Cash { n1000: 4 }) is none
}

test "too little money is no sale" {
  var pouch = Pouch(float, 20_000)
  expect pouch.sell(0, 0, 3150, Cash { n1000: 3 }) is not none
}

test "a deposit keeps the small notes, and the book adds up" {
  var pouch = Pouch(float, 20_000)
  expect pouch.sell(0, 0, 8800, Cash { n1000: 9 }) is none
  pouch.deposit(30)
  expect pouch.notes == Cash { n1000: 2, n500: 1, n200: 1, n100: 1, n50: 1 }
  pouch.exchange(45, :rider(2), Swap { gives: Cash { n1000: 2 }, gets: Cash { n100: 3 } })
  expect (pouch.collected, pouch.deposited, pouch.exchanged) == (8800, 7000, -1700)
  expect pouch.notes.total() == 1150
}

test "a light pouch has nothing to deposit" {
  var pouch = Pouch(float, 20_000)
  pouch.deposit(0)
  expect pouch.entries.is_empty() and pouch.notes == float
}
