import test_tabs { css }
import ../steps { add_deposit, open_at, open_console, pick_rider, stops }

with test_tabs

// Tunde's first three doors would bring ₦2,500 up to ₦17,000, and the fourth is for ₦8,250.
test "a route says what each customer will pay, and where that goes wrong" {
  tab = open_console()
  expect tab.texts(css(".stop .how"))[..2] == ["₦7,200, pays ₦7,500 cash", "₦2,050 in exact cash"]
  expect tab.texts(css(".stop.trouble b"))[0] == "Yetunde, Ogba"
  expect tab.texts(css(".stop strong"))[0] == "₦250 over the limit"
}

test "stops can be moved, removed and put back, and each change undone" {
  tab = open_console()
  before = stops(tab)
  tab.press_in("Move Ronke, Oshodi", "space")
  tab.press("down")
  tab.press("space")
  expect stops(tab) == [before[1], before[0]] + before[2..]

  tab.click("Remove Halima, Ajao Estate")
  expect stops(tab).size == 6 and tab.is_visible("Undelivered")
  tab.click("Put back Halima")
  expect stops(tab).size == 7 and not tab.is_visible("Undelivered")

  for _ in 0..3 { tab.click("Undo") }
  expect stops(tab) == before and tab.is_disabled("Undo")
  tab.reload()
  expect stops(tab) == before and tab.is_disabled("Undo")
}

test "a deposit goes in where the bank is on the way, even twice" {
  tab = open_console()
  for _ in 0..2 { add_deposit(tab, "Ikeja") }
  expect stops(tab).count(stop => stop == "Deposit in Ikeja") == 2
  expect tab.texts(css(".home"))[0].starts_with("Back at the hub by 12:31.")
}

// Ronke is due by 11:00, which can't be met if she comes last.
test "a stop that's dragged too far down the route is marked late" {
  tab = open_console()
  expect tab.count(css(".when.late")) == 0
  tab.drag("Move Ronke, Oshodi", "Move Zainab, Ilupeju")
  expect stops(tab).last() == "Ronke, Oshodi"
  expect tab.texts(css(".when.late small")) == ["due 11:00"]
}

test "a double click removes one stop" {
  tab = open_console()
  tab.double_click("Remove Ronke, Oshodi")
  expect stops(tab).size == 6
}

test "a stop that can't be reached before the cutoff says so" {
  tab = open_at(16 * 60 + 50)
  pick_rider(tab, "Amaka")
  expect tab.texts(css(".stop strong"))
    == ["₦1,500 over the limit", "₦600 over the limit", "After the 17:00 call-in"]
}
