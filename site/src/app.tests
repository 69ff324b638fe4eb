import test_tabs { css, open_tab, wait }
import ./steps { add_deposit, open_at, open_console, run_for, run_until_halt, stops }

with test_tabs

test "the clock runs only between Send and Pause" {
  tab = open_console()
  wait(5s)
  expect tab.texts(css("time")) == ["09:00"]
  tab.click("Send riders out")
  wait(5.25s)
  tab.click("Pause")
  wait(5s)
  expect tab.texts(css("time")) == ["09:10"]
  tab.reload()
  expect tab.texts(css("time")) == ["09:10"] and tab.is_visible("Resume")
}

test "the cards show each opening pouch, note by note" {
  tab = open_console()
  expect tab.texts(css(".carrying")) == ["₦2,500", "₦2,550", "₦4,000", "₦3,050"]
  expect tab.texts(css(".rider-0 .count")) == ["1 of", "1 of", "2 of", "4 of", "4 of"]
  expect tab.attribute(css(".rider-2 .meter span"), "style") == "width: 16%;"
  expect tab.texts(css(".totals dd")) == ["0 of 28", "₦12,100", "₦0"]
}

// Tunde's first three doors would bring ₦2,500 up to ₦17,000, and the fourth is for ₦8,250.
test "a route says what each customer will pay, and where that goes wrong" {
  tab = open_console()
  expect tab.texts(css(".stop .how"))[..2] == ["₦7,200, pays ₦7,500 cash", "₦2,050 in exact cash"]
  expect tab.texts(css(".stop.trouble b"))[0] == "Yetunde, Ogba"
  expect tab.texts(css(".stop strong"))[0] == "₦250 over the limit"
}

// Amaka takes ₦6,500, ₦5,500 and ₦7,000 in cash, and then Chief Coker's ₦4,950 is too much.
test "when a rider is stopped, the clock stops and the console turns to them" {
  tab = open_console()
  run_until_halt(tab)
  expect tab.texts(css("time")) == ["10:55"]
  expect tab.texts(css(".rider-panel h2")) == ["Amaka"]
  expect tab.is_visible("Paused: Amaka is stopped at a door.")
  expect tab.texts(css(".rider-1 .doing")) == ["Stopped in Oworo"]
  expect tab.texts(css(".rider-1 .count")) == ["20 of", "2 of", "1 of", "2 of", "3 of"]
  expect tab.texts(css(".stop strong"))[0] == "₦1,500 over the limit"
  expect tab.texts(css(".carrying")) == ["₦20,000", "₦21,550", "₦24,300", "₦6,350"]
  expect tab.texts(css(".totals dd")) == ["18 of 28", "₦72,200", "₦0"]
}

test "stops can be moved, removed and put back, and each change undone" {
  tab = open_console()
  before = stops(tab)
  tab.press_in("Move Ronke, Oshodi", "space")
  tab.press("down")
  tab.press("space")
  expect stops(tab) == [before[1], before[0]] + before[2..]

  tab.click("Remove Halima, Ajao Estate")
  expect stops(tab).size == 6 and tab.is_visible("Undelivered")
  tab.click("Put back Halima")
  expect stops(tab).size == 7 and not tab.is_visible("Undelivered")

  for _ in 0..3 { tab.click("Undo") }
  expect stops(tab) == before and tab.is_disabled("Undo")
  tab.reload()
  expect stops(tab) == before and tab.is_disabled("Undo")
}

test "a deposit goes in where the bank is on the way, even twice" {
  tab = open_console()
  for _ in 0..2 { add_deposit(tab, "Ikeja") }
  expect stops(tab).count(stop => stop == "Deposit in Ikeja") == 2
  expect tab.texts(css(".home"))[0].starts_with("Back at the hub by 12:31.")
}

test "a second tab follows the first, and can't undo its work" {
  first = open_console()
  second = open_tab("/")
  first.click("Remove Ronke, Oshodi")
  run_for(first, 4)
  expect second.texts(css("time")) == ["09:04"]
  second.click("Remove Zainab, Ilupeju")
  first.reload()
  expect stops(first).size == 5
}

test "an order from another tab pauses the clock, and isn't overwritten" {
  first = open_console()
  second = open_tab("/")
  first.click("Send riders out")
  wait(1.25s)
  second.click("Remove Zainab, Ilupeju")
  wait(5s)
  for tab in [first, second] {
    expect tab.texts(css("time")) == ["09:02"] and stops(tab).size == 6
  }
}

test "a save that can't be read gives a fresh day" {
  tab = open_console()
  tab.store(:local, "logbook", "not a logbook")
  tab.reload()
  expect tab.is_visible("Day 269 · Market day")
}

test "the console fits a phone and a small laptop" {
  tab = open_console()
  for (width, height) in [(360, 740), (820, 1100), (1180, 640)] {
    tab.resize(width, height)
    expect not tab.overflows_horizontally(css("html"))
    play = tab.bounding_box(css(".play"))
    expect play.x + play.width <= F64(width) and play.y + play.height <= F64(height)
  }
}

test "on a phone, either way up, the first warning shows without scrolling" {
  tab = open_console()
  for (width, height) in [(360, 640), (390, 800), (667, 375), (844, 390)] {
    tab.resize(width, height)
    warning = tab.bounding_box(css(".rider-0 .summary"))
    expect warning.y + warning.height <= F64(height)

    // On a narrow screen, the banner floats over the page.
    expect warning.y + warning.height <= tab.bounding_box(css(".banner")).y
  }
}

test "on each screen, whatever has a tooltip can take the keyboard's focus" {
  tab = open_at(each(9 * 60, 11 * 60, 24 * 60))
  expect tab.count(css("[data-tip]:not(button, a[href], input, select, [tabindex='0'])")) == 0
}

test "random clicking and typing never breaks the page" {
  set_time_limit(120s)
  open_console().run_random_steps(80)
}

// Ronke is due by 11:00, which can't be met if she comes last.
test "a stop that's dragged too far down the route is marked late" {
  tab = open_console()
  expect tab.count(css(".when.late")) == 0
  tab.drag("Move Ronke, Oshodi", "Move Zainab, Ilupeju")
  expect stops(tab).last() == "Ronke, Oshodi"
  expect tab.texts(css(".when.late small")) == ["due 11:00"]
}

test "a double click removes one stop" {
  tab = open_console()
  tab.double_click("Remove Ronke, Oshodi")
  expect stops(tab).size == 6
}
