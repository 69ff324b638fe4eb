import test_tabs { css, open_tab, wait }
import ./steps {
  count_pouches, download_books, open_at, open_console, run_until_halt, take_suggestion,
}

with test_tabs

// README.md walks through this day.
test "a first day, worked by the suggestions, earns three stars" {
  set_time_limit(120s)
  tab = open_tab("/")
  tab.resize(1440, 900)
  tab.set_frame_rate(4)
  expect tab.is_visible("Day 269 · Market day")
  take_suggestion(tab, "Tunde", "Top up the float with ₦200")
  take_suggestion(tab, "Amaka", "Deposit in Gbagada")
  take_suggestion(tab, "Efe", "Top up the float with ₦50")
  run_until_halt(tab)
  expect tab.texts(css("time")) == ["11:42"]
  expect tab.is_visible("Paused: Tunde is stopped at a door.")

  tab.click(css(".fix", showing: "Call at the hub before Chinedu"))
  run_until_halt(tab)
  expect tab.is_visible("Everyone was back by 12:49")
  count_pouches(tab)
  expect tab.texts(css(".result .eyebrow")) == ["Day closed · 3 of 3 stars"]
  expect tab.texts(css(".takings")) == ["₦121,100 taken, and every naira accounted for."]
  books = download_books(tab)
  expect books[1] == "Tunde,3150,21650,0,200,25000,25000,9400,7,5,2,0,0"
  expect books.last() == "Hub safe,2150,0,0,-200,1950,1950,0,0,0,0,0,0"
}

test "the clock runs only between Send and Pause" {
  tab = open_console()
  wait(5s)
  expect tab.texts(css("time")) == ["09:00"]
  tab.click("Send riders out")
  wait(5.25s)
  tab.click("Pause")
  wait(5s)
  expect tab.texts(css("time")) == ["09:10"]
  tab.reload()
  expect tab.texts(css("time")) == ["09:10"] and tab.is_visible("Resume")
}

test "the cards show each opening pouch, note by note" {
  tab = open_console()
  expect tab.texts(css(".carrying")) == ["₦2,500", "₦2,550", "₦4,000", "₦3,050"]
  expect tab.texts(css(".rider-0 .count")) == ["1 of", "1 of", "2 of", "4 of", "4 of"]
  expect tab.attribute(css(".rider-2 .meter span"), "style") == "width: 16%;"
  expect tab.texts(css(".totals dd")) == ["0 of 28", "₦12,100", "₦0"]
}

// Amaka takes ₦6,500, ₦5,500 and ₦7,000 in cash, and then Chief Coker's ₦4,950 is too much.
test "when a rider is stopped, the clock stops and the console turns to them" {
  tab = open_console()
  run_until_halt(tab)
  expect tab.texts(css("time")) == ["10:55"]
  expect tab.texts(css(".rider-panel h2")) == ["Amaka"]
  expect tab.is_visible("Paused: Amaka is stopped at a door.")
  expect tab.texts(css(".rider-1 .doing")) == ["Stopped in Oworo"]
  expect tab.texts(css(".rider-1 .count")) == ["20 of", "2 of", "1 of", "2 of", "3 of"]
  expect tab.texts(css(".stop strong"))[0] == "₦1,500 over the limit"
  expect tab.texts(css(".carrying")) == ["₦20,000", "₦21,550", "₦24,300", "₦6,350"]
  expect tab.texts(css(".totals dd")) == ["18 of 28", "₦72,200", "₦0"]
}

test "a save that can't be read gives a fresh day" {
  tab = open_console()
  tab.store(:local, "logbook", "not a logbook")
  tab.reload()
  expect tab.is_visible("Day 269 · Market day")
}

test "the console fits a phone and a small laptop" {
  tab = open_console()
  for (width, height) in [(360, 740), (820, 1100), (1180, 640)] {
    tab.resize(width, height)
    expect not tab.overflows_horizontally(css("html"))
    play = tab.bounding_box(css(".play"))
    expect play.x + play.width <= F64(width) and play.y + play.height <= F64(height)
  }
}

test "on a phone, either way up, the first warning shows without scrolling" {
  tab = open_console()
  for (width, height) in [(360, 640), (390, 800), (667, 375), (844, 390)] {
    tab.resize(width, height)
    warning = tab.bounding_box(css(".rider-0 .summary"))
    expect warning.y + warning.height <= F64(height)

    // On a narrow screen, the banner floats over the page.
    expect warning.y + warning.height <= tab.bounding_box(css(".banner")).y
  }
}

test "on each screen, whatever has a tooltip can take the keyboard's focus" {
  tab = open_at(each(9 * 60, 11 * 60, 24 * 60))
  expect tab.count(css("[data-tip]:not(button, a[href], input, select, [tabindex='0'])")) == 0
}

test "random clicking and typing never breaks the page" {
  set_time_limit(120s)
  open_console().run_random_steps(80)
}
