import test_tabs { BrowserTab, css, open_tab, wait }
import ./steps {
  ask_to_call_in, call_everyone_in, count_pouches, open_console, open_new_day_form, run_for,
  start_day, stops,
}

with test_tabs

test "a new day replaces the old one, after a warning" {
  tab = open_console()
  run_for(tab, 3)
  open_new_day_form(tab)
  expect tab.is_visible("The day that's under way will be lost.")
  expect tab.value(css("input[inputmode]")) == "4"
  for wrong in ["", "0", "10000", "soon"] {
    tab.type(css("input[inputmode]"), wrong)
    expect tab.is_disabled("Start")
  }

  tab.type(css("input[inputmode]"), "12")
  tab.click(css("label", showing: "Month end"))
  tab.click("Start")
  tab.reload()
  expect tab.is_visible("Day 12 · Month end") and tab.is_visible("Limit ₦20,000")
  expect tab.texts(css("time")) == ["09:00"]
}

test "calling everyone in ends the day, with a handover on both riders' receipts" {
  tab = open_console()
  tab.click("Arrange a meeting")
  tab.type("Where", "Yaba")
  tab.click("One more ₦500 from Amaka")
  tab.click("Arrange it")
  run_for(tab, 6)

  ask_to_call_in(tab)
  tab.press("escape")
  expect stops(tab).size == 7
  call_everyone_in(tab)
  wait(20s)
  expect tab.texts(css(".rider-0 .money dd")) == ["₦2,500", "₦0", "₦0", "+₦500", "₦3,000"]
  expect tab.texts(css(".rider-1 .money dd")) == ["₦2,550", "₦0", "₦0", "−₦500", "₦2,050"]
  expect tab.texts(css(".rider-0 .parcels dd")) == ["0", "0", "0", "7", "7"]
  count_pouches(tab)
  expect tab.texts(css(".goals li:not(.met) small"))
    == ["0 of 28 delivered", "0 of 28 on time", "0 stoppages, under half delivered"]
}

test "the question goes, with nobody called in, when another tab starts a day" {
  (number, has_order) = each((12, false), (269, true))
  first = open_console(day: 269)
  if has_order { first.click("Remove Chinedu, Ilupeju") }
  ask_to_call_in(first)
  start_day(open_tab("/"), number)
  expect not first.is_visible("Call them in")
  wait(5s)
  expect first.is_visible("Day {number} · Market day")
  expect first.texts(css("time")) == ["09:00"] and first.is_visible("Send riders out")
  for _ in 0..4 {
    expect stops(first).size == 7
    first.press("n")
  }
}

test "the question goes when another tab only removes a stop, and can be asked again" {
  first = open_console(day: 269)
  ask_to_call_in(first)
  open_tab("/").click("Remove Chinedu, Ilupeju")
  expect not first.is_visible("Call them in") and stops(first).size == 6

  ask_to_call_in(first)
  first.click("Call them in")
  expect first.texts(css(".closing h2")) == ["Everyone was back by 09:00"]
}

test "the keys do what the help says, and the clock waits while it's open" {
  tab = open_console()
  for key in ["n", "s", "p"] { tab.press(key) }
  wait(1.25s)
  expect tab.texts(css(".rider-panel h2")) == ["Amaka"]
  tab.press("?")
  wait(5s)
  tab.click("Got it")
  expect tab.texts(css("time")) == ["09:07"]
  tab.click("Remove Temi, Gbagada")
  tab.press("ctrl+z")
  expect stops(tab).size == 7
}

test "the help explains the safe" {
  tab = open_console()
  tab.press("?")
  expect tab.has_text(
    css(".help"),
    "The hub's safe starts with ₦2,400. At 09:00, a rider's Float tab",
  )
  expect tab.has_text(css(".help"), "or takes some, in 4 minutes.")
}

test "the help explains skipping a deposit" {
  tab = open_console()
  tab.press("?")
  expect tab.has_text(css(".help"), "Skip a deposit. A refusal or a payment by phone can make one")
}
