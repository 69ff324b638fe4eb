import test_tabs { css, wait }
import ./steps { ask_to_call_in, call_everyone_in, count_pouches, open_console, run_for, stops }

with test_tabs

test "calling everyone in ends the day, with a handover on both riders' receipts" {
  tab = open_console()
  tab.click("Arrange a meeting")
  tab.type("Where", "Yaba")
  tab.click("One more ₦500 from Amaka")
  tab.click("Arrange it")
  run_for(tab, 6)

  ask_to_call_in(tab)
  tab.press("escape")
  expect stops(tab).size == 7
  call_everyone_in(tab)
  wait(20s)
  expect tab.texts(css(".rider-0 .money dd")) == ["₦2,500", "₦0", "₦0", "+₦500", "₦3,000"]
  expect tab.texts(css(".rider-1 .money dd")) == ["₦2,550", "₦0", "₦0", "−₦500", "₦2,050"]
  expect tab.texts(css(".rider-0 .parcels dd")) == ["0", "0", "0", "7", "7"]
  count_pouches(tab)
  expect tab.texts(css(".goals li:not(.met) small"))
    == ["0 of 28 delivered", "0 of 28 on time", "0 stoppages, under half delivered"]
}

test "the keys do what the help says, and the clock waits while it's open" {
  tab = open_console()
  for key in ["n", "s", "p"] { tab.press(key) }
  wait(1.25s)
  expect tab.texts(css(".rider-panel h2")) == ["Amaka"]
  tab.press("?")
  wait(5s)
  tab.click("Got it")
  expect tab.texts(css("time")) == ["09:07"]
  tab.click("Remove Temi, Gbagada")
  tab.press("ctrl+z")
  expect stops(tab).size == 7
}
