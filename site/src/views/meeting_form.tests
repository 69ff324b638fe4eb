import test_tabs { css, wait }
import ../steps { open_at, open_console, pick_rider, run_for, stops }

with test_tabs

test "a meeting arranged by hand moves just the notes that were picked" {
  tab = open_console()
  tab.click("Arrange a meeting")
  expect tab.is_disabled("Arrange it")
  tab.type("With", "Efe")
  tab.type("Where", "Yaba")
  tab.click("One more ₦1,000 from Tunde")
  expect tab.is_disabled("One more ₦1,000 from Tunde")
  for _ in 0..2 { tab.click("One more ₦200 from Efe") }
  expect tab.texts(css(".verdict")) == ["They'd meet at 09:01."]
  tab.click("Arrange it")
  expect tab.texts(css(".stop .how"))[0] == "Swaps ₦1,000 for 2×₦200"
  expect tab.is_disabled("Arrange a meeting")
  run_for(tab, 1)
  expect tab.texts(css(".carrying")) == ["₦1,900", "₦2,550", "₦4,000", "₦3,650"]
  expect tab.texts(css(".radio .said")) == ["Tunde Met Efe. I gave ₦1,000 and got 2×₦200."]
  tab.click("Pouch book")
  expect tab.texts(css(".book b"))[1] == "09:01 Meeting with Efe"
  expect tab.texts(css(".book .amount"))[1] == "−₦600"
}

test "notes picked from one partner are checked against the next" {
  tab = open_console()
  tab.click("Arrange a meeting")
  tab.type("Where", "Yaba")
  tab.type("With", "Musa")
  for _ in 0..3 { tab.click("One more ₦500 from Musa") }
  tab.type("With", "Amaka")
  expect tab.texts(css(".verdict")) == ["They won't have all of those notes by then."]
  expect tab.is_disabled("Arrange it")
}

test "the clock waits for the form, and one that's abandoned changes nothing" {
  tab = open_console()
  tab.click("Send riders out")
  tab.click("Arrange a meeting")
  tab.click("One more ₦100 from Tunde")
  wait(5s)
  tab.press("escape")
  expect tab.texts(css("time")) == ["09:00"] and stops(tab).size == 7
  tab.click("Arrange a meeting")
  expect tab.is_visible("Tunde hands over ₦0")
}

test "removing a meeting from one route takes it off the other" {
  tab = open_console(day: 269)
  tab.click(css(".fix", showing: "Meet Musa"))
  pick_rider(tab, "Musa")
  tab.click("Remove Meet Tunde in Yaba")
  pick_rider(tab, "Tunde")
  expect stops(tab).size == 7 and tab.is_visible("No change in Ikeja")
}

// Amaka is stopped at a door with ₦21,550, and may carry ₦25,000.
test "a handover that would break the limit can't be arranged" {
  tab = open_at(10 * 60 + 55)
  pick_rider(tab, "Amaka")
  tab.click("Arrange a meeting")
  tab.type("With", "Musa")
  for _ in 0..3 { tab.click("One more ₦1,000 from Musa") }
  expect not tab.is_disabled("Arrange it")
  tab.click("One more ₦1,000 from Musa")
  expect tab.texts(css(".verdict")) == ["That would put a pouch over the limit."]
  expect tab.is_disabled("Arrange it")
}

// Amaka is stopped in Oworo, and Tunde in Maryland.
test "a meeting that the call-in would come before says so" {
  tab = open_at(16 * 60 + 35)
  pick_rider(tab, "Amaka")
  tab.click("Arrange a meeting")
  tab.click("One more ₦100 from Tunde")
  tab.type("Where", "Gbagada")
  expect tab.texts(css(".verdict")) == ["They'd meet at 16:58."]
  tab.type("Where", "Ikate")
  expect tab.texts(css(".verdict")) == ["They'd be called in at 17:00, before they could meet."]
}

test "a meeting whose note goes back to the safe warns both riders, and then moves nothing" {
  tab = open_console(day: 269)
  tab.click("Arrange a meeting")
  tab.type("With", "Musa")
  tab.type("Where", "Yaba")
  tab.click("One more ₦1,000 from Tunde")
  tab.click("Arrange it")
  expect tab.texts(css(".stop .how"))[0] == "Hands over ₦1,000"

  tab.click("Float")
  tab.click("Return ₦1,000 from Tunde's float")
  for rider in [0, 2] {
    expect tab.texts(css(".rider-{rider} .summary strong")) == ["Meeting won't work"]
  }

  expect tab.texts(css(".fix b"))[0] == "Call off the meeting"
  run_for(tab, 2)
  expect tab.texts(css("time")) == ["09:02"] and tab.texts(css(".radio .at")) == ["09:01"]
  expect tab.texts(css(".radio .said")) == ["Tunde Met Musa, but we couldn't make the exchange."]
  expect tab.texts(css(".rider-0 .carrying, .rider-2 .carrying")) == ["₦1,950", "₦2,400"]
}
