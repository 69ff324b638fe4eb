import test_tabs { BrowserTab, css, wait }
import ../steps {
  fill_in_call, open_at, open_console, pick_rider, run_for, run_until_halt, stops, take_suggestion,
}

with test_tabs

fn with_efes_call() -> BrowserTab {
  tab = open_console(day: 269)
  fill_in_call(tab, "Efe", "First", ["₦1,000"], ["₦500", "₦200", "₦200", "₦50", "₦50"])
  tab.click("Arrange it")
  tab
}

test "a call sets its notes aside, and removing it frees them" {
  tab = with_efes_call()
  expect stops(tab)[0] == "Call at the hub" and tab.is_disabled("Add a call at the hub")
  expect tab.texts(css(".stop .how"))[0] == "Swaps ₦1,000 for ₦500 + 2×₦200 + 2×₦50"
  expect tab.texts(css(".clear.rider-3")) == ["Efe has a clear route"]
  expect stops(tab)[4].ends_with("Victoria Island") and tab.texts(css(".eta"))[4] == "10:11"
  expect tab.texts(css(".rider-3 .pin .hub-call text")) == ["1"]
  expect tab.texts(css(".safe p")) == ["Set aside for Efe: ₦500 + 2×₦200 + 2×₦50"]

  pick_rider(tab, "Musa")
  tab.click("Float")
  for _ in 0..2 { tab.click("Add ₦50 to Musa's float") }
  expect tab.is_disabled("Add ₦50 to Musa's float")
    and tab.is_disabled("Add ₦1,000 to Musa's float")

  pick_rider(tab, "Efe")
  tab.click("Route")
  tab.click("Remove Call at the hub")
  expect tab.texts(css(".eta"))[3] == "10:07"
  pick_rider(tab, "Musa")
  tab.click("Float")
  for _ in 0..2 { tab.click("Add ₦50 to Musa's float") }
  expect tab.texts(css(".rider-2 .carrying")) == ["₦2,600"]
  expect tab.texts(css(".safe p")) == ["Nothing is set aside."]
}

test "a call that's made shows in the safe, on the radio and in the pouch book" {
  tab = with_efes_call()
  run_for(tab, 2)
  expect tab.texts(css(".safe .count")) == ["1 of", "1 of", "2 of", "4 of", "2 of"]
  expect tab.texts(css(".safe p")) == ["Nothing is set aside."]
  expect tab.texts(css(".safe .worth")) == ["₦2,400"]
  expect tab.texts(css(".rider-3 .doing")) == ["At the hub's safe"]
  expect tab.texts(css(".radio .said"))
    == ["Efe Called at the hub. I handed in ₦1,000 and took ₦500 + 2×₦200 + 2×₦50."]
  tab.click("Pouch book")
  expect tab.texts(css(".book .entry b")) == ["09:00 Opening float", "09:01 Call at the hub"]
  expect tab.texts(css(".book .amount"))[1] == "₦0"
}

test "a refusal that spoils a call pauses the clock, and at the hub nothing moves" {
  tab = open_console(day: 269)
  fill_in_call(tab, "Musa", "After 3. Chief Coker, Mile 2", ["₦500", "₦500", "₦500"], ["₦200"])
  tab.click("Arrange it")
  expect tab.texts(css(".clear.rider-2")) == ["Musa has a clear route"]

  // Efe is stopped at a door before that.
  while tab.count(css(".clear.rider-2")) > 0 { run_until_halt(tab) }
  expect tab.is_visible("Paused: there's new trouble ahead for Musa.")
  expect tab.texts(css(".rider-2 .count"))[1] == "1 of"
  expect tab.texts(css(".rider-2 .summary strong")) == ["Call at the hub won't work"]
  expect tab.texts(css(".why"))[0] == "Musa won't have 3×₦500 to hand in, so no notes will move."
  expect tab.texts(css(".fix b")).has("Cancel the call at the hub")
  expect tab.texts(css(".stop.trouble b")) == ["Call at the hub"]
  expect tab.texts(css(".safe p")) == ["Set aside for Musa: ₦200"]

  while tab.count(css(".hub-call")) > 0 { run_until_halt(tab) }
  expect tab.texts(css(".radio .rider-2.urgent .said"))
    == ["Musa Called at the hub, but I couldn't make the exchange. No notes moved."]
  expect tab.texts(css(".safe .count")) == ["0 of", "2 of", "4 of", "4 of", "4 of"]
  expect tab.texts(css(".safe p")) == ["Nothing is set aside."]
  pick_rider(tab, "Musa")
  tab.click("Pouch book")
  lines = tab.texts(css(".book .entry b"))
  expect lines[0] == "09:00 Opening float" and not lines.any(line => line.ends_with("the hub"))
}

test "a call is dragged like any other stop, and keeps its notes" {
  tab = with_efes_call()
  tab.press_in("Move Call at the hub", "space")
  tab.press("down")
  tab.press("space")
  expect stops(tab)[1] == "Call at the hub" and tab.texts(css(".hub-call text")) == ["2"]
  expect tab.texts(css(".safe p")) == ["Set aside for Efe: ₦500 + 2×₦200 + 2×₦50"]
}

test "the form holds the clock, and refuses an empty call or notes that the rider won't have" {
  tab = open_console(day: 269)
  tab.click("Send riders out")
  fill_in_call(tab, "Musa", "After 3. Chief Coker, Mile 2", [], [])
  wait(5s)
  expect tab.is_disabled("Arrange it") and tab.texts(css("time")) == ["09:00"]
  for _ in 0..2 { tab.click("One more ₦500 from Musa") }
  tab.type("When", "First")
  expect tab.texts(css(".verdict")) == ["Musa won't have all of those notes by then."]
  expect tab.is_disabled("Arrange it")
}

// Musa has ₦24,300, and may carry ₦25,000.
test "a call that would break the limit can't be arranged" {
  tab = open_at(10 * 60 + 55)
  fill_in_call(tab, "Musa", "First", [], ["₦500", "₦200"])
  expect not tab.is_disabled("Arrange it")
  tab.click("One more ₦50 from The safe")
  expect tab.texts(css(".verdict")) == ["That would put the pouch over the limit."]
  expect tab.is_disabled("Arrange it")
}

test "a call that's moved to where the pouch is full says why it won't work" {
  tab = open_console(day: 269)
  take_suggestion(tab, "Tunde", "Top up the float with ₦200")
  fill_in_call(tab, "Tunde", "First", [], ["₦500"])
  tab.click("Arrange it")
  expect tab.texts(css(".rider-0 .summary strong")) == ["Too much cash in Ilupeju"]

  tab.press_in("Move Call at the hub", "space")
  for _ in 0..7 { tab.press("down") }
  tab.press("space")
  expect stops(tab).last() == "Call at the hub"
  expect tab.texts(css(".rider-0 .summary strong")) == ["Call at the hub won't work"]
  expect tab.texts(css(".why"))[0]
    == "The call would take the pouch to ₦25,300, and the limit is ₦25,000, so no notes will move."
  expect tab.texts(css(".fix b"))[0] == "Cancel the call at the hub"
}

test "a call that the call-in would come before says so, and can still be arranged" {
  tab = open_at(16 * 60 + 35)
  fill_in_call(tab, "Amaka", "First", [], ["₦100"])
  expect tab.texts(css(".verdict")) == ["Amaka would be called in at 17:00, before the call."]
  tab.click("Arrange it")
  expect stops(tab)[0] == "Call at the hub"
}
