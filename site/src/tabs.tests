// How tabs share one day.
import test_tabs { BrowserTab, css, open_tab, wait }
import ./steps { ask_to_call_in, fill_in_call, open_console, run_for, start_day, stops }

with test_tabs

test "a second tab follows the first, and can't undo its work" {
  first = open_console()
  second = open_tab("/")
  first.click("Remove Ronke, Oshodi")
  run_for(first, 4)
  expect second.texts(css("time")) == ["09:04"]
  second.click("Remove Zainab, Ilupeju")
  first.reload()
  expect stops(first).size == 5
}

test "an order from another tab pauses the clock, and isn't overwritten" {
  first = open_console()
  second = open_tab("/")
  first.click("Send riders out")
  wait(1.25s)
  second.click("Remove Zainab, Ilupeju")
  wait(5s)
  for tab in [first, second] {
    expect tab.texts(css("time")) == ["09:02"] and stops(tab).size == 6
  }
}

test "two tabs draw on one safe" {
  first = open_console(day: 269)
  second = open_tab("/")
  for tab in [first, second] { tab.click("Float") }
  for tab in [first, second] { tab.click("Add ₦500 to Tunde's float") }
  for tab in [first, second] {
    expect tab.is_disabled("Add ₦500 to Tunde's float")
    expect tab.texts(css(".rider-0 .carrying")) == ["₦3,950"]
  }
}

test "if two tabs arrange a meeting for one rider, the second is told that it's too late" {
  first = open_console()
  second = open_tab("/")
  for (tab, partner) in [(first, "Musa"), (second, "Efe")] {
    tab.click("Arrange a meeting")
    tab.type("With", partner)
    tab.type("Where", "Yaba")
    tab.click("One more ₦100 from Tunde")
  }

  first.click("Arrange it")
  second.click("Arrange it")
  expect second.is_visible("It's too late for that order.")
  for tab in [first, second] {
    expect stops(tab).filter(stop => stop.starts_with("Meet")) == ["Meet Musa in Yaba"]
  }
}

test "an open form follows another tab that takes its notes and shortens its route" {
  first = open_console(day: 269)
  second = open_tab("/")
  fill_in_call(first, "Tunde", "After 7. Chinedu, Ilupeju", ["₦1,000"], ["₦500", "₦500"])
  second.click("Remove Ifeoma, Ajao Estate")
  expect first.value("When") == "6" and not first.is_disabled("Arrange it")
  fill_in_call(second, "Efe", "First", [], ["₦500"])
  second.click("Arrange it")
  expect first.texts(css(".verdict")) == ["The safe no longer has all of those notes free."]
  expect first.is_disabled("Arrange it")
}

test "the question goes, with nobody called in, when another tab starts a day" {
  (number, has_order) = each((12, false), (269, true))
  first = open_console(day: 269)
  if has_order { first.click("Remove Chinedu, Ilupeju") }
  ask_to_call_in(first)
  start_day(open_tab("/"), number)
  expect not first.is_visible("Call them in")
  wait(5s)
  expect first.is_visible("Day {number} · Market day")
  expect first.texts(css("time")) == ["09:00"] and first.is_visible("Send riders out")
  for _ in 0..4 {
    expect stops(first).size == 7
    first.press("n")
  }
}

test "the question goes when another tab only removes a stop, and can be asked again" {
  first = open_console(day: 269)
  ask_to_call_in(first)
  open_tab("/").click("Remove Chinedu, Ilupeju")
  expect not first.is_visible("Call them in") and stops(first).size == 6

  ask_to_call_in(first)
  first.click("Call them in")
  expect first.texts(css(".closing h2")) == ["Everyone was back by 09:00"]
}

fn save_of(tab: BrowserTab) -> Text? { tab.stored(:local, "logbook") }

// Each order that takes more than one step, so that the day can change while it's being given.
type Draft = call_in | meeting | hub_call | deposit | move

// Takes all but the last step, and returns what the last one presses.
fn begin(tab: BrowserTab, draft: Draft) -> Text {
  match draft {
    :call_in => {
      ask_to_call_in(tab)
      "Call them in"
    }
    :meeting => {
      tab.click("Arrange a meeting")
      tab.click("One more ₦100 from Tunde")
      "Arrange it"
    }
    :hub_call => {
      tab.click("Add a call at the hub")
      tab.click("One more ₦100 from The safe")
      "Arrange it"
    }
    :deposit => {
      tab.click("Add a deposit")
      "Bank in Ikeja"
    }
    :move => {
      tab.press_in("Move Kelechi, Egbeda", "space")
      tab.press("down")
      css(".stops :focus")
    }
  }
}

fn finish_if_shown(tab: BrowserTab, last_step: Str) {
  if tab.is_visible(last_step) { tab.press_in(last_step, "space") }
  wait(1s)
}

test "an order that takes several steps is taken, if no other tab changes the day" {
  set_time_limit(120s)
  tab = open_console(day: 269)
  before = save_of(tab)
  finish_if_shown(tab, begin(tab, each(Draft.all)))
  expect save_of(tab) != before
}

// The other tab is in a browser of its own, so that the test can choose whether this one hears of
// its save. A tab that's frozen doesn't.
test "an order that was begun on one day never acts on the day that replaces it" {
  set_time_limit(120s)
  (number, minutes, is_heard) = each((12, 0, true), (12, 5, false), (269, 0, true), (269, 1, true))
  other = open_tab("/", browser: "other")
  other.set_frame_rate(4)
  start_day(other, number)
  if minutes > 0 { run_for(other, minutes) }

  tab = open_console(day: 269)
  run_for(tab, 3)
  last_step = begin(tab, each(Draft.all))
  tab.store(:local, "logbook", save_of(other), is_heard: is_heard)
  finish_if_shown(tab, last_step)
  expect save_of(tab) == save_of(other)
  expect tab.texts(css(".top-bar hgroup, time")) == other.texts(css(".top-bar hgroup, time"))
}

const not_taken = "Another window changed the day, so your order wasn't taken."

// Two windows on day 269 that don't hear of each other's saves until the test passes them on.
fn unheard_pair() -> (BrowserTab, BrowserTab) {
  second = open_tab("/", browser: "second")
  second.set_frame_rate(4)
  (open_console(day: 269), second)
}

test "an order isn't overwritten by a clock that has yet to hear of it" {
  (first, second) = unheard_pair()
  first.click("8×")
  first.click("Send riders out")
  wait(500ms)
  second.store(:local, "logbook", save_of(first))
  second.click("Remove Chinedu, Ilupeju")
  first.store(:local, "logbook", save_of(second), is_heard: false)
  wait(500ms)
  expect save_of(first) == save_of(second)
  expect first.texts(css("time")) == second.texts(css("time")) and first.is_visible("Resume")
  expect stops(first).size == 6 and not second.is_visible(not_taken)
}

test "if the clock's save lands just after an order's, the order's window says so" {
  (first, second) = unheard_pair()
  first.click("8×")
  first.click("Send riders out")
  second.click("Remove Chinedu, Ilupeju")
  wait(500ms)
  first.click("Pause")
  second.store(:local, "logbook", save_of(first))
  expect second.is_visible(not_taken)
  for _ in 0..2 {
    expect second.texts(css("time")) == first.texts(css("time"))
    expect stops(second) == stops(first) and stops(second).size == 7
    second.reload()
  }
}

// All that a window can do to the saved day.
type Change = run | order | undo | start_another | start_again

fn make(tab: BrowserTab, change: Change, stop: Str) {
  match change {
    :run => run_for(tab, 1)
    :order => tab.click("Remove {stop}")
    :undo => tab.click("Undo")
    :start_another => start_day(tab, 12)
    :start_again => start_day(tab, 269)
  }
}

// Two windows on one day, with orders in it that could be undone.
fn pair_with_orders() -> (BrowserTab, BrowserTab) {
  (first, second) = unheard_pair()
  first.click("Float")
  for note in ["₦50", "₦100", "₦200"] { first.click("Add {note} to Tunde's float") }
  first.click("Route")
  second.store(:local, "logbook", save_of(first))
  (first, second)
}

// A new day would have replaced the change anyway, so that's left to the next test.
test "when two windows save at once, the one whose change is overwritten says so" {
  set_time_limit(120s)
  (lost, kept) = (each(Change.all), each(Change.run, Change.order, Change.undo))
  (first, second) = pair_with_orders()
  make(first, kept, "Temi, Maryland")
  make(second, lost, "Chinedu, Ilupeju")
  is_lost = lost != :run and save_of(second) != save_of(first)
  second.store(:local, "logbook", save_of(first))
  expect second.is_visible(not_taken) == is_lost
  expect second.texts(css(".top-bar hgroup, time")) == first.texts(css(".top-bar hgroup, time"))
  expect stops(second) == stops(first) and save_of(second) == save_of(first)
}

test "no window complains of a change that the other made after hearing of its order" {
  set_time_limit(120s)
  (first, second) = pair_with_orders()
  make(second, :order, "Chinedu, Ilupeju")
  first.store(:local, "logbook", save_of(second))
  make(first, each(Change.all), "Temi, Maryland")
  second.store(:local, "logbook", save_of(first))
  expect not first.is_visible(not_taken) and not second.is_visible(not_taken)
}

test "a save that fails isn't taken for another window's change" {
  tab = open_console(day: 269)
  tab.set_storage_full(true)
  tab.click("Remove Chinedu, Ilupeju")
  run_for(tab, 3)
  tab.click("Remove Temi, Maryland")
  expect tab.texts(css("time")) == ["09:03"] and stops(tab).size == 5
  expect not tab.is_visible(not_taken)
}

test "on a phone, the word that an order wasn't taken stays, and leaves the clock clear" {
  tab = open_console(day: 269)
  tab.resize(360, 640)
  tab.click("Remove Chinedu, Ilupeju")
  tab.store(:local, "logbook", `{"level": "market", "number": 269, "minute": 541}`)
  wait(1m)
  expect tab.is_visible(not_taken)
  expect not tab.bounding_box(css(".toast")).overlaps(tab.bounding_box(css(".clock")))
}
