// How the look-ahead offers to skip a deposit.
import test_tabs { BrowserTab, css, wait }
import ../rules/cash { Cash }
import ../rules/day { Order }
import ../rules/plan { Plan }
import ../rules/route { Stop }
import ../rules/shift { Given }
import ../steps {
  add_deposit, count_pouches, download_books, open_at, open_console, pick_rider, run_day_out, stops,
  take_suggestion,
}
import ../rules/swap { Swap }

with test_tabs

const skip = ".skip .fix"

// Each skip's title, and then its badges.
fn skips(tab: BrowserTab) -> List<Text> { tab.texts(css(".skip b, .skip .badge")) }

// Day 269, with deposits added to one rider's route in this order.
fn with_deposits(name: Str, places: [Text]) -> BrowserTab {
  tab = open_console(day: 269)
  pick_rider(tab, name)
  for place in places { add_deposit(tab, place) }
  tab
}

fn expect_musa_back_by(tab: BrowserTab, time: Str) {
  pick_rider(tab, "Musa")
  expect tab.has_text(css(".home"), "Back at the hub by {time}.")
}

test "a skip shows under a clear route whoever is selected, outlasts a reload, and can be undone" {
  tab = with_deposits("Musa", ["Mile 2"])
  before = stops(tab)
  expect_musa_back_by(tab, "12:12")
  pick_rider(tab, "Tunde")
  expect tab.texts(css(".clear:has(+ .skip)")) == ["Musa has a clear route"]
  expect skips(tab) == ["Skip the deposit in Mile 2", "Saves 12 min"]

  tab.click(css(skip))
  expect tab.texts(css(".rider-panel h2")) == ["Tunde"] and tab.count(css(".proposal")) == 0
  for _ in 0..2 {
    expect_musa_back_by(tab, "12:00")
    expect stops(tab) == before.filter(it => it != "Deposit in Mile 2") and skips(tab).is_empty()
    tab.reload()
  }

  tab.click("Undo")
  expect_musa_back_by(tab, "12:12")
  expect stops(tab) == before and skips(tab) == ["Skip the deposit in Mile 2", "Saves 12 min"]
}

test "a skip previews its own rider's route, and the chart only if that's theirs" {
  tab = with_deposits("Musa", ["Mile 2"])
  expect tab.count(css(".rider-2 .pin")) == 8 and tab.count(css(".chart .bar")) == 9
  tab.hover(css(skip))
  expect tab.is_visible("The pouch with this skip") and tab.count(css(".chart .bar")) == 8

  pick_rider(tab, "Tunde")
  expect tab.count(css(".proposal")) == 0
  tab.hover(css(skip))
  expect tab.count(css(".proposal")) == 1 and tab.count(css(".proposal.rider-2")) == 1
  expect tab.count(css(".rider-2 .pin")) == 7 and tab.is_visible("Carrying ₦2,950")
}

test "a skip that goes from under the pointer isn't in preview when it comes back" {
  tab = with_deposits("Musa", ["Mile 2"])
  tab.click("Remove Deposit in Mile 2")
  add_deposit(tab, "Marina")
  tab.hover(css(skip))
  expect tab.count(css(".proposal")) == 1
  tab.press("ctrl+z")
  tab.hover(css("time"))
  tab.press("ctrl+z")
  expect skips(tab)[0] == "Skip the deposit in Mile 2" and tab.count(css(".proposal")) == 0
}

test "a payment by phone brings a skip without pausing the clock, and it waits for a click" {
  set_time_limit(120s)
  (is_taken, home, line) = each(
    (true, "11:43", "Amaka,3250,13300,0,0,16550,16550,18000,7,4,3,0,0"),
    (false, "11:55", "Amaka,3250,13300,1000,0,15550,15550,18000,7,4,3,0,0"),
  )

  tab = open_console(day: 8)
  take_suggestion(tab, "Amaka", "Deposit in Gbagada")
  tab.click("Send riders out")
  wait(250ms)
  for minute in 0..15 {
    expect tab.texts(css("time")) == ["09:{minute.zero_pad(2)}"]
    expect skips(tab)
      == if minute < 10 { [] } else { ["Skip the deposit in Gbagada", "Saves 12 min"] }
    wait(500ms)
  }

  tab.click("Pause")
  expect tab.texts(css("time")) == ["09:15"]
  if is_taken { tab.click(css(skip)) }

  // Other riders are stopped along the way, and stay out until the cutoff.
  tab.click("8×")
  while tab.texts(css(".rider-1 .doing")) != ["Back at the hub"] {
    if tab.is_visible("Resume") { tab.click("Resume") }
    wait(2s)
  }

  expect tab.texts(css(".radio .rider-1 .at"))[0] == home
  if tab.is_visible("Pause") { tab.click("Pause") }
  run_day_out(tab)
  count_pouches(tab)
  expect download_books(tab)[2] == line
}

test "a skip comes and goes with the need for the deposit" {
  tab = open_console(day: 269)
  take_suggestion(tab, "Amaka", "Deposit in Gbagada")
  expect skips(tab).is_empty()
  [ngozi] = stops(tab).filter(it => it.starts_with("Ngozi")) else panic("she has one parcel")
  tab.click("Remove {ngozi}")
  expect skips(tab) == ["Skip the deposit in Gbagada", "Saves 12 min"]
  tab.click("Put back Ngozi")
  expect skips(tab).is_empty()
}

test "only the skip that saves the most is offered, and a double click takes just that one" {
  tab = with_deposits("Musa", ["Mile 2", "Marina"])
  expect skips(tab) == ["Skip the deposit in Marina", "Saves 62 min"]
  tab.double_click(css(skip))
  expect skips(tab) == ["Skip the deposit in Mile 2", "Saves 12 min"]
}

test "of equal skips, the first on the route is offered" {
  tab = with_deposits("Musa", ["Mile 2", "Yaba"])
  expect skips(tab) == ["Skip the deposit in Yaba", "Saves 12 min"]
}

test "on a route with a warning, a skip comes after the fixes and doesn't claim to be one" {
  tab = with_deposits("Efe", ["Marina"])
  expect tab.texts(css(".fix b"))
    == ["Top up the float with ₦50", "Meet Tunde in Yaba", "Skip the deposit in Marina"]
  expect skips(tab) == ["Skip the deposit in Marina", "Saves 12 min"]
  expect tab.texts(css(".rider-3 .whose")) == ["Efe at 10:19"]
  pick_rider(tab, "Tunde")
  expect skips(tab).is_empty()

  pick_rider(tab, "Efe")
  tab.click(css(skip))
  expect tab.texts(css(".rider-3 .whose")) == ["Efe at 10:07"] and skips(tab).is_empty()
  expect tab.texts(css(".rider-3 .summary strong")) == ["No change in Victoria Island"]
}

test "no skip is offered if its minutes would be spent waiting at a meeting" {
  tab = with_deposits("Musa", ["Yaba"])
  expect skips(tab) == ["Skip the deposit in Yaba", "Saves 12 min"]
  tab.click("Arrange a meeting")
  tab.type("With", "Tunde")
  tab.type("Where", "Agege")
  tab.click("One more ₦100 from Musa")
  tab.click("One more ₦100 from Tunde")
  expect tab.texts(css(".verdict")) == ["They'd meet at 10:24."]
  tab.click("Arrange it")
  expect stops(tab)[..3] == ["Deposit in Yaba", "Pastor Eze, Mushin", "Meet Tunde in Agege"]
  expect tab.texts(css(".eta"))[2] == "10:24" and skips(tab).is_empty()
  tab.click("Remove Deposit in Yaba")
  expect tab.texts(css(".eta"))[1] == "10:24"
}

// Tunde waits at the hub until `minute`, and then sets out on this route with the float that's
// left.
fn sent_out_late(minute: Int, route: [Stop], hands_in: Cash = Cash {}) -> BrowserTab {
  waits = Order.change_float(Plan { rider: 0, route: [] }, Swap { gives: hands_in })
  open_at(minute, orders: [
    Given { minute: 9 * 60, order: waits },
    Given { minute, order: :replan([Plan { rider: 0, route }]) },
  ])
}

// Ronke needs ₦300 back, and it's too late for a meeting or a call at the hub.
test "a skip doesn't hide that no fix has been found" {
  tab = sent_out_late(16 * 60, [:bank(:yaba), :door(0)], hands_in: Cash { n200: 2, n100: 4 })
  expect tab.texts(css(".rider-0 .summary strong")) == ["No change in Oshodi"]
  expect tab.has_text(css(".no-fix"), "No fix has been found.")
  expect skips(tab) == ["Skip the deposit in Yaba", "Saves 12 min"]
}

// Without the deposit, Tunde gets to one of his two doors before the cutoff.
test "a rider who'll be called in is offered a skip, which says what it leaves undelivered" {
  tab = sent_out_late(16 * 60 + 30, [:bank(:yaba), :door(0), :door(1)])
  expect tab.texts(css(".cut-short:has(+ .skip)")) == ["Tunde will be called in with 2 undelivered"]
  expect skips(tab) == ["Skip the deposit in Yaba", "1 undelivered at 17:00", "Saves 12 min"]
}

test "a deposit that only the worst case needs is skipped, if the route is then clear" {
  tab = open_console(day: 82)
  take_suggestion(tab, "Tunde", "Deposit in Ikeja twice")
  expect skips(tab) == ["Skip the deposit in Ikeja", "Saves 12 min"]
  before = stops(tab)
  dayo = before.find_where(it => it.starts_with("Dayo")) else panic("he has a parcel")
  tab.click(css(skip))
  expect before[dayo + 1] == "Deposit in Ikeja"
  expect stops(tab) == before[..dayo + 1] + before[dayo + 2..]
  expect tab.texts(css(".clear.rider-0")) == ["Tunde has a clear route"] and skips(tab).is_empty()
  expect tab.has_text(css(".home"), "Back at the hub by 12:20.")
}

test "a refusal brings the skip of a second deposit, though it leaves the pouch just full" {
  tab = open_console(day: 21)
  take_suggestion(tab, "Amaka", "Deposit in Gbagada twice")
  tab.click("Send riders out")
  wait(250ms)
  while tab.texts(css("time")) != ["09:29"] {
    expect skips(tab).is_empty()
    if tab.is_visible("Resume") { tab.click("Resume") }
    wait(500ms)
  }

  if tab.is_visible("Pause") { tab.click("Pause") }
  expect skips(tab) == ["Skip the deposit in Gbagada", "Saves 36 min"]
  tab.click(css(skip))
  pick_rider(tab, "Amaka")
  expect skips(tab).is_empty() and tab.has_text(css(".home"), "Back at the hub by 12:13.")
}
