import test_tabs { css, role, wait }
import ../rules/cash { Cash }
import ../rules/plan { Plan }
import ../rules/route { Meeting }
import ../rules/swap { Swap }
import ../steps {
  add_deposit, open_console, open_with_plans, pick_rider, run_for, run_until_halt, stops,
}

with test_tabs

// Amaka starts with ₦2,550, and her cash doors are ₦6,500, ₦5,500, ₦6,550 and then ₦7,000.
test "the chart follows the pouch from stop to stop" {
  tab = open_console()
  pick_rider(tab, "Amaka")
  column = ".chart .column:nth-last-child"
  expect tab.attribute(css("{column}(7)"), "data-tip") == "₦9,050 in the pouch"
  expect tab.attribute(css("{column}(4)"), "data-tip") == "₦21,100 in the pouch"
  expect tab.texts(css(".chart .left.note-n500"))[..5] == ["1", "0", "0", "0", "2"]
  expect tab.texts(css(".chart .left.note-n200"))[..5] == ["3", "3", "3", "1", "3"]
  expect tab.texts(css(".chart .trouble .step")) == ["5", "6", "7"]

  line = tab.bounding_box(css(".chart .limit")).y
  expect tab.bounding_box(css("{column}(4) .bar")).y > line
  expect tab.bounding_box(css("{column}(3) .excess")).y < line
}

test "the keyboard can read what the pouch will hold after each stop" {
  tab = open_console()
  pick_rider(tab, "Amaka")
  tab.focus(css(".rider-card.rider-3"))
  for amount in ["₦2,550", "₦9,050"] {
    tab.press("tab")
    wait(1s)
    expect tab.texts(role(:tooltip)) == ["{amount} in the pouch"]
  }
}

test "the pouch book and the radio tell what happened at each door" {
  tab = open_console()
  run_until_halt(tab)
  tab.click("Pouch book")
  expect tab.texts(css(".book .amount")) == ["+₦2,550", "+₦6,500", "+₦5,500", "+₦7,000"]
  expect tab.texts(css(".book .balance")) == ["₦2,550", "₦9,050", "₦14,550", "₦21,550"]
  expect tab.texts(css(".book small"))[2] == "In: 6×₦1,000. Out: 2×₦200 + ₦100."

  said = tab.texts(css(".radio .rider-1 .said"))
  expect said.size == 6 and said[0] == "Amaka Wahala! Chief Coker's cash would take me to ₦26,500."
  expect said[2].starts_with("Amaka Mr Balogun paid ₦6,550") and said[2].ends_with("not in cash.")
}

// After Ronke's door, Tunde's small notes come to ₦2,200, so there's no room to keep a ₦1,000.
test "the pouch book's balance follows a meeting and a deposit too" {
  meeting = Meeting { place: :yaba, partner: 1, swap: Swap { gets: Cash { n500: 1 } } }
  plans: List<Plan> = [
    Plan { rider: 0, route: [:meeting(meeting), :door(0), :bank(:ikeja)] },
    Plan { rider: 1, route: [:meeting(meeting.mirrored(0))] },
  ]

  tab = open_with_plans(plans, minute: 10 * 60)
  tab.click("Pouch book")
  expect tab.texts(css(".book .amount")) == ["+₦2,500", "+₦500", "+₦7,200", "−₦8,000"]
  expect tab.texts(css(".book .balance")) == ["₦2,500", "₦3,000", "₦10,200", "₦2,200"]
  expect tab.texts(css(".radio .rider-0 .said"))[0] == "Tunde Banked ₦8,000 in Ikeja."
}

test "a deposit with nothing to bank takes its time, and makes no line in the book" {
  tab = open_console(day: 269)
  pick_rider(tab, "Musa")
  add_deposit(tab, "Yaba")
  expect stops(tab)[0] == "Deposit in Yaba" and tab.texts(css(".stop .how"))[0] == "Keeps ₦2,400"
  run_for(tab, 2)
  expect tab.texts(css("time")) == ["09:02"]
  expect tab.texts(css(".rider-2 .doing")) == ["Banking in Yaba"]
  expect tab.texts(css(".radio .said")) == ["Musa I had nothing to bank in Yaba."]
  tab.click("Pouch book")
  expect tab.texts(css(".book .entry b")) == ["09:00 Opening float"]
  expect tab.texts(css(".totals div")).last() == "Banked ₦0"
}
