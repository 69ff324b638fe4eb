import test_tabs { BrowserTab, css }
import ../rules/cash { Cash }
import ../rules/plan { Plan }
import ../rules/route { Meeting }
import ../rules/swap { Swap }
import ../steps {
  call_everyone_in, count_pouches, download_books, fill_in_call, open_at, open_console,
  open_with_plans, pick_rider, run_day_out, run_for, run_until_halt, stops, take_suggestion,
}

with test_tabs

test "the morning's warnings name the first trouble on each route" {
  tab = open_console()
  expect tab.texts(css(".summary strong"))
    == ["Too much cash in Ogba", "Too much cash in Ogudu", "Too much cash in Surulere"]
  expect tab.texts(css(".why"))
    == ["Yetunde's ₦8,250 would take the pouch to ₦25,250, and the limit is ₦25,000."]
  expect tab.texts(css(".clear")) == ["Efe has a clear route"]
}

test "a suggested deposit costs the time that it says, and clears the warning" {
  tab = open_console()
  pick_rider(tab, "Amaka")
  expect tab.texts(css(".fix b")) == ["Deposit in Gbagada"]
  expect tab.texts(css(".fix .badge")) == ["Clears the route", "+32 min"]
  expect tab.has_text(css(".home"), "by 11:41")
  tab.click(css(".fix"))
  expect tab.has_text(css(".home"), "by 12:13")
  expect tab.texts(css(".clear")) == ["Amaka has a clear route", "Efe has a clear route"]
}

// Tunde gives ₦300, ₦800 and ₦100 in change before Mama Tobi's door, and takes in one ₦500.
test "a change shortage lists the notes that will be left, and a reorder mends it" {
  tab = open_console(day: 269)
  expect tab.texts(css(".why"))
    == ["Mama Tobi needs ₦450 back from ₦4,000, and Tunde will have only 2×₦500 + ₦100 + 3×₦50."]
  tab.click(css(".fix", showing: "Move Chinedu before Ifeoma"))
  expect stops(tab)[..2] == ["Chinedu, Ilupeju", "Ifeoma, Ajao Estate"]
  expect tab.count(css(".stop.trouble")) == 0
}

test "a suggested meeting shows on the map first, and then moves the notes that it named" {
  tab = open_console(day: 269)
  meet = css(".fix", showing: "Musa breaks a ₦1,000 into ₦500 + 2×₦200 + ₦100.")
  tab.hover(meet)
  expect tab.count(css(".proposal")) == 2 and stops(tab).size == 7
  expect tab.is_visible("The pouch with this fix") and tab.count(css(".chart .trouble")) == 0
  tab.click(meet)
  expect tab.count(css(".proposal")) == 0 and stops(tab)[0] == "Meet Musa in Yaba"
  run_for(tab, 2)
  expect tab.texts(css(".rider-0 .count")) == ["0 of", "3 of", "4 of", "5 of", "3 of"]
  expect tab.texts(css(".rider-2 .count")) == ["2 of", "0 of", "0 of", "3 of", "2 of"]
}

test "a double click takes one suggestion, and not the next as well" {
  tab = open_console()
  tab.double_click(css(".fix", showing: "Deposit in Ikeja twice"))
  tab.click("Undo")
  expect tab.is_disabled("Undo")
}

test "a stopped rider can ask for a transfer, which frees them" {
  tab = open_console()
  run_until_halt(tab)
  expect tab.texts(css(".fix b"))
    == ["Ask for a transfer", "Deposit in Gbagada", "Take Chief Coker's parcel back"]
  tab.click(css(".transfer"))
  expect tab.texts(css(".rider-1 .doing")) == ["Waiting for a transfer"]
  run_for(tab, 15)
  expect tab.texts(css(".off-route li")).last() == "Chief Coker, ₦4,950 Paid by phone"
  expect tab.texts(css(".rider-1 .carrying")) == ["₦21,550"]
}

test "a transfer that fails pauses the clock again, and isn't offered twice" {
  tab = open_console(day: 269)
  run_until_halt(tab)
  expect tab.texts(css("time")) == ["10:07"] and tab.is_visible("Paused: Efe is stopped at a door.")
  tab.click(css(".transfer"))
  run_until_halt(tab)
  expect tab.texts(css("time")) == ["10:22"] and tab.is_visible("Paused: Efe is stopped at a door.")
  expect tab.texts(css(".radio .rider-3 .said"))
    .has("Efe Network no dey. Baba Sikiru can't do a transfer.")
  expect tab.texts(css(".radio .rider-3 .at"))[..2] == ["10:22", "10:22"]
  expect tab.texts(css(".rider-3 .carrying")) == ["₦8,800"]
  expect tab.count(css(".fixes")) == 1 and not tab.is_visible("Ask for a transfer")
}

test "taking a parcel back brings the deposit that's still needed, and leaves it undelivered" {
  tab = open_console()
  run_until_halt(tab)
  expect tab.texts(css("time")) == ["10:55"]
  take_back = css(".fix", showing: "Take Chief Coker's parcel back")
  expect tab.has_text(
    take_back,
    "The sale is lost, but the route goes on. Amaka also deposits in Gbagada.",
  )
  expect tab.has_text(take_back, "+28 min")
  tab.click(take_back)
  expect stops(tab) == ["Deposit in Gbagada", "Dr Okafor, Bariga"]
  expect tab.texts(css(".clear.rider-1")) == ["Amaka has a clear route"]
  expect tab.texts(css(".off-route li")).last() == "Chief Coker, ₦4,950 Undelivered Put back"
}

test "a suggestion that doesn't mend everything says what's left, and what it makes late" {
  tab = open_console(day: 15)
  pick_rider(tab, "Efe")
  expect tab.count(css(".when.late")) == 0
  fix = ".fix:has(.danger)"
  expect tab.texts(css("{fix} .badge")) == ["3 problems left", "+104 min", "6 more late"]
  tab.click(css(fix))
  expect tab.count(css(".stop.trouble")) == 3 and tab.count(css(".when.late")) == 6
}

test "a surprise that makes trouble further on pauses the clock" {
  tab = open_console(day: 5)
  run_until_halt(tab)
  expect tab.texts(css("time")) == ["09:38"]
  expect tab.is_visible("Paused: there's new trouble ahead for Musa.")
}

// Tunde's fourth door is in Ogba, and would take him over the limit.
test "a rider whose partner won't get to their meeting isn't shown a clear route" {
  meeting = Meeting { place: :ikeja, partner: 3, swap: Swap { gives: Cash { n1000: 1 } } }
  plans: List<Plan> = [
    Plan { rider: 0, route: [:door(0), :door(1), :door(2), :door(3), :meeting(meeting)] },
    Plan { rider: 3, route: [:meeting(meeting.mirrored(0)), :door(0)] },
  ]

  tab = open_with_plans(plans)
  expect tab.texts(css(".clear")).is_empty()
  pick_rider(tab, "Efe")
  expect tab.texts(css(".rider-3 .summary strong")) == ["Left waiting in Ikeja"]
  expect tab.texts(css(".why"))[0]
    == "Tunde won't get past a door in Ogba. Mend that route, or call off the meeting."
  expect tab.texts(css(".stop strong")) == ["Tunde won't get past Ogba"]
  expect tab.texts(css(".chart .trouble .step")) == ["1"]
  expect tab.texts(css(".fix b")) == ["Call off the meeting"]

  take_suggestion(tab, "Tunde", "Deposit in Ikeja")
  expect tab.texts(css(".clear")) == ["Tunde has a clear route", "Efe has a clear route"]
}

// Amaka is stopped in Oworo. By way of the bank, she'd be back at that door after 17:00.
test "a suggestion that the call-in would cut short says so, and so does the look-ahead" {
  tab = open_at(16 * 60 + 35)
  pick_rider(tab, "Amaka")
  fix = ".fix:nth-child(1 of .fix:not(.transfer))"
  expect tab.texts(css("{fix} b")) == ["Deposit in Gbagada"]
  expect tab.texts(css("{fix} .badge")) == ["2 undelivered at 17:00", "+36 min"]
  tab.click(css(fix))
  expect tab.texts(css(".cut-short")) == ["Amaka will be called in with 2 undelivered"]
}

const first_fix = ".fix:nth-child(1 of .fix)"

fn take_both_top_ups(tab: BrowserTab) {
  for (name, note) in [("Tunde", "₦200"), ("Efe", "₦50")] {
    pick_rider(tab, name)
    expect tab.texts(css("{first_fix} b")) == ["Top up the float with {note}"]
    expect tab.texts(css("{first_fix} .badge")) == ["Clears the route", "No extra time"]
    tab.click(css(first_fix))
  }
}

test "top-ups come first in the morning, outlast a reload, and can be undone" {
  tab = open_console(day: 269)
  warnings: List<Text> = [
    "No change in Ikeja",
    "Too much cash in Ketu",
    "No change in Victoria Island",
  ]
  expect tab.texts(css(".summary strong")) == warnings
  take_both_top_ups(tab)
  for _ in 0..2 {
    expect tab.texts(css(".summary strong")) == ["Too much cash in Ketu"]
    expect tab.texts(css(".carrying")) == ["₦3,150", "₦4,050", "₦2,400", "₦2,400"]
    expect tab.texts(css(".safe .count")) == ["0 of", "2 of", "3 of", "4 of", "3 of"]
    expect tab.texts(css(".safe .worth")) == ["₦2,150"]
    tab.reload()
  }

  for _ in 0..2 { tab.click("Undo") }
  expect tab.texts(css(".summary strong")) == warnings
  expect tab.texts(css(".safe .worth")) == ["₦2,400"]
}

test "a top-up is previewed on the pouch chart, and moves no note until it's taken" {
  tab = open_console(day: 269)
  expect tab.texts(css(".chart .left.note-n200"))[0] == "2"
    and tab.count(css(".chart .trouble")) == 1
  tab.hover(css(first_fix))
  expect tab.texts(css(".chart .left.note-n200"))[0] == "3"
    and tab.count(css(".chart .trouble")) == 0
  expect tab.is_visible("The pouch with this fix") and tab.count(css(".rider-0 .pin.trouble")) == 0
  expect tab.texts(css(".safe .worth")) == ["₦2,400"]
}

test "topped-up floats are the opening cash of a day that's called in at 09:00" {
  tab = open_console(day: 269)
  take_both_top_ups(tab)
  call_everyone_in(tab)
  expect tab.is_visible("Everyone was back by 09:00") and not tab.is_visible("Float")
  count_pouches(tab)
  expect tab.texts(css(".result .eyebrow")) == ["Day closed · 0 of 3 stars"]
  lines = download_books(tab)
  expect lines[1] == "Tunde,3150,0,0,0,3150,3150,0,7,0,0,0,7"
  expect lines.last() == "Hub safe,2150,0,0,0,2150,2150,0,0,0,0,0,0"
}

test "a stopped rider is offered a call at the hub, which is an exchange in both books" {
  set_time_limit(120s)
  tab = open_console(day: 269)
  while not tab.is_visible("Paused: Tunde is stopped at a door.") { run_until_halt(tab) }
  expect tab.texts(css("time")) == ["11:03"]
    and tab.texts(css(".rider-0 .doing")) == ["Stopped in Ikeja"]
  call = css(".fix", showing: "Call at the hub before Mama Tobi")
  expect tab.has_text(call, "Takes ₦200 from the safe.") and tab.has_text(call, "Clears the route")
  tab.hover(call)
  expect tab.count(css(".proposal")) == 1 and tab.texts(css(".hub-call text")) == ["1"]
  expect tab.texts(css(".safe p")) == ["Nothing is set aside."]
  tab.click(call)
  expect tab.texts(css(".stop .how"))[0] == "Gets ₦200"
  expect tab.texts(css(".safe p")) == ["Set aside for Tunde: ₦200"]

  run_day_out(tab)
  count_pouches(tab)

  // Chinedu had promised the exact ₦2,800, but pays in thousands, and no small note is left by
  // then.
  expect tab.texts(css(".rider-0 .money dd")) == ["₦2,950", "+₦18,850", "₦0", "+₦200", "₦22,000"]
  expect tab.texts(css(".rider-0 .parcels dd")) == ["4", "2", "0", "1", "7"]
  expect tab.texts(css(".safe .money dd")) == ["₦2,400", "−₦200", "₦2,200"]
  expect tab.texts(css(".safe .count")) == ["0 of", "2 of", "3 of", "4 of", "4 of"]
  expect download_books(tab).last() == "Hub safe,2400,0,0,-200,2200,2200,0,0,0,0,0,0"
}

test "notes that are set aside for a call aren't suggested to anyone else" {
  tab = open_console(day: 269)
  fill_in_call(tab, "Musa", "First", [], ["₦50", "₦50", "₦50", "₦50"])
  tab.click("Arrange it")
  pick_rider(tab, "Efe")
  expect tab.texts(css(".fix b")) == ["Meet Tunde in Yaba"]

  pick_rider(tab, "Musa")
  tab.click("Remove Call at the hub")
  pick_rider(tab, "Efe")
  expect tab.texts(css("{first_fix} b")) == ["Top up the float with ₦50"]
}
