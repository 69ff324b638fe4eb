import test_tabs { BrowserTab, css, wait }
import ../rules/plan { Plan }
import ../rules/route { Stop }
import ../rules/shift { Given }
import ../steps {
  count_pouches, open_at, open_console, open_with_plans, pick_rider, rider_names, run_until_halt,
}

with test_tabs

// Whenever the clock stops, this takes the first suggestion for each rider.
fn play_to_the_end(tab: BrowserTab) {
  while tab.count(css(".play")) > 0 {
    for name in rider_names {
      pick_rider(tab, name)
      best = css(".fix:nth-child(1 of .fix:not(.transfer))")
      if tab.count(best) > 0 { tab.click(best) }
    }

    run_until_halt(tab)
  }
}

// The sums were worked out by hand, from what each of day 3's customers really does.
test "a whole day, played by the suggestions, closes with the books balanced" {
  set_time_limit(120s)
  tab = open_console()
  play_to_the_end(tab)
  expect tab.texts(css(".rider-0 .money dd")) == ["₦2,500", "+₦35,650", "−₦14,500", "₦0", "₦23,650"]
  expect tab.texts(css(".rider-2 .parcels dd")) == ["4", "1", "2", "0", "7"]
  expect tab.texts(css(".rider-3 .parcels dt"))[1] == "Paid by phone (₦19,650)"
  expect tab.texts(css(".totals dd")) == ["26 of 28", "₦72,050", "₦40,500"]
  expect tab.texts(css(".manifest tbody tr:has(td) td"))[..8]
    == ["Ronke", "perfume", "Oshodi", "Tunde", "Paid cash", "11:00", "09:39", "₦7,200"]

  for name in ["Tunde", "Amaka", "Musa"] { tab.click("Count {name}'s pouch") }
  tab.reload()
  expect tab.count(css(".receipt:not(.safe) .stamp")) == 3
    and not tab.is_visible("Download the books")
  tab.click("Count Efe's pouch")
  expect tab.texts(css(".stamp"))[1] == "Counted ₦18,550 · Balanced"
  expect tab.texts(css(".rider-1 .count")) == ["18 of", "1 of", "0 of", "0 of", "1 of"]
  expect tab.texts(css(".takings")) == ["₦141,350 taken, and every naira accounted for."]
  expect tab.texts(css(".goals .met small"))
    == ["26 of 26 delivered", "26 of 26 on time", "0 stoppages"]
  expect tab.texts(css(".result h2")) == ["Oga dispatcher!"]
  tab.click("Download the books")
  [books] = tab.downloads() else panic("one download")
  expect books.name == "books-day-3.csv"
  expect books.text().lines()[0].starts_with("rider,opening,collected,deposited,exchanged,")
  expect books.text().lines()[1..] == [
    "Tunde,2500,35650,14500,0,23650,23650,5250,7,6,1,0,0",
    "Amaka,2550,28000,12000,0,18550,18550,12150,7,5,2,0,0",
    "Musa,4000,20300,14000,0,10300,10300,3850,7,4,1,2,0",
    "Efe,3050,16500,0,0,19550,19550,19650,7,3,4,0,0",
    "Hub safe,2400,0,0,0,2400,2400,0,0,0,0,0,0",
  ]
}

// Tunde is kept in until 11:00, and then takes only Ronke's parcel. Amaka is left stuck at a door.
test "a poor day shows each parcel that was late, refused or brought back, and earns one star" {
  tab = open_at(24 * 60, orders: [
    Given { minute: 9 * 60, order: :replan([Plan { rider: 0, route: [] }]) },
    Given { minute: 11 * 60, order: :replan([Plan { rider: 0, route: [:door(0)] }]) },
  ])

  rows = tab.texts(css(".manifest tbody tr:has(td)"))
  expect rows.size == 28
  expect [0, 12, 18, 21].map(row => rows[row]) == [
    "Ronke perfume Oshodi Tunde Paid cash 11:00 11:26, late ₦7,200",
    "Chief Coker Ankara fabric Oworo Amaka Undelivered 12:45 ₦4,950",
    "Obinna adire scarf Apapa Musa Refused 12:45 11:04 ₦5,650",
    "Ngozi shea butter Ebute Metta Efe Paid by phone 10:30 09:11 ₦8,500",
  ]

  count_pouches(tab)
  expect tab.texts(css(".result .eyebrow")) == ["Day closed · 1 of 3 stars"]
  expect tab.texts(css(".goals small")) == ["18 of 26 delivered", "17 of 26 on time", "1 stoppage"]
  expect tab.texts(css(".takings")) == ["₦98,650 taken, and every naira accounted for."]
}

test "the safe's receipt needs no click" {
  tab = open_at(24 * 60)
  expect tab.texts(css(".safe .money dd")) == ["₦2,400", "₦0", "₦2,400"]
  expect tab.texts(css(".safe .count")) == ["0 of", "2 of", "4 of", "4 of", "4 of"]
  expect tab.texts(css(".stamp")) == ["Counted ₦2,400 · Balanced"]
}

// Day 269 at its end, with Pastor Eze moved from the start of Musa's route to the end.
fn with_late_parcel() -> BrowserTab {
  route = List.filled_by(7, position => Stop.door((position + 1) % 7))
  open_with_plans([Plan { rider: 2, route }], minute: 24 * 60, day: 269)
}

fn customers(tab: BrowserTab) -> List<Text> { tab.texts(css(".manifest tbody td:first-child")) }

fn search(tab: BrowserTab, words: Str) -> List<Text> {
  tab.type(css(".manifest input[type='search']"), words)
  wait(1s)
  customers(tab)
}

test "the search finds a late parcel, and a price with or without its sign and comma" {
  tab = with_late_parcel()
  expect tab.texts(css(".manifest .danger")) == ["11:37, late"]
  for price in ["5700", "5,700"] { expect search(tab, price) == ["Ifeoma"] }
  expect search(tab, "undelivered").size == 10
  expect search(tab, "late") == ["Pastor Eze"]
  expect search(tab, "₦5,700") == ["Ifeoma"]
}

// A search finds a row only if it has every word, so this tries each word of each row.
test "every row is found by all that it shows" {
  set_time_limit(120s)
  tab = with_late_parcel()
  rows = tab.texts(css(".manifest tbody tr:has(td)"))
  for outcome in ["Paid cash", "Paid by phone", "Refused", "Undelivered", "late"] {
    expect rows.any(row => row.contains(outcome))
  }

  for position, customer in customers(tab) { expect search(tab, rows[position]) == [customer] }
}

test "the parcels sort by the amount of their price" {
  tab = with_late_parcel()
  tab.click(css(".manifest th button", showing: "Price"))
  prices = tab.texts(css(".manifest tbody td:last-child"))
  expect (customers(tab)[0], prices[0]) == ("Yetunde", "₦1,850")
  expect (customers(tab)[27], prices[27]) == ("Mrs Ojo", "₦8,400")
}
