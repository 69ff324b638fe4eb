// Steps that the page tests share.
import json
import test_tabs { BrowserTab, css, open_blank_tab, wait }
import ./rules/day { opening_time }
import ./rules/plan { Plan }
import ./rules/shift { Given, Logbook }

pub const rider_names = ["Tunde", "Amaka", "Musa", "Efe"]

// Opens the console on the morning of a market day.
pub fn open_console(day: Int = 3) -> BrowserTab {
  open_saved(`{"level": "market", "number": ` + "{day}\}")
}

// Opens the console partway through a market day, with these orders given.
pub fn open_at(minute: Int, day: Int = 3, orders: [Given] = []) -> BrowserTab {
  open_saved(json.encode(Logbook { number: day, level: :market, minute, orders }))
}

// The same, with these plans given at 09:00 and no orders since.
pub fn open_with_plans(plans: [Plan], minute: Int = opening_time, day: Int = 3) -> BrowserTab {
  open_at(minute, day: day, orders: [Given { minute: opening_time, order: :replan(plans) }])
}

fn open_saved(logbook: Str) -> BrowserTab {
  tab = open_blank_tab()
  tab.store(:local, "logbook", logbook)
  tab.visit("/")
  tab.resize(1440, 900)
  tab.set_frame_rate(4)
  tab
}

pub fn open_new_day_form(tab: BrowserTab) {
  tab.click("More")
  tab.click("Start a new day…")
}

// The new day is of the same kind as the one that it replaces.
pub fn start_day(tab: BrowserTab, number: Int) {
  open_new_day_form(tab)
  tab.type(css("input[inputmode]"), "{number}")
  tab.click("Start")
}

pub fn pick_rider(tab: BrowserTab, name: Str) { tab.click(css(".rider-name", text: name)) }

pub fn stops(tab: BrowserTab) -> List<Text> { tab.texts(css(".stop b")) }

pub fn take_suggestion(tab: BrowserTab, name: Str, title: Str) {
  pick_rider(tab, name)
  tab.click(css(".fix", showing: title))
}

// It goes on the selected rider's route.
pub fn add_deposit(tab: BrowserTab, place: Str) {
  tab.click("Add a deposit")
  tab.click("Bank in {place}")
}

// Opens the form for a call at the hub, and picks each note that's named.
pub fn fill_in_call(tab: BrowserTab, name: Str, when: Str, gives: [Text], gets: [Text]) {
  pick_rider(tab, name)
  tab.click("Add a call at the hub")
  tab.type("When", when)
  for note in gives { tab.click("One more {note} from {name}") }
  for note in gets { tab.click("One more {note} from The safe") }
}

pub fn ask_to_call_in(tab: BrowserTab) {
  tab.click("More")
  tab.click("Call everyone in…")
  expect tab.is_visible("Call them in")
}

pub fn call_everyone_in(tab: BrowserTab) {
  ask_to_call_in(tab)
  tab.click("Call them in")
}

// Runs the clock at top speed, until it stops by itself.
pub fn run_until_halt(tab: BrowserTab) {
  tab.click("8×")
  tab.click(css(".play"))
  while tab.is_visible("Pause") { wait(2s) }
}

// Runs the clock for this many minutes, in which no rider may be stopped.
pub fn run_for(tab: BrowserTab, minutes: Int) {
  tab.click("1×")
  tab.click(css(".play"))
  wait(500ms * minutes + 250ms)
  tab.click("Pause")
}

// Resumes after each pause, with no more orders, until everyone is back.
pub fn run_day_out(tab: BrowserTab) {
  while tab.count(css(".play")) > 0 { run_until_halt(tab) }
}

pub fn count_pouches(tab: BrowserTab) {
  for name in rider_names { tab.click("Count {name}'s pouch") }
}

// The header comes first, then a line for each rider, and then the safe's.
pub fn download_books(tab: BrowserTab) -> List<Text> {
  tab.click("Download the books")
  [books] = tab.downloads() else panic("one download")
  books.text().lines().map(line => "{line}")
}
