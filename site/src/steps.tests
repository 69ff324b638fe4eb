// Steps that the page tests share.
import json
import test_tabs { BrowserTab, css, open_blank_tab, wait }
import ./rules/shift { Given, Logbook }

// Opens the console on the morning of a market day.
pub fn open_console(day: Int = 3) -> BrowserTab {
  open_saved(`{"level": "market", "number": ` + "{day}\}")
}

// Opens the console partway through a market day, with these orders given.
pub fn open_at(minute: Int, day: Int = 3, orders: [Given] = []) -> BrowserTab {
  open_saved(json.encode(Logbook { number: day, level: :market, minute, orders }))
}

fn open_saved(logbook: Str) -> BrowserTab {
  tab = open_blank_tab()
  tab.store(:local, "logbook", logbook)
  tab.visit("/")
  tab.resize(1440, 900)
  tab.set_frame_rate(4)
  tab
}

// The new day is of the same kind as the one that it replaces.
pub fn start_day(tab: BrowserTab, number: Int) {
  tab.click("More")
  tab.click("Start a new day…")
  tab.type(css("input[inputmode]"), "{number}")
  tab.click("Start")
}

pub fn pick_rider(tab: BrowserTab, name: Str) { tab.click(css(".rider-name", text: name)) }

pub fn stops(tab: BrowserTab) -> List<Text> { tab.texts(css(".stop b")) }

// Runs the clock at top speed, until it stops by itself.
pub fn run_until_halt(tab: BrowserTab) {
  tab.click("8×")
  tab.click(css(".play"))
  while tab.is_visible("Pause") { wait(2s) }
}

// Runs the clock for this many minutes, in which no rider may be stopped.
pub fn run_for(tab: BrowserTab, minutes: Int) {
  tab.click("1×")
  tab.click(css(".play"))
  wait(500ms * minutes + 250ms)
  tab.click("Pause")
}
