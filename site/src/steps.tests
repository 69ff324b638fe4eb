// Steps that the page tests share. The page opens on day 3, a market day.
import test_tabs { BrowserTab, css, open_tab, wait }

pub fn open_console() -> BrowserTab {
  tab = open_tab("/")
  tab.resize(1440, 900)
  tab.set_frame_rate(4)
  tab
}

pub fn pick_rider(tab: BrowserTab, name: Str) { tab.click(css(".rider-name", text: name)) }

pub fn stops(tab: BrowserTab) -> List<Text> { tab.texts(css(".stop b")) }

// Runs the clock at top speed, until it stops by itself.
pub fn run_until_halt(tab: BrowserTab) {
  tab.click("8×")
  tab.click(css(".play"))
  while tab.is_visible("Pause") { wait(2s) }
}
