import test_tabs { css }
import ../steps { open_console, open_new_day_form, run_for }

with test_tabs

test "a new day replaces the old one, after a warning" {
  tab = open_console()
  run_for(tab, 3)
  open_new_day_form(tab)
  expect tab.is_visible("The day that's under way will be lost.")
  expect tab.value(css("input[inputmode]")) == "4"
  for wrong in ["", "0", "10000", "soon"] {
    tab.type(css("input[inputmode]"), wrong)
    expect tab.is_disabled("Start")
  }

  tab.type(css("input[inputmode]"), "12")
  tab.click(css("label", showing: "Month end"))
  tab.click("Start")
  tab.reload()
  expect tab.is_visible("Day 12 · Month end") and tab.is_visible("Limit ₦20,000")
  expect tab.texts(css("time")) == ["09:00"]
}

test "day 1 follows day 9999, with no warning for an untouched day, and opens on its trouble" {
  tab = open_console(day: 9999)
  open_new_day_form(tab)
  expect tab.value(css("input[inputmode]")) == "1"
  expect not tab.is_visible("The day that's under way will be lost.")
  tab.click(css("label", showing: "Quiet Tuesday"))
  tab.click("Start")
  expect tab.is_visible("Day 1 · Quiet Tuesday") and tab.is_visible("Limit ₦30,000")
  expect tab.texts(css(".rider-panel h2")) == ["Efe"]
  expect tab.texts(css(".summary strong")) == ["No change in Oniru"]
  expect tab.texts(css(".rider-3 .summary strong")) == ["No change in Oniru"]
}
