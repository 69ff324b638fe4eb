import test_tabs { css }
import ../steps { open_console, open_new_day_form, run_for }

with test_tabs

test "a new day replaces the old one, after a warning" {
  tab = open_console()
  run_for(tab, 3)
  open_new_day_form(tab)
  expect tab.is_visible("The day that's under way will be lost.")
  expect tab.value(css("input[inputmode]")) == "4"
  for wrong in ["", "0", "10000", "soon"] {
    tab.type(css("input[inputmode]"), wrong)
    expect tab.is_disabled("Start")
  }

  tab.type(css("input[inputmode]"), "12")
  tab.click(css("label", showing: "Month end"))
  tab.click("Start")
  tab.reload()
  expect tab.is_visible("Day 12 · Month end") and tab.is_visible("Limit ₦20,000")
  expect tab.texts(css("time")) == ["09:00"]
}
