import test_tabs { css }
import ../steps { open_console, run_for, stops }

with test_tabs

test "the look-ahead follows a float note by note, and the clock makes it the opening cash" {
  tab = open_console(day: 269)
  tab.click("Float")
  expect tab.texts(css(".outlook")) == ["No change in Ikeja."]
  for note in ["₦200", "₦200", "₦50"] { tab.click("Add {note} to Tunde's float") }
  expect tab.texts(css(".rider-0 .summary strong")) == ["Too much cash in Ilupeju"]
  expect tab.texts(css(".why"))[0]
    == "Chinedu's ₦2,800 would take the pouch to ₦25,050, and the limit is ₦25,000."

  tab.click("Return ₦200 from Tunde's float")
  expect tab.texts(css(".clear.rider-0")) == ["Tunde has a clear route"]
  expect tab.texts(css(".outlook")) == ["No trouble ahead."] and tab.texts(css("time")) == ["09:00"]
  expect tab.texts(css(".float .held")) == ["1", "2", "3", "4", "4"]
  expect tab.texts(css(".safe .count")) == ["0 of", "2 of", "3 of", "4 of", "3 of"]

  run_for(tab, 1)
  expect not tab.is_visible("Float") and tab.count(css(".float")) == 0 and stops(tab).size == 7
  tab.click("Pouch book")
  expect tab.texts(css(".book .entry b")) == ["09:00 Opening float"]
  expect tab.texts(css(".book .balance")) == ["₦3,200"]
}

test "a note can only be moved from where it is, and each move can be undone" {
  tab = open_console(day: 269)
  tab.click("Float")
  expect tab.is_disabled("Add ₦1,000 to Tunde's float")
  tab.click("Return ₦1,000 from Tunde's float")
  expect tab.is_disabled("Return ₦1,000 from Tunde's float")
  expect not tab.is_disabled("Add ₦1,000 to Tunde's float")
  expect tab.texts(css(".safe .worth")) == ["₦3,400"]
  tab.click("Undo")
  expect tab.texts(css(".safe .worth")) == ["₦2,400"] and tab.is_disabled("Undo")
}
