import test_tabs { css, open_tab, wait }

test "the clock runs only between Send and Pause" with test_tabs {
  tab = open_tab("/")
  tab.set_frame_rate(4)
  wait(5s)
  expect tab.texts(css("time")) == ["09:00"]
  tab.click("Send riders out")
  wait(5.25s)
  tab.click("Pause")
  wait(5s)
  expect tab.texts(css("time")) == ["09:10"]
  tab.reload()
  expect tab.texts(css("time")) == ["09:10"] and tab.is_visible("Resume")
}
