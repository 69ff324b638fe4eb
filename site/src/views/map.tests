import test_tabs { css }
import ../steps { open_console, run_for, run_until_halt }

with test_tabs

// Yaba is at (410, 385), Mushin at (295, 315) and Oshodi at (275, 230).
test "a rider's marker and trail follow the road to their first door" {
  tab = open_console()
  expect tab.attribute(css(".rider-0 .pin:first-child"), "transform") == "translate(275 230)"
  expect tab.texts(css(".rider-0 .pin.trouble text")) == ["4", "6", "7"]

  // He leaves at 09:01, and 09:08 and a half is halfway along the 15 minutes to Mushin.
  run_for(tab, 8)
  expect tab.attribute(css(".marker.rider-0"), "transform") == "translate(352.5 350.0)"
  trail = tab.attribute(css(".trail.rider-0"), "points") else ""
  expect trail.starts_with("352.5,350.0 295,315 275,230 165,205 ")
}

test "the map ticks off doors, marks who's stopped, and selects a rider who's clicked" {
  tab = open_console()
  run_until_halt(tab)
  expect tab.count(css(".rider-1 .past")) == 5 and tab.count(css(".rider-1 .pin")) == 2
  expect tab.count(css(".marker.stopped")) == 1 and tab.count(css(".marker.stopped.rider-1")) == 1
  tab.click(css(".marker.rider-2"))
  expect tab.texts(css(".rider-panel h2")) == ["Musa"]
}

test "the hub's sign is drawn over everything, and the waiting riders' bikes are clear of it" {
  tab = open_console()
  expect tab.texts(css(".city > :last-child")) == ["HUB"]
  sign = tab.bounding_box(css(".hub"))
  for rider in 0..4 {
    bike = tab.bounding_box(css(".marker.rider-{rider} svg"))
    expect bike.y + bike.height <= sign.y
  }
}
