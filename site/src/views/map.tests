import test_tabs { BrowserTab, css }
import ../rules/cash { Cash }
import ../rules/city { Place }
import ../rules/plan { Plan }
import ../steps { open_console, open_with_plans, run_for, run_until_halt }
import ../rules/swap { Swap }

with test_tabs

// Yaba is at (410, 385), Mushin at (295, 315) and Oshodi at (275, 230).
test "a rider's marker and trail follow the road to their first door" {
  tab = open_console()
  expect tab.attribute(css(".rider-0 .pin:first-child"), "transform") == "translate(275 230)"
  expect tab.texts(css(".rider-0 .pin.trouble text")) == ["4", "6", "7"]

  // He leaves at 09:01, and 09:08 and a half is halfway along the 15 minutes to Mushin.
  run_for(tab, 8)
  expect tab.attribute(css(".marker.rider-0"), "transform") == "translate(352.5 350.0)"
  trail = tab.attribute(css(".trail.rider-0"), "points") else ""
  expect trail.starts_with("352.5,350.0 295,315 275,230 165,205 ")
}

test "the map ticks off doors, marks who's stopped, and selects a rider who's clicked" {
  tab = open_console()
  run_until_halt(tab)
  expect tab.count(css(".rider-1 .past")) == 5 and tab.count(css(".rider-1 .pin")) == 2
  expect tab.count(css(".marker.stopped")) == 1 and tab.count(css(".marker.stopped.rider-1")) == 1
  tab.click(css(".marker.rider-2"))
  expect tab.texts(css(".rider-panel h2")) == ["Musa"]
}

test "the hub's sign is drawn over everything, and the waiting riders' bikes are clear of it" {
  tab = open_console()
  expect tab.texts(css(".city > :last-child")) == ["HUB"]
  sign = tab.bounding_box(css(".hub"))
  for rider in 0..4 {
    bike = tab.bounding_box(css(".marker.rider-{rider} svg"))
    expect bike.y + bike.height <= sign.y
  }
}

test "riders who wait at the hub don't cover the names around it" {
  tab = open_console()
  for name in ["Shomolu", "Mushin", "Bariga"] {
    label = tab.bounding_box(css(".name", text: name))
    for rider in 0..4 {
      expect not tab.bounding_box(css(".marker.rider-{rider}")).overlaps(label)
    }
  }
}

// The middle of something on the map, in the map's own units. The hub's sign is 38 of them wide.
fn middle_of(tab: BrowserTab, target: Str) -> (F64, F64) {
  (box, sign) = (tab.bounding_box(target), tab.bounding_box(css(".hub")))
  scale = sign.width / 38.0
  (
    F64(city.hub.x) + (box.x + box.width / 2.0 - sign.x - sign.width / 2.0) / scale,
    F64(city.hub.y) + (box.y + box.height / 2.0 - sign.y - sign.height / 2.0) / scale,
  )
}

test "each call's pin is nearer to the hub than to any other place, and hides no other" {
  callers: List<Size> = each([3], [1, 3], [0, 1, 2, 3])
  call = Swap { gets: Cash { n50: 1 } }
  plans = callers.map(rider => Plan { rider, route: [:hub_call(call)] })
  tab = open_with_plans(plans)
  for rider in callers {
    pin = css(".rider-{rider} .hub-call > rect")
    (x, y) = middle_of(tab, pin)
    expect Place.all.min_by(it => (F64(it.x) - x).hypot(F64(it.y) - y)) == city.hub
    box = tab.bounding_box(pin)
    expect not box.overlaps(tab.bounding_box(css(".hub")))
    expect not box.overlaps(tab.bounding_box(css(".name", text: "Yaba")))
    for other in callers {
      expect other == rider
        or not box.overlaps(tab.bounding_box(css(".rider-{other} .hub-call > rect")))
    }
  }
}
