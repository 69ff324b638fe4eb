import test_tabs { BoundingBox, BrowserTab, css, open_blank_tab, wait }

with test_tabs

fn open_phone() -> BrowserTab {
  tab = open_blank_tab()
  tab.add_touch_screen()
  tab.visit("/")
  tab.set_frame_rate(4)
  tab
}

fn is_inside(inner: BoundingBox, outer: BoundingBox) -> Bool {
  outer.x <= inner.x
    and outer.y <= inner.y
    and inner.x + inner.width <= outer.x + outer.width
    and inner.y + inner.height <= outer.y + outer.height
}

fn expect_main_button_fits(tab: BrowserTab, label: Str) {
  expect tab.texts(css(".play")) == [label] and not tab.overflows_horizontally(css(".play"))
  expect is_inside(tab.bounding_box(css(".play svg")), tab.bounding_box(css(".play")))
}

test "on a small phone, the main button holds its icon and its label, and the speeds can be tapped" {
  tab = open_phone()
  width = each(320, 360, 375, 390)
  tab.resize(width, 640)
  for label in [if width == 320 { "Send out" } else { "Send riders out" }, "Pause", "Resume"] {
    expect_main_button_fits(tab, label)
    for speed in ["8×", "3×", "1×"] {
      tab.tap(speed)
      expect tab.texts(css(".speeds [aria-pressed='true']")) == [speed]
    }

    tab.tap(css(".play"))
    wait(1s)
  }
}

// The widths go up from the smallest phone, and past each one at which the bar's layout changes.
test "at any width, nothing in the top bar is cut off or lies over anything else" {
  set_time_limit(120s)
  tab = open_phone()
  for _ in ["at 09:00", "running", "paused"] {
    for width in List.filled_by(12, step => 320 + 8 * step) + [700, 701, 1100, 1101] {
      tab.resize(width, 640)
      parts = css(".top-bar :is(hgroup, time, button, dl)")
      expect not tab.overflows_horizontally(parts)
      boxes = tab.bounding_boxes(parts)
      for position, box in boxes {
        expect is_inside(box, BoundingBox { x: 0.0, y: 0.0, width: F64(width), height: 640.0 })
        expect not boxes[..position].any(other => other.overlaps(box))
      }

      for icon in tab.bounding_boxes(css(".top-bar button svg")) {
        expect icon.width >= 14.0 and boxes.any(box => is_inside(icon, box))
      }
    }

    tab.tap(css(".play"))
    wait(1s)
  }
}
