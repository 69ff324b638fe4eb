import test_tabs { BoundingBox, BrowserTab, css, open_blank_tab, wait }

with test_tabs

fn open_phone() -> BrowserTab {
  tab = open_blank_tab()
  tab.add_touch_screen()
  tab.visit("/")
  tab.set_frame_rate(4)
  tab
}

fn is_inside(inner: BoundingBox, outer: BoundingBox) -> Bool {
  outer.x <= inner.x
    and outer.y <= inner.y
    and inner.x + inner.width <= outer.x + outer.width
    and inner.y + inner.height <= outer.y + outer.height
}

fn expect_main_button_fits(tab: BrowserTab, label: Str) {
  expect tab.texts(css(".play")) == [label] and not tab.overflows_horizontally(css(".play"))
  expect is_inside(tab.bounding_box(css(".play svg")), tab.bounding_box(css(".play")))
}

test "on a small phone, the main button holds its icon and its label, and the speeds can be tapped" {
  tab = open_phone()
  tab.resize(each(320, 360, 375, 390), 640)
  for label in ["Send riders out", "Pause", "Resume"] {
    expect_main_button_fits(tab, label)
    for speed in ["8×", "3×", "1×"] {
      tab.tap(speed)
      expect tab.texts(css(".speeds [aria-pressed='true']")) == [speed]
    }

    tab.tap(css(".play"))
    wait(1s)
  }
}
