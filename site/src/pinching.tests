// Two fingers on the plate zoom and pan, and change nothing.
import test_tabs { BrowserTab, css }
import ./editor { Tool }
import ./rules/job { Example }
import ./steps { open_hanger_by_touch, saved_job, slide_to, tap_at, touch_at }

with test_tabs

// The plate is as wide as the phone until it's zoomed.
fn zoom_of(tab: BrowserTab) -> F64 { tab.bounding_box(css("#board")).width / 390.0 }

fn is_unchanged(tab: BrowserTab) -> Bool {
  saved_job(tab) == Example.hanger.job() and tab.is_disabled("Undo")
}

fn lift_both(tab: BrowserTab) {
  tab.finger_up()
  tab.finger_up(finger: 2)
}

// The plate grows by half under the first finger, so the second has less far to go on it.
fn spread_to_twice(tab: BrowserTab) {
  touch_at(tab, (140.0, 80.0))
  touch_at(tab, (190.0, 125.0), finger: 2)
  slide_to(tab, (115.0, 57.5))
  slide_to(tab, (206.7, 140.0), finger: 2)
  lift_both(tab)
}

test "a pinch zooms in with every tool, and leaves the job as it was" {
  set_time_limit(120s)
  tab = open_hanger_by_touch()
  tab.click("{each(Tool.all).label} tool")
  spread_to_twice(tab)
  expect is_unchanged(tab)
  expect zoom_of(tab).to_fixed(1) == "2.0"
}

test "after a pinch, one tap with the Rough tool still marks an edge" {
  tab = open_hanger_by_touch()
  tab.click("Rough tool")
  spread_to_twice(tab)
  tap_at(tab, 140.0, 70.0)
  expect saved_job(tab).plan == Example.hanger.job().plan.with_rough_toggled(0)
}

test "while a part is being drawn, two fingers zoom and pan, and add no corner" {
  tab = open_hanger_by_touch()
  tab.click("Draw a part")
  tap_at(tab, 100.0, 100.0)
  tap_at(tab, 220.0, 100.0)
  spread_to_twice(tab)
  expect zoom_of(tab).to_fixed(1) == "2.0"

  // Each goes 20 mm to the right, which is 45 pixels.
  before = tab.bounding_box(css("#board"))
  touch_at(tab, (140.0, 80.0))
  touch_at(tab, (140.0, 140.0), finger: 2)
  slide_to(tab, (160.0, 80.0))
  slide_to(tab, (158.0, 134.0), finger: 2)
  lift_both(tab)
  expect (tab.bounding_box(css("#board")).x - before.x - 45.0).abs() < 3.0
  expect tab.stored(:local, "sketch") == `[{"x":100,"y":100},{"x":220,"y":100}]`
}
