// Two fingers on the plate zoom and pan, and change nothing.
import test_tabs { BrowserTab, css }
import ./editor { Tool }
import ./rules/job { Example }
import ./steps { open_hanger_by_touch, saved_job, slide_to, tap_at, touch_at }

with test_tabs

// The plate is as wide as the phone until it's zoomed.
fn zoom_of(tab: BrowserTab) -> F64 { tab.bounding_box(css("#board")).width / 390.0 }

fn is_unchanged(tab: BrowserTab) -> Bool {
  saved_job(tab) == Example.hanger.job() and tab.is_disabled("Undo")
}

fn lift_both(tab: BrowserTab) {
  tab.finger_up()
  tab.finger_up(finger: 2)
}

// The plate grows by half under the first finger, so the second has less far to go on it.
fn spread_to_twice(tab: BrowserTab) {
  touch_at(tab, (140.0, 80.0))
  touch_at(tab, (190.0, 125.0), finger: 2)
  slide_to(tab, (115.0, 57.5))
  slide_to(tab, (206.7, 140.0), finger: 2)
  lift_both(tab)
}

test "a pinch zooms in with every tool, and leaves the job as it was" {
  set_time_limit(120s)
  tab = open_hanger_by_touch()
  tab.click("{each(Tool.all).label} tool")
  spread_to_twice(tab)
  expect is_unchanged(tab)
  expect zoom_of(tab).to_fixed(1) == "2.0"
}

test "after a pinch, one tap with the Rough tool still marks an edge" {
  tab = open_hanger_by_touch()
  tab.click("Rough tool")
  spread_to_twice(tab)
  tap_at(tab, 140.0, 70.0)
  expect saved_job(tab).plan == Example.hanger.job().plan.with_rough_toggled(0)
}

test "while a part is being drawn, two fingers zoom and pan, and add no corner" {
  tab = open_hanger_by_touch()
  tab.click("Draw a part")
  tap_at(tab, 100.0, 100.0)
  tap_at(tab, 220.0, 100.0)
  spread_to_twice(tab)
  expect zoom_of(tab).to_fixed(1) == "2.0"

  // Each goes 20 mm to the right, which is 45 pixels.
  before = tab.bounding_box(css("#board"))
  touch_at(tab, (140.0, 80.0))
  touch_at(tab, (140.0, 140.0), finger: 2)
  slide_to(tab, (160.0, 80.0))
  slide_to(tab, (158.0, 134.0), finger: 2)
  lift_both(tab)
  expect (tab.bounding_box(css("#board")).x - before.x - 45.0).abs() < 3.0
  expect tab.stored(:local, "sketch") == `[{"x":100,"y":100},{"x":220,"y":100}]`
}

// What a finger can land on, on the hanger.
table Place | at: (F64, F64) {
  plate     | (290.0, 30.0)
  beside    | (120.0, 58.0)
  edge      | (130.0, 70.0)
  inside    | (170.0, 105.0)
  corner    | (222.0, 120.0)
  point     | (80.0, 96.0)
  stop      | (52.0, 96.0)
  clamp     | (212.0, 172.0)
}

type Finger = Int where 1 <= it <= 3
type Pixel = Int where 10 <= it <= 290

// A finger that's up comes down here. One that's down slides here, or else lifts.
data Step { finger: Finger, x: Pixel, y: Pixel, lifts: Bool }
type Steps = List<Step> where it.size <= 4

fn take_steps(tab: BrowserTab, later: [Step]) {
  var down: List<Int> = [1, 2]
  for step in later {
    (x, y) = (F64(step.x), F64(step.y))
    if not down.has(step.finger) {
      tab.finger_down(css(".stage"), x, y, finger: step.finger)
      down.push(step.finger)
    } else if step.lifts and down.size > 1 {
      tab.finger_up(finger: step.finger)
      down.retain(finger => finger != step.finger)
    } else {
      tab.finger_move(css(".stage"), x, y, finger: step.finger)
    }
  }

  for finger in down { tab.finger_up(finger: finger) }
}

// With no tool, a part is being drawn. The first finger may have slid before the second lands.
test "once a second finger is down, nothing changes until they've all lifted" (
  tool: Tool?,
  places: (Place, Place),
  slid_to: Place?,
  later: Steps,
) {
  set_time_limit(180s)
  tab = open_hanger_by_touch()
  tab.click(tool.map(it => "{it.label} tool") else "Draw a part")
  touch_at(tab, places.0.at)
  if slid_to is some(place) { slide_to(tab, place.at) }
  touch_at(tab, places.1.at, finger: 2)
  take_steps(tab, later)
  expect is_unchanged(tab) and tab.stored(:local, "sketch") is none
}

test "with every tool, a pinch zooms wherever it starts, even if one finger has begun to slide" {
  set_time_limit(180s)
  tab = open_hanger_by_touch()
  tab.click(each(Tool.all.map(it => "{it.label} tool") + ["Draw a part"]))
  for place in [Place.beside, :edge, :inside] {
    touch_at(tab, place.at)
    slide_to(tab, (place.at.0 - 15.0, place.at.1))
    touch_at(tab, (200.0, 140.0), finger: 2)
    slide_to(tab, (260.0, 200.0), finger: 2)
    lift_both(tab)
    expect is_unchanged(tab) and zoom_of(tab) > 1.5
    tab.click("Show all")
  }
}

test "one finger pans from the bare plate, and a double tap zooms there but not on a piece" {
  tab = open_hanger_by_touch()
  for _ in 0..2 { tap_at(tab, 80.0, 96.0) }
  expect zoom_of(tab) == 1.0
  for zoom in [2.0, 4.0, 1.0, 2.0] {
    for _ in 0..2 { tap_at(tab, 160.0, 30.0) }
    expect zoom_of(tab).round_to(2) == zoom
  }

  before = tab.bounding_box(css("#board"))
  touch_at(tab, (160.0, 30.0))
  slide_to(tab, (180.0, 30.0))
  tab.finger_up()
  expect (tab.bounding_box(css("#board")).x - before.x - 45.0).abs() < 1.0 and is_unchanged(tab)
}
