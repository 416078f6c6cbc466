// Two fingers on the plate zoom and pan, and change nothing.
import random
import test_tabs { BrowserTab, css }
import ./editor { Tool }
import ./rules/job { Example }
import ./steps { open_hanger_by_touch, saved_job, slide_to, tap_at, touch_at }

with test_tabs

// The plate is as wide as the phone until it's zoomed.
fn zoom_of(tab: BrowserTab) -> F64 { tab.bounding_box(css("#board")).width / 390.0 }

fn is_unchanged(tab: BrowserTab) -> Bool {
  saved_job(tab) == Example.hanger.job() and tab.is_disabled("Undo")
}

fn lift_both(tab: BrowserTab) {
  tab.finger_up()
  tab.finger_up(finger: 2)
}

// The plate grows by half under the first finger, so the second has less far to go on it.
fn spread_to_twice(tab: BrowserTab) {
  touch_at(tab, (140.0, 80.0))
  touch_at(tab, (190.0, 125.0), finger: 2)
  slide_to(tab, (115.0, 57.5))
  slide_to(tab, (206.7, 140.0), finger: 2)
  lift_both(tab)
}

test "a pinch zooms in with every tool, and leaves the job as it was" {
  set_time_limit(120s)
  tab = open_hanger_by_touch()
  tab.click("{each(Tool.all).label} tool")
  spread_to_twice(tab)
  expect is_unchanged(tab)
  expect zoom_of(tab).to_fixed(1) == "2.0"
}

test "after a pinch, one tap with the Rough tool still marks an edge" {
  tab = open_hanger_by_touch()
  tab.click("Rough tool")
  spread_to_twice(tab)
  tap_at(tab, 140.0, 70.0)
  expect saved_job(tab).plan == Example.hanger.job().plan.with_rough_toggled(0)
}

test "while a part is being drawn, two fingers zoom and pan, and add no corner" {
  tab = open_hanger_by_touch()
  tab.click("Draw a part")
  tap_at(tab, 100.0, 100.0)
  tap_at(tab, 220.0, 100.0)
  spread_to_twice(tab)
  expect zoom_of(tab).to_fixed(1) == "2.0"

  // These places are in pixels.
  (before, stage) = (tab.bounding_box(css("#board")), css(".stage"))
  tab.finger_down(stage, 150.0, 80.0)
  tab.finger_down(stage, 150.0, 220.0, finger: 2)
  tab.finger_move(stage, 195.0, 80.0)
  tab.finger_move(stage, 195.0, 220.0, finger: 2)
  lift_both(tab)
  expect (tab.bounding_box(css("#board")).x - before.x - 45.0).abs() < 1.0
  expect tab.stored(:local, "sketch") == `[{"x":100,"y":100},{"x":220,"y":100}]`
}

// What a finger can land on, on the hanger.
table Place | at: (F64, F64) {
  plate     | (290.0, 30.0)
  beside    | (120.0, 58.0)
  edge      | (130.0, 70.0)
  inside    | (170.0, 105.0)
  corner    | (222.0, 120.0)
  point     | (80.0, 96.0)
  stop      | (52.0, 96.0)
  clamp     | (212.0, 172.0)
}

// Up to three fingers come down, slide and lift, with always one on the plate until the end.
fn wander(tab: BrowserTab, edit rng: random.Rng) {
  var down: List<Int> = [1, 2]
  for _ in 0..rng.below(5) {
    (finger, x, y) = (1 + rng.below(3), F64(10 + rng.below(370)), F64(10 + rng.below(280)))
    if not down.has(finger) {
      tab.finger_down(css(".stage"), x, y, finger: finger)
      down.push(finger)
    } else if down.size > 1 and rng.below(2) == 0 {
      tab.finger_up(finger: finger)
      down.retain(other => other != finger)
    } else {
      tab.finger_move(css(".stage"), x, y, finger: finger)
    }
  }

  for finger in down { tab.finger_up(finger: finger) }
}

const modes: List<Text> = Tool.all.map(tool => "{tool.label} tool") + ["Draw a part"]

test "once a second finger is down, nothing changes until they've all lifted" {
  set_time_limit(300s)
  (tab, mode) = (open_hanger_by_touch(), each(0..modes.size))
  tab.click(modes[mode])
  var rng = random.new(u32(mode))
  for first in Place.all {
    touch_at(tab, first.at)
    if rng.below(2) == 0 { slide_to(tab, Place.all[rng.below(Place.all.size)].at) }
    touch_at(tab, Place.all[rng.below(Place.all.size)].at, finger: 2)
    wander(tab, edit rng)
    expect is_unchanged(tab) and tab.stored(:local, "sketch") is none
    if zoom_of(tab) > 1.0 { tab.click("Show all") }
  }
}

test "with every tool, a pinch zooms wherever it starts, even if one finger has begun to slide" {
  set_time_limit(180s)
  tab = open_hanger_by_touch()
  tab.click(each(modes))
  for place in [Place.beside, :edge, :inside] {
    touch_at(tab, place.at)
    slide_to(tab, (place.at.0 - 15.0, place.at.1))
    touch_at(tab, (200.0, 140.0), finger: 2)
    slide_to(tab, (260.0, 200.0), finger: 2)
    lift_both(tab)
    expect is_unchanged(tab) and zoom_of(tab) > 1.5
    tab.click("Show all")
  }
}

test "one finger pans from the bare plate, and a double tap zooms there but not on a piece" {
  tab = open_hanger_by_touch()
  for _ in 0..2 { tap_at(tab, 80.0, 96.0) }
  expect zoom_of(tab) == 1.0
  for zoom in [2.0, 4.0, 1.0, 2.0] {
    for _ in 0..2 { tap_at(tab, 160.0, 30.0) }
    expect zoom_of(tab).round_to(2) == zoom
  }

  before = tab.bounding_box(css("#board"))
  touch_at(tab, (160.0, 30.0))
  slide_to(tab, (180.0, 30.0))
  tab.finger_up()
  expect (tab.bounding_box(css("#board")).x - before.x - 45.0).abs() < 1.0 and is_unchanged(tab)
}
