// One finger on the plate does what a mouse would.
import json
import test_tabs { BrowserTab, css, wait }
import ./editor { Tool }
import ./rules/job { Example, Job }
import ./rules/plate { Point }
import ./rules/reshaping
import ./rules/vector { Vector }
import ./steps { click_at, open_hanger_by_touch, saved_job, selection, tap_at }

with test_tabs

const tolerance = "Tolerance (µm)"

// The field is tapped first, as it would be to bring up the keyboard.
fn type_in(tab: BrowserTab, field: Str, text: Str) {
  tab.tap(field)
  tab.type(field, text)
}

test "what's typed with no Enter is kept when the next tap is on the plate" {
  set_time_limit(120s)
  tab = open_hanger_by_touch(each(390, 1200))
  tap_at(tab, 80.0, 96.0)
  type_in(tab, tolerance, "100")
  tap_at(tab, 242.0, 146.0)
  expect selection(tab) == "P2 at (242, 146)" and tab.value(tolerance) == ""
  expect tab.texts(css(".cautions li"))
    == ["Dirt uses 71% of the tolerance of P1, and may use 25% at most."]

  type_in(tab, "Name", "Big bore")
  tap_at(tab, 68.0, 67.0)
  type_in(tab, "From corner (mm)", "20")
  tap_at(tab, 290.0, 30.0)
  expect selection(tab) == ""
  expect saved_job(tab).plan.callouts.map(it => (it.name, it.tolerance))
    == [("", some(100)), ("Big bore", none), ("", none)]
  tap_at(tab, 72.0, 67.0)
  expect selection(tab) == "Stop 1 at (72, 70)"
}

// The same page twice, for a finger and for a mouse. Each step is taken on both.
data Pair { finger: BrowserTab, mouse: BrowserTab }

fn Pair.new(width: Int) -> Pair {
  mouse = steps.open_saved(Example.hanger.job().plan)
  steps.enter(mouse, "Part name", "Exhaust hanger")
  mouse.resize(width, 800)
  Pair { finger: open_hanger_by_touch(width), mouse }
}

fn Pair.click(self, control: Str) {
  @finger.tap(control)
  @mouse.click(control)
}

fn Pair.press_at(self, at: (F64, F64)) {
  tap_at(@finger, at.0, at.1)
  click_at(@mouse, at.0, at.1)

  // Two quick presses on the bare plate would zoom it.
  wait(1s)
}

fn Pair.type(self, field: Str, text: Str) {
  type_in(@finger, field, text)
  @mouse.type(field, text)
}

// The job, what's selected, and any refusal.
fn outcome(tab: BrowserTab) -> (Job, Text, Text, Bool) {
  (saved_job(tab), selection(tab), steps.complaint(tab), tab.has_text(css("body"), "whole number"))
}

// What's clicked first, and then where the plate is pressed to bring up the fields.
const screens: List<(Text, (F64, F64))> = [
  ("Hold", (68.0, 67.0)), ("Dirt", (212.0, 174.0)), ("Hold", (80.0, 96.0)),
  ("Measure tool", (272.0, 146.0)), ("Outline tool", (222.0, 120.0)),
  ("Draw a part", (100.0, 100.0)),
]

test "in every field, a tap on the plate accepts or refuses an entry just as a click does" {
  set_time_limit(300s)
  ((control, at), is_valid) = (each(screens), each(true, false))
  pair = Pair(1200)
  pair.click(control)
  pair.press_at(at)
  fields = pair.mouse.texts(css("label:has(> input:not([type]))")) + ["Part name"]
  expect fields.size >= 3
  for index, field in fields {
    if pair.mouse.is_disabled(field) { continue }
    next = (pair.mouse.value(field).to_int() else 99) + 1
    pair.type(field, if is_valid { "{next}" } else { "ten" })

    // These are on another piece and on the bare plate.
    pair.press_at(if index % 2 == 0 { (242.0, 146.0) } else { (290.0, 30.0) })
    expect outcome(pair.finger) == outcome(pair.mouse)
    pair.press_at(at)
  }
}

test "with every tool, and while drawing, a finger's drag does what a mouse's does" {
  set_time_limit(300s)
  pair = Pair(1200)
  pair.click(each(Tool.all.map(tool => "{tool.label} tool") + ["Draw a part"]))
  for (from, to) in [((130.0, 70.0), (140.0, 60.0)), ((80.0, 96.0), (95.0, 100.0))] {
    steps.touch_at(pair.finger, from)
    steps.slide_to(pair.finger, to)
    pair.finger.finger_up()
    steps.drag(pair.mouse, from, to)
    expect outcome(pair.finger) == outcome(pair.mouse)
    expect pair.finger.stored(:local, "sketch") == pair.mouse.stored(:local, "sketch")
  }
}

test "a drag keeps what was typed as a step of its own, and a pinch leaves it in its field" {
  tab = open_hanger_by_touch()
  tap_at(tab, 80.0, 96.0)
  type_in(tab, tolerance, "100")
  steps.touch_at(tab, (140.0, 80.0))
  steps.touch_at(tab, (190.0, 125.0), finger: 2)
  steps.slide_to(tab, (195.0, 130.0), finger: 2)
  tab.finger_up()
  tab.finger_up(finger: 2)
  expect tab.is_focused(tolerance) and tab.value(tolerance) == "100" and tab.is_disabled("Undo")

  steps.touch_at(tab, (242.0, 146.0))
  steps.slide_to(tab, (222.0, 146.0))
  tab.finger_up()
  expect selection(tab) == "P2 at (222, 146)"
  tab.click("Undo")
  expect selection(tab) == "P2 at (242, 146)" and saved_job(tab).plan.callouts[0].tolerance == 100
}

test "a point that's added beside another is selected, and gets the tolerance" {
  set_time_limit(120s)
  tab = open_hanger_by_touch(each(390, 1200))
  tap_at(tab, 80.0, 96.0)
  steps.enter(tab, tolerance, "300")
  tab.tap("Measure tool")
  tap_at(tab, 88.0, 96.0)
  expect selection(tab) == "P4 at (88, 96)"
  steps.enter(tab, tolerance, "1000")
  expect saved_job(tab).plan.callouts.map(it => it.tolerance) == [some(300), none, none, some(1000)]
}

// A tool, a piece of the hanger, the way to go from it, and what a tap there makes.
const neighbors: List<(Text, Vector, Vector, Text)> = [
  ("Measure tool", Vector { x: 80.0, y: 96.0 }, Vector { x: 1.0 }, "P4"),
  ("Measure tool", Vector { x: 68.0, y: 70.0 }, Vector { x: 1.0 }, "P4"),
  ("Measure tool", Vector { x: 212.0, y: 172.0 }, Vector { x: 1.0 }, "P4"),
  ("Stop tool", Vector { x: 268.0, y: 146.0 }, Vector { y: 1.0 }, "Stop 3"),
  ("Clamp tool", Vector { x: 268.0, y: 146.0 }, Vector { y: -1.0 }, "Clamp"),
]

test "whatever a finger adds is what's selected, however near another piece is" {
  set_time_limit(300s)
  (width, (tool, beside, way, name)) = (each(390, 1200), each(neighbors))
  tab = open_hanger_by_touch(width)
  tap_at(tab, 49.0, 96.0)
  tab.tap("Remove")
  before = saved_job(tab)
  for distance in 7..=16 by 3 {
    at = beside + way * F64(distance)
    tab.tap(tool)
    tap_at(tab, at.x, at.y)
    expect selection(tab).starts_with(name)
    if saved_job(tab) != before { tab.tap("Undo") }
  }
}

test "a finger picks up the nearer of two points, or of two corners" {
  set_time_limit(300s)
  (width, gap) = (each(390, 1200), each(6, 10))
  bare = Example.hanger.job().plan.with_probe(3, :bore(Point { x: 80 + gap, y: 96 }))
  near = reshaping.with_corner_added(bare, 6, Vector { x: F64(52 + gap), y: 122.0 })
  tab = open_hanger_by_touch(width)
  tab.store(:local, "job", json.encode(Job { name: "Crowded", plan: near }))
  for (tool, x, y, names) in [
    ("Move tool", 80.0, 96.0, ["P1", "P4"]),
    ("Outline tool", 52.0, 122.0, ["Corner 9", "Corner 8"]),
  ] {
    tab.tap(tool)
    for part in [0.0, 0.7, 0.3, 1.0] {
      tap_at(tab, x + part * F64(gap), y)
      expect selection(tab).starts_with(names[if part < 0.5 { 0 } else { 1 }])
    }
  }
}
