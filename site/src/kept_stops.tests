// Keeping a stop where it is, under Suggestions.
import test_tabs { BrowserTab, css, open_tab }
import ./rules/hardware { Stop }
import ./rules/job { Example }
import ./rules/outline { Spot }
import ./rules/plan { Plan }
import ./rules/plate
import ./rules/shapes { block, lettered }
import ./steps { open_example, open_suggestions, selection, verdict }

with test_tabs

fn box_for(stop: Int) -> Text { "Keep stop {stop} where it is" }

fn toggle(tab: BrowserTab, stops: [Int]) {
  for stop in stops { tab.click(box_for(stop)) }
}

// Whether each stop's box is ticked, for the stops that have one.
fn ticks(tab: BrowserTab) -> List<Bool> {
  [1, 2, 3].filter(stop => tab.count(box_for(stop)) == 1).map(stop => tab.is_checked(box_for(stop)))
}

fn shifts(tab: BrowserTab) -> List<Text> { tab.texts(css(".suggestion .gain")) }

fn alert(tab: BrowserTab) -> Text { tab.texts(css(".topic .alert")).join("\n") }

// Such as "Stop 2 at (190, 56) in J2".
fn setting(tab: BrowserTab, piece: Str) -> Text {
  tab.focus(piece)
  "{selection(tab)} in {tab.value("Hole")}"
}

fn settings(tab: BrowserTab) -> List<Text> { [1, 2, 3].map(stop => setting(tab, "Stop {stop}")) }

// Uses each suggestion in turn, and gives the settings of its stops. There has to be at least one.
fn try_each(tab: BrowserTab) -> List<List<Text>> {
  count = tab.count(css(".suggestion"))
  expect 1 <= count <= 3
  List.filled_by(count, index => {
    tab.click("Use layout {index + 1}")
    expect verdict(tab) == "Passes"
    settings(tab)
  })
}

fn remove(tab: BrowserTab, piece: Str) {
  tab.focus(piece)
  tab.click("Remove")
}

// The block, with a stop at each of these edges, distances along them, and holes.
fn block_with(stops: [(Size, Size, Str)]) -> Plan {
  Plan(
    block(),
    stops.map(((edge, along, name)) => Stop {
      spot: Spot { edge, along },
      hole: plate.holes.first_where(hole => hole.name() == name) else panic("There's such a hole."),
    }),
  )
}

test "a stop that's kept is in every suggestion, until it's let go" {
  set_time_limit(120s)
  tab = open_tab("/")
  tab.click("Suggestions")
  usual: List<Text> = ["Worst shift 68.9 µm", "Worst shift 70.3 µm", "Worst shift 70.7 µm"]
  expect ticks(tab) == [false, false, false] and shifts(tab) == usual
  toggle(tab, [2])
  expect shifts(tab) != usual and tab.is_disabled("Undo")
  expect try_each(tab).all(stops => stops[1] == "Stop 2 at (190, 56) in J2")
  expect ticks(tab) == [false, true, false]
  toggle(tab, [2])
  expect shifts(tab) == usual
}

test "with all three stops kept, only the clamp changes" {
  set_time_limit(120s)
  tab = open_suggestions()
  (stops, clamp) = (settings(tab), setting(tab, "Clamp"))
  expect stops
    == ["Stop 1 at (100, 56) in E2", "Stop 2 at (190, 56) in J2", "Stop 3 at (60, 146) in B8"]
  toggle(tab, [1, 2, 3])
  expect shifts(tab) == ["Worst shift 112.7 µm"]
  expect try_each(tab) == [stops] and setting(tab, "Clamp") != clamp
  expect ticks(tab) == [true, true, true]

  tab.click("Undo")
  tab.click("Keep the clamp where it is")
  expect ticks(tab) == [true, true, true] and shifts(tab).is_empty()
  expect alert(tab)
    == "No layout was found. Every piece is kept, and they don't pass as they are. "
      + "Try letting stop 1, stop 2, stop 3 or the clamp move."
}

test "with the stop on datum B kept, the other two go on A" {
  set_time_limit(120s)
  tab = open_suggestions(lettered(Example.bracket.job().plan, a: [0], b: [8]))
  toggle(tab, [3])
  expect shifts(tab)[0].words().list()[2].to_float() is some(shift) and shift < 95.0
  for stops in try_each(tab) {
    expect stops[2] == "Stop 3 at (60, 146) in B8"
    expect stops[..2].all(stop => stop.contains(", 56)"))
  }
}

test "a kept stop 1 is still stop 1, though it's on datum B" {
  set_time_limit(120s)
  tab = open_suggestions(lettered(block_with([(3, 40, "D6")]), a: [0], b: [3]))
  expect ticks(tab) == [false] and tab.count(css(".topic input")) == 1
  toggle(tab, [1])
  for stops in try_each(tab) {
    expect stops[0] == "Stop 1 at (100, 120) in D6"
    expect stops[1..].all(stop => stop.contains(", 80)"))
  }

  expect ticks(tab) == [true, false, false]
}

test "the suggestions follow a kept stop to another hole, and to another place" {
  set_time_limit(120s)
  tab = open_suggestions(block_with([(0, 20, "G3")]))
  toggle(tab, [1])
  expect try_each(tab).all(stops => stops[0] == "Stop 1 at (120, 80) in G3")
  while not tab.is_disabled("Undo") { tab.click("Undo") }

  tab.focus("Stop 1")
  tab.type("Hole", "F4")
  expect ticks(tab) == [true]
  expect try_each(tab).all(stops => stops[0] == "Stop 1 at (120, 80) in F4")

  tab.focus("Stop 1")
  steps.enter(tab, "From corner (mm)", "23")
  expect ticks(tab) == [true, false, false]
  expect try_each(tab).all(stops => stops[0] == "Stop 1 at (123, 80) in F4")
}

test "three kept stops in a row have no layout, until one is let go" {
  set_time_limit(120s)
  tab = open_suggestions(block_with([(0, 20, "G3"), (0, 100, "K3"), (0, 60, "I3")]))
  kept: List<Text> = ["Stop 1 at (120, 80) in G3", "Stop 2 at (200, 80) in K3"]
  expect settings(tab) == kept + ["Stop 3 at (160, 80) in I3"]
  toggle(tab, [1, 2, 3])
  expect shifts(tab).is_empty() and alert(tab).starts_with("No layout was found.")
  expect alert(tab).ends_with("Try letting stop 1, stop 2 or stop 3 move.")
  toggle(tab, [3])
  for stops in try_each(tab) {
    expect stops[..2] == kept
    expect stops[2].contains("at (100, ") or stops[2].contains("at (220, ")
  }
}

test "removing a stop, or opening another job, clears the stops' ticks but not the clamp's" {
  set_time_limit(120s)
  tab = open_suggestions()
  toggle(tab, [2, 3])
  tab.click("Keep the clamp where it is")
  remove(tab, "Stop 1")
  expect ticks(tab) == [false, false]
  toggle(tab, [1])
  expect ticks(tab) == [true, false]
  open_example(tab, "Exhaust hanger, which passes")
  expect ticks(tab) == [false, false, false] and tab.is_checked("Keep the clamp where it is")
}

test "the ticks outlast other changes, and aren't saved" {
  set_time_limit(120s)
  tab = open_suggestions()
  saved = tab.stored(:local, "job")
  toggle(tab, [1, 3])
  expect tab.stored(:local, "job") == saved
  tab.click("Hold")
  remove(tab, "Clamp")
  remove(tab, "P1")
  tab.click("Suggestions")
  expect ticks(tab) == [true, false, true]
  tab.reload()
  tab.click("Suggestions")
  expect ticks(tab) == [false, false, false]
}

test "the clamp's tick outlasts the clamp, an undo and another tab's change" {
  set_time_limit(120s)
  (tab, box) = (open_suggestions(), "Keep the clamp where it is")
  tab.click(box)
  remove(tab, "Clamp")
  expect tab.count(box) == 0 and shifts(tab).size == 3
  tab.click("Undo")
  expect tab.is_checked(box)
  open_example(open_tab("/"), "Exhaust hanger, which passes")
  expect tab.value("Part name") == "Exhaust hanger" and tab.is_checked(box)
}

test "a job that another tab opens has no stop ticked" {
  set_time_limit(120s)
  (tab, other) = (open_suggestions(), open_tab("/"))
  toggle(tab, [2])
  open_example(other, "Exhaust hanger, which passes")
  expect tab.value("Part name") == "Exhaust hanger" and ticks(tab) == [false, false, false]
}

test "undoing or redoing a stop's removal, or the opening of a job, clears the ticks" {
  set_time_limit(120s)
  tab = open_suggestions()
  if each(true, false) {
    remove(tab, "Stop 1")
  } else {
    open_example(tab, "Exhaust hanger, which passes")
  }

  for button in ["Undo", "Redo"] {
    toggle(tab, [1])
    expect ticks(tab)[0]
    tab.click(button)
    expect ticks(tab).size >= 2 and not ticks(tab).has(true)
  }
}

test "undoing a suggestion leaves the ticks, unless it takes away a stop that's kept" {
  set_time_limit(120s)
  tab = open_suggestions()
  remove(tab, "Stop 3")
  toggle(tab, [2])
  tab.click("Use layout 1")
  tab.click("Undo")
  expect ticks(tab) == [false, true]
  tab.click("Redo")
  expect ticks(tab) == [false, true, false]
  toggle(tab, [3])
  tab.click("Undo")
  tab.click("Redo")
  expect ticks(tab) == [false, false, false]
}

test "a part that's newly drawn has no stop ticked" {
  set_time_limit(120s)
  tab = open_suggestions()
  toggle(tab, [1])
  steps.type_corners(tab, steps.triangle)
  tab.click("Finish outline")
  tab.click("Add a stop")
  expect ticks(tab) == [false]
}

test "a kept stop whose edge is marked as rough is named as the reason for finding nothing" {
  set_time_limit(120s)
  tab = open_suggestions()
  toggle(tab, [1, 3])
  expect not shifts(tab).is_empty()
  tab.click("Rough tool")
  tab.press_in("Rough from (60, 196) to (60, 56)", "space")
  expect shifts(tab).is_empty()
  expect alert(tab)
    == "No layout was found. Stop 3 touches a rough edge. "
      + "No suggestion has such a stop, even one that's kept. Try letting stop 1 or stop 3 move."
}

test "a finger ticks a box on a phone" {
  set_time_limit(120s)
  tab = steps.open_by_touch(360, 740)
  tab.tap("Suggestions")
  tab.tap(box_for(2))
  expect ticks(tab) == [false, true, false] and not tab.overflows_horizontally(css(".findings"))
  expect tab.bounding_boxes(css(".keep")).count(box => box.height >= 32.0) == 4
}
