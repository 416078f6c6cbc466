import json
import test_tabs { BrowserTab, css, open_tab }
import ./rules/hardware { Probe }
import ./rules/job { Example, Job }
import ./rules/outline { Corner, Outline }
import ./rules/plan { Plan }
import ./rules/plate { Point }
import ./rules/shapes
import ./rules/vector { Vector }
import ./steps { open_suggestions, verdict }

with test_tabs

test "each suggestion passes with no cautions, and has the figures that it was offered with" {
  set_time_limit(120s)
  tab = open_suggestions()
  expect tab.texts(css(".present .gain")) == ["Worst shift 112.7 µm"]
  (gains, notes) = (tab.texts(css(".suggestion .gain")), tab.texts(css(".suggestion small")))
  expect gains.size == 3
  for index, gain in gains {
    tab.click("Use layout {index + 1}")
    expect verdict(tab) == "Passes" and tab.count(css(".cautions")) == 0
    expect tab.texts(css(".present .gain")) == [gain]
    expect tab.texts(css(".suggestion[aria-pressed=true] strong")) == ["Layout {index + 1}"]
  }

  tab.click("Hold")
  expect notes[5] == "Loads of {tab.texts(css(".amount")).join(", ")}"
  tab.click("Setup sheet")
  expect notes[4] == "Stops in {tab.texts(css(".setup-sheet li strong"))[..3].join(", ")}"
}

test "the clamp stays put if it's asked to" {
  set_time_limit(120s)
  tab = open_suggestions()
  tab.click("Keep the clamp where it is")
  tab.click("Use layout 1")
  tab.focus("Clamp")
  expect verdict(tab) == "Passes" and steps.selection(tab) == "Clamp at (224, 108)"
}

test "the suggestions follow the rough marks, until there are none to make" {
  set_time_limit(120s)
  tab = open_tab("/")
  steps.open_example(tab, "Frame gusset, which turns")
  tab.click("Suggestions")
  expect tab.count(css(".suggestion")) == 3
  tab.click("Rough tool")
  tab.press_in("Rough from (70, 60) to (250, 60)", "space")
  expect tab.count(css(".suggestion")) == 2
  tab.press_in("Rough from (250, 60) to (160, 180)", "space")
  expect tab.count(css(".suggestion")) == 0 and tab.has_text(css(".alert"), "No layout was found.")
}

// A gear of 15 teeth has as many corners and points as a part can.
fn gear() -> Job {
  corners = List.filled_by(60, index => {
    (angle, radius) = (F64(index * 6).to_radians(), if index % 4 < 2 { 92.0 } else { 70.0 })
    Corner {
      at: Vector { x: 160.0 + radius * angle.cos(), y: 120.0 + radius * angle.sin() }.snapped(),
    }
  })

  probes = List.filled_by(12, index => Probe.bore(Point {
    x: 130 + index % 4 * 20,
    y: 100 + index / 4 * 20,
  }))

  Job { name: "Gear", plan: Plan(Outline(corners), probes: probes) }
}

test "the largest part gets suggestions, and green for its pieces" {
  set_time_limit(180s)
  tab = open_tab("/")
  tab.store(:local, "job", json.encode(gear()))
  tab.click("Suggestions")
  tab.click("Use layout 1")
  expect tab.value("Part name") == "Gear" and verdict(tab) == "Passes"
  for stop in 1..=3 {
    tab.click("Keep stop {stop} where it is")
    expect tab.count(css(".suggestion")) == if stop < 3 { 3 } else { 1 }
  }

  tab.click("Hold")
  tab.focus("Stop 1")
  expect tab.count(css(".good")) > 0
  tab.focus("Clamp")
  tab.click("Remove")
  tab.click("Clamp tool")
  expect tab.count(css(".good")) > 0
}

test "the clamp is moved unless it's asked to stay" {
  set_time_limit(120s)
  tab = open_suggestions()
  tab.click("Use layout 1")
  tab.focus("Clamp")
  expect verdict(tab) == "Passes" and steps.selection(tab) != "Clamp at (224, 108)"
}

test "a suggestion says so if the clamp that's kept is in the probe's way" {
  set_time_limit(120s)
  tab = open_tab("/")
  tab.click("Measure tool")
  steps.click_at(tab, 224.0, 100.0)
  tab.click("Suggestions")
  expect tab.count(css(".suggestion")) > 0 and tab.count(css(".suggestion .warning")) == 0
  tab.click("Keep the clamp where it is")
  expect tab.texts(css(".suggestion .warning")).first() == "It has a caution."
}

test "a suggestion's light loads aren't shown as zero" {
  set_time_limit(120s)
  tab = open_tab("/")
  steps.enter(tab, "Clamp force (N)", "1")
  tab.click("Suggestions")
  expect tab.texts(css(".suggestion small"))[1] == "Loads of under 1 N, under 1 N, under 1 N"
}

fn open_bracket_on_datums() -> BrowserTab {
  open_suggestions(shapes.lettered(Example.bracket.job().plan, a: [0], b: [8]))
}

test "a datum whose edges are all rough is named as the reason for finding nothing" {
  set_time_limit(120s)
  tab = open_bracket_on_datums()
  tab.click("Use layout 1")
  expect verdict(tab) == "Passes" and tab.count(css(".suggestion")) == 1
  tab.click("Rough tool")
  tab.press_in("Rough from (60, 196) to (60, 56)", "space")
  expect tab.count(css(".suggestion")) == 0 and verdict(tab) == "Passes"
  expect tab.texts(css(".topic .alert")) == [
    "No layout was found. Every edge of datum B is rough, and no stop is suggested on a rough edge.",
  ]
  tab.press_in("Rough from (60, 56) to (244, 56)", "space")
  expect tab.has_text(css(".topic .alert"), "Every edge of datums A and B is rough")
}

test "with a tolerance, a suggestion shows its highest Used figure, and says if that's over" {
  set_time_limit(120s)
  tab = open_bracket_on_datums()
  expect tab.count(css(".used")) == 0
  tab.focus("P3")
  steps.enter(tab, "Tolerance (µm)", "220")

  // P3's worst shift is 81.1 µm as the bracket opens, and can't be less than the speck.
  expect tab.texts(css(".present .used")) == ["Highest Used 37%"]
  expect tab.texts(css(".suggestion .used")) == ["Highest Used 23%"]
  expect tab.count(css(".suggestion .warning")) == 0
  tab.click("Use layout 1")
  expect verdict(tab) == "Passes" and tab.count(css(".cautions")) == 0
  expect tab.texts(css(".present .used")) == ["Highest Used 23%"]

  tab.click("Dirt")
  steps.enter(tab, "Speck (µm)", "100")
  tab.click("Suggestions")
  expect tab.count(css(".suggestion .used.over")) == 1 and tab.is_visible("It has a caution.")
}

test "the search goes by the job's own speck" {
  set_time_limit(120s)
  tab = open_tab("/")
  tab.focus("P3")
  steps.enter(tab, "Tolerance (µm)", "220")
  tab.click("Dirt")
  steps.enter(tab, "Speck (µm)", "5")
  tab.click("Suggestions")
  expect tab.texts(css(".suggestion small")).filter(note => note.starts_with("Stops in"))
    == ["Stops in J2, G11, C4", "Stops in N3, F11, C4", "Stops in N4, I7, C9"]
  expect tab.texts(css(".suggestion .gain"))
    == ["Worst shift 8.6 µm", "Worst shift 11.2 µm", "Worst shift 12.4 µm"]
  expect tab.texts(css(".suggestion .used")) == List.filled(3, "Highest Used 2%")
}
