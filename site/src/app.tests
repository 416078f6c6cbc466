import test_tabs { BrowserTab, css, open_tab }
import ./steps { open_example }

with test_tabs

test "the page opens with a bracket, three stops and a clamp" {
  tab = open_tab("/")
  expect steps.part_path(tab).starts_with("M 60 56 L 244 56 L 260 72")
  expect tab.texts(css(".on-bolt")) == ["1", "2", "3", "C"]
  expect tab.texts(css(".probe")) == ["P1", "P2", "P3", "P4"]
  expect tab.count(css(".rough")) == 2
}

fn motion_style(tab: BrowserTab) -> Text { tab.attribute(css(".displaced"), "style") else "" }

test "the bracket is shown tipping off its first stop" {
  tab = open_tab("/")
  expect tab.texts(css(".verdict h2")) == ["Fails: it can lift off stop 1"]
  expect tab.texts(css(".escape small")) == ["The clamp drives it clockwise about (190, 146)."]
  expect tab.attribute(css(".pivot"), "cx") == "190" and tab.attribute(css(".pivot"), "cy") == "146"

  // The corner at (60, 56) is 158 from the pivot, so a turn of 3.26 degrees moves it by 9.
  expect motion_style(tab).contains("--turn: -3.26deg")

  // The clamp is at (224, 108), and pushes 25.9 N left and 96.6 N down. Its moment about the pivot
  // is 34 * 96.6 + 38 * 25.9, and the first stop's lever is 90.
  expect tab.texts(css(".amount")) == ["would pull 47 N", "144 N", "26 N"]
  tab.type("Clamp force (N)", "250")
  tab.press("enter")
  expect tab.texts(css(".amount")) == ["would pull 119 N", "360 N", "65 N"]
}

test "the other examples turn, slide and pass" {
  tab = open_tab("/")
  open_example(tab, "Frame gusset, which turns")
  expect tab.texts(css(".verdict h2")) == ["Fails: it can turn"]
  expect tab.texts(css(".escape small"))
    == ["The clamp drives it counterclockwise about (160, 68)."]
  expect tab.count(css(".load")) == 0

  open_example(tab, "Damper yoke, which slides")
  expect tab.texts(css(".verdict h2")) == ["Fails: it can slide"]
  expect tab.texts(css(".escape small")) == ["The clamp drives it left."]
  expect motion_style(tab).contains("--across: -9px") and motion_style(tab).contains("--turn: 0deg")

  open_example(tab, "Exhaust hanger, which passes")
  expect tab.texts(css(".verdict h2")) == ["Passes"]
  expect tab.count(css(".displaced")) == 0 and tab.count(css(".force")) == 4
}

test "the motion can be paused" {
  tab = open_tab("/")
  expect tab.count(css(".escaping")) == 1
  tab.click("Pause")
  expect tab.count(css(".escaping")) == 0
  tab.click("Play")
  expect tab.count(css(".escaping")) == 1
}

test "a change can be undone and redone, and is still there after a reload" {
  tab = open_tab("/")
  expect tab.is_disabled("Undo")
  open_example(tab, "Frame gusset, which turns")
  tab.click("Undo")
  expect tab.value("Part name") == "Alternator bracket"
  tab.click("Redo")
  tab.reload()
  expect tab.value("Part name") == "Frame gusset"
}

test "Undo can't erase what another tab has done" {
  (tab, other) = (open_tab("/"), open_tab("/"))
  open_example(tab, "Frame gusset, which turns")
  open_example(other, "Damper yoke, which slides")
  expect tab.value("Part name") == "Damper yoke" and tab.is_disabled("Undo")
}

test "the help lists the keys" {
  tab = open_tab("/")
  tab.click("Help")
  expect tab.is_visible("Place stops")
  tab.click("Close")
  expect not tab.is_visible("Place stops")
}

// A touch screen's controls are larger, and with those the top bar doesn't fit at this width.
test "with a mouse, no screen is too wide for a window of 360 px" {
  set_time_limit(120s)
  tab = open_tab("/")
  tab.resize(360, 740)
  tab.focus("Clamp")
  for control in ["Hold", "Dirt", "Suggestions", "Datum tool", "Measure tool", "Draw a part"] {
    tab.click(control)
    expect not tab.overflows_horizontally(css("html"))
  }
}

test "the plate keeps its size when a piece is selected" {
  set_time_limit(120s)
  tab = if each(false, true) { steps.open_by_touch() } else { open_tab("/") }
  piece = each("Clamp", "P1", "P3")
  for width in [970, 1200, 1260, 1270, 1320] {
    tab.resize(width, 700)
    before = tab.bounding_box(css("#board"))
    tab.focus(piece)
    expect tab.bounding_box(css("#board")) == before
    tab.press("escape")
    tab.focus("Part name")
  }
}

test "a job isn't lost by looking at an example, and then reloading" {
  tab = open_tab("/")
  steps.enter(tab, "Part name", "AB-114")
  open_example(tab, "Frame gusset, which turns")
  tab.reload()
  tab.click("Earlier jobs")
  tab.click("AB-114")
  expect tab.value("Part name") == "AB-114"
}

test "it says so if the saved job can't be read" {
  tab = test_tabs.open_blank_tab()
  tab.store(:local, "job", `{"name":"AB-114"}`)
  tab.visit("/")
  expect tab.is_visible(
    "The job that was saved in this browser couldn't be read, so this is an example."
  )
}

test "the help explains datums, tolerances and kept pieces, and opens at its top on a phone" {
  tab = open_tab("/")
  tab.resize(360, 740)
  tab.click("Help")
  expect tab.texts(css(".help h3"))
    == ["Datums", "Tolerances", "Keeping a stop or the clamp", "Keys"]
  expect tab.bounding_box(css(".help h2")).y > 0.0
}

test "only the latest 200 steps can be undone" {
  set_time_limit(180s)
  tab = open_tab("/")
  for force in 101..=301 { steps.enter(tab, "Clamp force (N)", "{force}") }
  for _ in 0..200 { tab.click("Undo") }
  expect tab.is_disabled("Undo") and tab.value("Clamp force (N)") == "101"
}

test "the example in README.md runs as shown" {
  set_time_limit(120s)
  tab = open_tab("/")
  expect steps.verdict(tab) == "Fails: it can lift off stop 1" and tab.count(css(".escaping")) == 1
  expect tab.texts(css(".amount"))[0] == "would pull 47 N"

  steps.click_at(tab, 226.0, 116.0)
  steps.enter(tab, "From corner (mm)", "84")
  expect steps.selection(tab) == "Clamp at (176, 108)"
  expect tab.attribute(css(".good:first-of-type"), "d") == "M 177.4 108 L 173.6 108"
  expect steps.verdict(tab) == "Passes" and tab.texts(css(".amount")) == ["4 N", "92 N", "26 N"]
  expect tab.has_text(css(".cautions"), "Stop 1 is barely pressed")

  tab.click("Suggestions")
  expect tab.texts(css(".gain"))[..2] == ["Worst shift 112.7 µm", "Worst shift 68.9 µm"]
  tab.click("Use layout 1")
  expect tab.count(css(".cautions")) == 0

  tab.click("Setup sheet")
  expect tab.texts(css(".stamp strong")) == ["Passes."] and tab.is_visible("Print")
  expect tab.texts(css(".setup-sheet li strong"))[..4] == ["N4", "M7", "G11", "F2"]
}
