import test_tabs { BrowserTab, css, open_tab }
import ./rules/shapes
import ./steps { enter, open_example }

with test_tabs

fn places(tab: BrowserTab) -> List<Text> {
  tab.texts(css(".places tbody td")).chunks(6).map(cells => cells.join(" | "))
}

test "the sheet gives each piece's hole, place, push and load" {
  tab = open_tab("/")
  tab.focus("Clamp")
  enter(tab, "From corner (mm)", "84")
  enter(tab, "Clamp force (N)", "200")
  enter(tab, "Part name", " AB-114 ")
  hole = tab.value("Hole")
  tab.click("Setup sheet")
  expect tab.texts(css(".setup-sheet h2")) == ["AB-114"]
  expect tab.texts(css(".stamp p")) == [
    "Passes. The clamp presses the part onto all three stops.",
    "Caution: Stop 1 is barely pressed, so friction could keep the part off it.",
  ]

  expect places(tab) == [
    "Stop 1 | E2 | 100.0 | 56.0 | 90° | 8 N",
    "Stop 2 | J2 | 190.0 | 56.0 | 90° | 185 N",
    "Stop 3 | B8 | 60.0 | 146.0 | 0° | 52 N",
    "Clamp | {hole} | 176.0 | 108.0 | 255° | 200 N",
    "P1 |  | 90.0 | 168.0 |  | ",
    "P2 |  | 232.0 | 82.0 |  | ",
    "P3 |  | 260.0 | 90.0 |  | ",
    "P4 |  | 82.0 | 196.0 |  | ",
  ]

  expect tab.texts(css(".setup-sheet li strong")) == ["E2", "J2", "B8", hole, "200 N"]
  expect tab.texts(css(".setup-sheet li"))[..3]
    == ["Bolt stop 1 in hole E2.", "Bolt stop 2 in hole J2.", "Bolt stop 3 in hole B8."]
  expect tab.texts(css(".setup-sheet .shifts tbody td"))[15..]
    == ["P4 edge", "+60.0", "−10.0", "0.0", "60.0"]
}

test "a layout that fails is stamped as not to be used" {
  tab = open_tab("/")
  open_example(tab, "Damper yoke, which slides")
  tab.press("ctrl+p")
  expect tab.texts(css(".stamp p")) == ["Do not use this layout. Fails: it can slide."]
  expect tab.count(css(".setup-sheet .shifts")) == 0
  tab.press("escape")
  expect tab.count(css(".setup-sheet")) == 0
}

test "a layout whose clamp rests on one stop alone fails, on the page and on the sheet" {
  tab = open_tab("/")
  tab.focus("Clamp")

  // This is at x = 190, straight across from the second stop.
  enter(tab, "From corner (mm)", "70")
  tab.type("Lean", "0")
  expect tab.texts(css(".amount")) == ["no load", "100 N", "no load"]
  expect tab.texts(css(".unpressed .dot")) == ["1", "3"]
  expect tab.texts(css(".verdict.failed h2")) == ["Fails: it can lift off stops 1 and 3"]
  tab.click("Setup sheet")
  expect tab.texts(css(".stamp p"))
    == ["Do not use this layout. Fails: it can lift off stops 1 and 3."]
}

test "a layout that's unfinished is stamped as not to be used" {
  tab = open_tab("/")
  open_example(tab, "Exhaust hanger, which passes")
  tab.focus("Clamp")
  tab.click("Remove")
  tab.click("Setup sheet")
  expect tab.texts(css(".stamp p")) == ["Do not use this layout. Not held yet."]
}

test "on paper there's only the sheet, and an example's fits on one page" {
  tab = open_tab("/")
  tab.click("Setup sheet")

  // This is the room inside the margins of both A4 and US Letter.
  tab.resize(710, 980)
  tab.set_printing(true)
  expect tab.is_visible("Places") and not tab.is_visible("Print") and not tab.is_visible("Examples")
  expect tab.bounding_box(css(".setup-sheet")).height <= 980.0
}

test "the sheet says how closely to set the pieces" {
  tab = open_tab("/")
  open_example(tab, "Exhaust hanger, which passes")
  expect steps.verdict(tab) == "Passes" and tab.texts(css(".amount")) == ["42 N", "40 N", "57 N"]
  tab.click("Setup sheet")
  expect tab.texts(css(".setup-sheet li"))[4]
    == "Swing and slide the arms to set each tip within 0.4 mm, and the clamp's push within 1°, of the figures below. Tighten them."
}

test "the sheet shows the letters, and says which datum each stop is on" {
  (on_b, third) = each((3, "B"), (1, "none"))
  tab = steps.open_saved(shapes.lettered(shapes.block_clamped_at(160, -20), a: [0], b: [on_b]))
  expect tab.texts(css(".board .datum")) == ["A", "B"]
  tab.click("Setup sheet")
  expect tab.texts(css(".setup-sheet .datum")) == ["A", "B"]
  expect tab.texts(css(".places th"))[2] == "Datum"
  expect tab.texts(css(".places tbody td")).chunks(7).map(cells => "{cells[0]}: {cells[2]}")
    == ["Stop 1: A", "Stop 2: A", "Stop 3: {third}", "Clamp: "]
}

test "the sheet gives each point's name, tolerance and Used, with its caution and the largest speck" {
  tab = steps.open_saved(shapes.toleranced_block(second: 280))
  tab.click("Setup sheet")
  expect tab.texts(css(".stamp p")) == [
    "Passes. The clamp presses the part onto all three stops.",
    "Caution: Dirt uses 26% of the tolerance of P2 (Pivot bore), and may use 25% at most.",
  ]

  cells = tab.texts(css(".setup-sheet .shifts tbody td"))
  expect cells[7] == "P2 bore Pivot bore" and cells[11..] == ["70.7", "±280", "26%"]
  expect tab.texts(css(".setup-sheet .allowance"))
    == ["The largest speck at which no point is over 25% of its tolerance is 49 µm."]
}

test "an example's sheet still fits on one page with a tolerance, and its caution" {
  tab = open_tab("/")
  tab.focus("P3")
  enter(tab, "Tolerance (µm)", "220")
  tab.click("Setup sheet")
  tab.resize(710, 980)
  tab.set_printing(true)
  expect tab.count(css(".stamp p")) == 2 and tab.bounding_box(css(".setup-sheet")).height <= 980.0
}
