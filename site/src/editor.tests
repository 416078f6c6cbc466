import test_tabs { css, open_tab }
import ./steps { click_at, complaint, drag, enter, point, press_at, selection, verdict }

with test_tabs

const lifts = "Fails: it can lift off stop 1"

test "dragging the clamp between the stops makes the bracket pass, as one step" {
  tab = open_tab("/")
  press_at(tab, 226.0, 116.0)
  point(tab, 200.0, 116.0)
  point(tab, 178.0, 114.0)
  expect verdict(tab) == "Passes"
  tab.pointer_up()
  expect selection(tab) == "Clamp at (176, 108)"

  // The first stop carries (14 * 96.6 - 38 * 25.9) / 90.
  expect tab.texts(css(".amount")) == ["4 N", "92 N", "26 N"]
  expect tab.texts(css(".cautions li"))
    == ["Stop 1 is barely pressed, so friction could keep the part off it."]
  tab.click("Undo")
  expect verdict(tab) == lifts and tab.is_disabled("Undo")
}

test "a drag that's interrupted changes nothing" {
  key = each("escape", "ctrl+z")
  tab = open_tab("/")
  press_at(tab, 226.0, 116.0)
  point(tab, 178.0, 114.0)
  tab.press(key)
  point(tab, 177.0, 114.0)
  tab.pointer_up()
  expect selection(tab) == "Clamp at (224, 108)" and tab.is_disabled("Undo")
}

test "a click selects a piece without moving it, and a click on the plate lets it go" {
  tab = open_tab("/")
  drag(tab, (100.0, 53.0), (101.0, 53.0))
  expect selection(tab) == "Stop 1 at (100, 56)" and tab.is_disabled("Undo")
  click_at(tab, 280.0, 200.0)
  expect selection(tab) == ""
}

test "a stop can't be dropped on another, and stays where it last had room" {
  tab = open_tab("/")
  press_at(tab, 100.0, 53.0)
  point(tab, 150.0, 53.0)
  point(tab, 189.0, 53.0)
  expect complaint(tab) == "Stop 1 would have no room, or no free hole within reach."
  tab.pointer_up()
  expect selection(tab) == "Stop 1 at (150, 56)"
}

test "a piece can be moved and removed with the keyboard" {
  tab = open_tab("/")
  tab.focus("Stop 2")
  tab.press("shift+right")
  tab.press("left")
  expect selection(tab) == "Stop 2 at (199, 56)"
  tab.press("delete")
  expect tab.texts(css(".on-bolt")) == ["1", "2", "C"] and verdict(tab) == "Not held yet"
  tab.press("delete")
  expect tab.texts(css(".on-bolt")) == ["1", "2", "C"]
}

test "a stop is only offered holes that no other stop has" {
  tab = open_tab("/")
  tab.focus("Stop 2")
  expect tab.value("Hole") == "J2"
  tab.focus("Stop 1")
  enter(tab, "From corner (mm)", "118")
  expect tab.texts(css(".inspector option")) == ["I2", "H3"]
  tab.type("Hole", "H3")
  expect tab.value("Hole") == "H3" and selection(tab) == "Stop 1 at (178, 56)"
}

test "with no lean, the clamp puts no load on the side stop" {
  tab = open_tab("/")
  tab.focus("Clamp")
  enter(tab, "From corner (mm)", "85")
  tab.type("Lean", "0")
  expect verdict(tab) == "Fails: it can lift off stop 3"
  expect tab.texts(css(".amount")) == ["17 N", "83 N", "no load"]
  expect tab.texts(css(".escape small")) == ["It's free to go right."]
  tab.reload()
  expect verdict(tab) == "Fails: it can lift off stop 3"
}

test "a bore can't be moved off the part" {
  tab = open_tab("/")
  tab.focus("P1")
  enter(tab, "X", "80")
  expect selection(tab) == "P1 at (80, 168)"
  enter(tab, "X", "30")
  expect complaint(tab) == "P1 is a bore, so it has to be at least 5 mm inside the part."
  expect tab.value("X") == "80"
}

test "the green shows where the selected piece makes the layout pass" {
  tab = open_tab("/")
  expect tab.texts(css(".guidance")) == ["The layout passes with the clamp anywhere on the green."]

  // At worst, the clamp's line reaches the side stop's at 0.5 + 38.5 * tan 17 = 12.3 to its right,
  // which has to be under 189.5.
  expect tab.attribute(css(".good:first-of-type"), "d") == "M 177.4 108 L 173.6 108"

  // The second stop has to be beyond where that line could be now, at 236.3, by half a millimeter.
  tab.focus("Stop 2")
  expect tab.texts(css(".guidance")) == ["The layout passes with stop 2 anywhere on the green."]
  expect tab.attribute(css(".good:first-of-type"), "d") == "M 236.6 56 L 240.4 56"
  drag(tab, (190.0, 53.0), (237.0, 53.0))
  expect verdict(tab) == "Passes"
}
