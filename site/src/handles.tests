import test_tabs { BrowserTab, css, open_tab }
import ./rules/outline { Outline }
import ./rules/plan { Plan }
import ./rules/shapes
import ./steps { click_at, complaint, drag, enter, part_path, place_of, selection }

with test_tabs

fn open_outline_tool() -> BrowserTab {
  tab = open_tab("/")
  tab.click("Outline tool")
  tab
}

test "a dragged corner lines up with its neighbor, and the stops follow their edge" {
  tab = open_outline_tool()
  drag(tab, (60.0, 56.0), (40.0, 57.0))
  expect part_path(tab).starts_with("M 40 56 L 244 56")
  expect place_of(tab, "Stop 1") == "Stop 1 at (100, 56)"

  // The nearest spot to (60, 146) is 49 along the edge from (60, 196) to (40, 56).
  expect place_of(tab, "Stop 3") == "Stop 3 at (53, 147)"
}

test "pressing an edge adds a corner, which can be removed again" {
  tab = open_outline_tool()
  before = part_path(tab)
  drag(tab, (60.0, 100.0), (45.0, 100.0))
  expect selection(tab) == "Corner 10" and part_path(tab).contains("L 60 196 L 45 100 Z")
  tab.press("left")
  expect tab.value("X") == "44"
  tab.press("delete")
  expect part_path(tab) == before
}

test "a corner can't be put where the outline would cross itself" {
  tab = open_outline_tool()
  tab.focus("Corner 5")
  enter(tab, "Y", "30")
  expect complaint(tab) == "The outline can't cross itself, or come within 2 mm of itself."
  expect tab.value("Y") == "108" and tab.is_disabled("Undo")
  tab.click("Split the next edge")
  expect (selection(tab), tab.value("X"), tab.value("Y")) == ("Corner 6", "145", "133")
}

test "the whole part can be moved, with its pieces" {
  tab = open_outline_tool()
  drag(tab, (110.0, 90.0), (130.0, 100.0))
  expect part_path(tab).starts_with("M 80 66 L 264 66")
  expect place_of(tab, "P1") == "P1 at (110, 178)"
  expect place_of(tab, "Stop 2") == "Stop 2 at (210, 66)"
}

test "the part can't be moved so near the rim that a stop has no hole" {
  tab = open_outline_tool()
  drag(tab, (110.0, 90.0), (110.0, 30.0))
  expect complaint(tab) == "Stop 1 would have no room, or no free hole within reach."
  expect tab.is_disabled("Undo")
}

test "undoing a new corner lets go of it" {
  tab = open_outline_tool()
  click_at(tab, 60.0, 100.0)
  tab.click("Undo")
  expect selection(tab) == "" and tab.count(css(".corner")) == 9
}

test "a stop stays in the hole that was chosen for it when a far corner is dragged" {
  tab = steps.open_saved(shapes.block_with_chosen_hole())
  tab.click("Outline tool")
  drag(tab, (220.0, 160.0), (230.0, 165.0))
  expect part_path(tab) == "M 100 80 L 220 80 L 230 165 L 100 160 Z"
  expect tab.texts(css(".cautions li")) == ["Stop 1 blocks the probe's way to P1."]
  tab.click("Setup sheet")
  expect tab.texts(css(".setup-sheet li"))[0] == "Bolt stop 1 in hole G4."
}

test "a corner stays selected if it can't be removed, or its edge can't be split" {
  part = Outline(shapes.corners_at([(100, 100), (103, 100), (100, 140)]))
  tab = steps.open_saved(Plan(part))
  tab.click("Outline tool")
  tab.focus("Corner 1")
  tab.click(each("Remove", "Split the next edge"))
  expect complaint(tab) != "" and selection(tab) == "Corner 1" and tab.is_disabled("Undo")
}

test "Delete lets go of the whole part, unless a refusal to move it is showing" {
  tab = open_outline_tool()
  drag(tab, (110.0, 90.0), (110.0, 30.0))
  tab.press("delete")
  expect selection(tab) == "Whole part" and complaint(tab) != ""
  test_tabs.wait(7s)
  tab.press("delete")
  expect selection(tab) == "" and tab.is_disabled("Undo")
}
