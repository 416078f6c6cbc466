import test_tabs { BrowserTab, css, open_tab }
import ./steps { click_at, complaint, part_path, verdict }

with test_tabs

fn start_drawing(corners: [(F64, F64)]) -> BrowserTab {
  tab = open_tab("/")
  tab.click("Draw a part")
  for (x, y) in corners { click_at(tab, x, y) }
  tab
}

test "a part is drawn corner by corner, and finished at its first corner" {
  tab = start_drawing([(101.0, 79.0), (100.0, 161.0), (219.0, 160.0), (220.0, 80.0), (102.0, 81.0)])
  expect part_path(tab) == "M 100 80 L 220 80 L 220 160 L 100 160 Z"
  expect verdict(tab) == "Not held yet"
    and tab.is_visible("Click an edge to put stop 1 against it.")
  tab.click("Undo")
  expect tab.value("Part name") == "Alternator bracket"
}

test "a part's corners can be typed" {
  tab = start_drawing([])
  for corner in steps.triangle {
    expect tab.is_disabled("Finish outline") and tab.is_disabled("Add corner")
    steps.type_corner(tab, corner)
  }

  tab.click("Finish outline")
  expect part_path(tab) == steps.triangle_path
}

test "a corner that would cross the outline is refused, and so is a crossing last edge" {
  tab = start_drawing([(100.0, 80.0), (200.0, 80.0), (200.0, 160.0), (150.0, 40.0)])
  expect complaint(tab) == "The outline can't cross itself, or come within 2 mm of itself."
  expect tab.count(css(".sketch-corner")) == 3
  click_at(tab, 260.0, 120.0)
  expect complaint(tab) == ""
  tab.click("Finish outline")
  expect complaint(tab) != "" and tab.count(css(".sketch-corner")) == 4
  tab.click("Undo")
  tab.click("Finish outline")
  expect part_path(tab) == "M 100 80 L 200 80 L 200 160 Z"
}

test "a double click makes one corner, and a sketch that's canceled changes nothing" {
  tab = start_drawing([(100.0, 80.0), (100.0, 80.0)])
  tab.press("escape")
  expect tab.count(css(".sketch-corner")) == 1
  tab.click("Cancel")
  expect part_path(tab).starts_with("M 60 56") and tab.is_disabled("Undo")
  tab.click("Draw a part")
  expect tab.count(css(".sketch-corner")) == 0
}

test "looking at an example doesn't throw away the corners drawn so far" {
  tab = start_drawing([(100.0, 80.0), (200.0, 80.0), (200.0, 160.0)])
  steps.open_example(tab, "Frame gusset, which turns")
  tab.click("Draw a part")
  expect tab.count(css(".sketch-corner")) == 3
}

fn next_corner(tab: BrowserTab) -> List<Text> { tab.texts(css(".board .on-plate")) }

test "the next corner is shown under the mouse, until that leaves the plate" {
  tab = start_drawing([])
  steps.point(tab, 101.0, 79.0)
  expect next_corner(tab) == ["(100, 80)"]
  tab.hover("Help")
  expect next_corner(tab).is_empty()
}

test "the next corner is shown as soon as a finger is down, and is added when it lifts" {
  tab = steps.open_hanger_by_touch()
  tab.click("Draw a part")
  steps.touch_at(tab, (101.0, 79.0))
  expect next_corner(tab) == ["(100, 80)"] and tab.count(css(".sketch-corner")) == 0
  tab.finger_up()
  expect tab.count(css(".sketch-corner")) == 1
}
