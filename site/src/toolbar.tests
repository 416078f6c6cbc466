import test_tabs { BrowserTab, css, open_tab, wait }
import ./rules/shapes
import ./steps { click_at, complaint, point, press_at, selection, verdict }

with test_tabs

fn remove_fixture(tab: BrowserTab) {
  for piece in ["Stop 3", "Stop 2", "Stop 1", "Clamp"] {
    tab.focus(piece)
    tab.click("Remove")
  }
}

fn open_bare_bracket() -> BrowserTab {
  tab = open_tab("/")
  remove_fixture(tab)
  tab
}

fn ways(tab: BrowserTab) -> List<Text> { tab.texts(css(".escape strong")) }

test "each stop takes away a freedom, and the clamp holds the part" {
  tab = open_bare_bracket()
  expect ways(tab) == ["Slides", "Slides", "Turns"]
  tab.click("Stop tool")
  click_at(tab, 80.0, 50.0)
  expect ways(tab) == ["Slides", "Turns"]
  expect tab.texts(css(".escape small"))
    == ["It's free to go left or right.", "It's free to go either way about (80, 56)."]
  click_at(tab, 220.0, 50.0)
  expect ways(tab) == ["Slides"] and tab.is_visible("Place 1 more stop against its edges.")
  click_at(tab, 55.0, 120.0)
  expect ways(tab) == ["Lifts off stop 1", "Lifts off stop 2", "Lifts off stop 3"]
  expect verdict(tab) == "Not held yet" and tab.attribute("Move tool", "aria-pressed") == "true"

  // Lifting off the second stop turns the part about the first one's line.
  tab.click(css(".escape:nth-of-type(2)"))
  expect tab.attribute(css(".pivot"), "cx") == "80" and tab.attribute(css(".gap"), "cx") == "220"

  tab.press("c")
  click_at(tab, 200.0, 112.0)
  expect verdict(tab) == "Passes" and selection(tab) == "Clamp at (200, 108)"
}

test "a fourth stop is refused" {
  tab = open_tab("/")
  tab.click("Stop tool")
  click_at(tab, 150.0, 50.0)
  expect complaint(tab) == "There are three stops already. Drag one to move it."
  expect tab.is_disabled("Undo")
}

test "Escape takes back a stop that's still being placed" {
  tab = open_bare_bracket()
  tab.click("Stop tool")
  press_at(tab, 80.0, 50.0)
  point(tab, 120.0, 50.0)
  expect selection(tab) == "Stop 1 at (120, 56)"
  tab.press("escape")
  tab.pointer_up()
  expect tab.count(css(".piece")) == 0
}

test "a stop on an edge that's marked as rough gets a caution" {
  tab = open_tab("/")
  tab.click("Rough tool")
  click_at(tab, 61.0, 100.0)
  expect tab.texts(css(".cautions li")) == ["Stop 3 is on a rough edge, so parts won't seat alike."]
  expect tab.count(css(".rough")) == 3
  tab.press_in("Rough from (60, 196) to (60, 56)", "space")
  expect tab.count(css(".cautions li")) == 0 and tab.count(css(".rough")) == 2
}

test "a point beside a stop gets a caution" {
  tab = open_tab("/")
  tab.click("Measure tool")
  click_at(tab, 105.0, 59.0)
  expect tab.texts(css(".cautions li")) == ["Stop 1 blocks the probe's way to P5."]
  click_at(tab, 130.0, 90.0)
  expect selection(tab) == "P6 at (130, 90)" and tab.value("X") == "130"
}

test "pieces can be added without a pointer" {
  tab = open_bare_bracket()
  tab.press("s")
  tab.click("Add a stop")
  tab.press("right")
  expect selection(tab) == "Stop 1 at (153, 56)"
  tab.press("c")
  tab.click("Add the clamp")
  tab.press("m")
  tab.click("Add a bore")
  expect selection(tab).starts_with("P5") and tab.texts(css(".on-bolt")) == ["1", "C"]
}

test "Add a stop passes over a place where the stop would block the probe" {
  tab = open_tab("/")
  steps.open_example(tab, "Frame gusset, which turns")
  remove_fixture(tab)

  // The middle of the longest edge is at x = 160, so its arm would have to swing toward one of
  // these.
  tab.click("Measure tool")
  click_at(tab, 149.0, 59.0)
  click_at(tab, 171.0, 59.0)
  tab.click("Stop tool")
  tab.click("Add a stop")
  expect selection(tab) == "Stop 1 at (205, 120)" and tab.count(css(".cautions li")) == 0
}

test "Aim leans the clamp until the layout passes" {
  tab = open_tab("/")
  tab.focus("Clamp")
  expect tab.is_disabled("Aim")
  steps.enter(tab, "From corner (mm)", "84")
  tab.type("Lean", "20")
  expect verdict(tab) != "Passes"
  tab.click("Aim")
  expect verdict(tab) == "Passes"
}

test "Add a stop fills the datums in turn, and says why if it can't" {
  plan = shapes.without_stops(shapes.lettered(shapes.block_clamped_at(160, -20), a: [0], b: [3]))
  tab = steps.open_saved(plan.with_rough_toggled(3))
  for place in ["Stop 1 at (115, 80)", "Stop 2 at (205, 80)", ""] {
    tab.press("s")
    tab.click("Add a stop")
    expect selection(tab) == place
  }

  expect complaint(tab) == "The next stop goes on datum B, but all its edges are rough."
  expect tab.texts(css(".on-bolt")) == ["1", "2", "C"]
  tab.click("Rough tool")
  tab.press_in("Rough from (100, 160) to (100, 80)", "space")
  tab.press("s")
  tab.click("Add a stop")
  expect selection(tab) == "Stop 3 at (100, 120)" and verdict(tab) == "Passes"
}

test "the tools fit the bench at every width" {
  tab = open_tab("/")
  for width in [320, 360, 640, 641, 961, 1057] {
    tab.resize(width, 800)
    expect not tab.overflows_horizontally(css(".toolbar"))
  }
}

test "a thirteenth point is refused, and the refusal goes after six seconds" {
  refusal = "A part can have up to 12 points to measure."
  tab = open_tab("/")
  for _ in 0..8 {
    tab.click("Measure tool")
    tab.click("Add a bore")
  }

  expect selection(tab).starts_with("P12 at")
  tab.click("Measure tool")
  tab.click("Add a bore")
  expect tab.count(css(".probe")) == 12 and complaint(tab) == refusal and selection(tab) == ""
  wait(5s)
  expect complaint(tab) == refusal
  wait(2s)
  expect complaint(tab) == ""
}

test "Escape takes back a rough mark while the mouse is still down" {
  tab = open_tab("/")
  tab.click("Rough tool")
  press_at(tab, 61.0, 100.0)
  expect tab.count(css(".rough")) == 3
  tab.press("escape")
  tab.pointer_up()
  expect tab.count(css(".rough")) == 2 and tab.is_disabled("Undo")
}
