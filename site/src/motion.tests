import test_tabs { BrowserTab, css, open_tab }
import ./rules/outline { Spot }
import ./rules/plate { Point }
import ./rules/shapes
import ./steps { enter }

with test_tabs

fn attribute(tab: BrowserTab, selector: Str, name: Str) -> Text {
  tab.attribute(css(selector), name) else ""
}

test "each arm is drawn from its pin to its own hole" {
  tab = open_tab("/")
  arms = [1, 2, 3].map(number => attribute(tab, ".stop-{number} .arm", "d"))
  expect arms == ["M 100 53 L 90 30", "M 190 53 L 190 30", "M 57 146 L 30 150"]
}

test "the part is moved so that it turns about the pivot" {
  // The part's middle is 30 left of the pivot and 20 below it, and it turns by 9 over 158.
  style = attribute(open_tab("/"), ".displaced", "style")
  expect style.contains("transform-origin: 160px 126px")
  expect style.contains("--across: -1.14px") and style.contains("--up: 1.71px")
}

test "each stop's arrow is as long as its load" {
  tab = open_tab("/")
  tab.focus("Clamp")
  enter(tab, "From corner (mm)", "84")

  // The shares are 0.041, 0.925 and 0.259, and an arrow is 4 long plus 30 for each whole share.
  expect [1, 2, 3].map(number => attribute(tab, ".force.stop-{number}", "transform")) == [
    "translate(100 61.23) rotate(90)",
    "translate(190 87.75) rotate(90)",
    "translate(71.76 146) rotate(0)",
  ]
}

test "a speck on the side stop pushes the part, and its points, away from that stop" {
  tab = open_tab("/")
  tab.click("Dirt")
  tab.click("Speck on stop 3")
  expect attribute(tab, ".displaced", "style").contains("--across: 4px")
  expect attribute(tab, ".speck + .arrow", "transform") == "translate(102 168) rotate(0)"
}

test "the part only rocks both ways if it can, and never back through a stop" {
  tab = open_tab("/")
  tab.focus("Clamp")
  tab.click("Remove")
  expect tab.count(css(".escaping")) == 1 and tab.count(css(".rocking")) == 0
  tab.focus("Stop 3")
  tab.click("Remove")
  expect tab.count(css(".escaping")) == 0 and tab.count(css(".rocking")) == 1
}

test "no force arrow runs over a label, as the browser draws them" {
  // With no lean to speak of, each arrow fills its box. These labels would all be on one.
  plan = shapes.block_clamped_at(160, -3)
    .with_probe(0, :bore(Point { x: 120, y: 100 }))
    .with_probe(1, :bore(Point { x: 160, y: 145 }))
    .with_probe(2, :on_edge(Spot { edge: 0, along: 101 }))
    .with_probe(3, :on_edge(Spot { edge: 3, along: 40 }))
  tab = steps.open_saved(plan)
  (arrows, tags) = (tab.bounding_boxes(css(".force")), tab.bounding_boxes(css(".probe .tag")))
  expect arrows.size == 4 and tags.size == 4
  expect not tags.any(tag => arrows.any(arrow => arrow.overlaps(tag)))
}

test "a label that has to go far from its point is joined to it by a line" {
  // P11 is at (167, 114), with three arrows round it.
  tab = steps.open_saved(shapes.crowded(160001))
  expect attribute(tab, ".probe:nth-child(11 of .probe) .pointer", "d").starts_with("M 167 114 L")
  tab.focus("Clamp")
  tab.click("Remove")
  expect tab.count(css(".pointer")) == 0
}
