import test_tabs { css, open_tab }
import ./rules/plate { Point }
import ./rules/shapes
import ./steps { open_saved, verdict }

with test_tabs

const slightly_off = "This is for a setting that is slightly off. The loads are those as drawn."

test "a saved layout that's too close shows its drawn loads, and how it could move once it's set" {
  tab = open_saved(shapes.block_on_close_stops().with_probe(0, :bore(Point { x: 160, y: 120 })))
  expect tab.texts(css(".verdict.failed :is(h2, p)")) == [
    "Fails: too close to the limit",
    "A small error in setting up would let the part move. Move or lean the clamp, or spread the stops.",
  ]

  expect tab.texts(css(".amount")) == ["12 N", "82 N", "34 N"]
  expect tab.texts(css(".escape strong")) == ["Lifts off stop 1"] and tab.is_visible(slightly_off)
  expect tab.count(css(".escaping")) == 1 and tab.attribute(css(".gap"), "cx") == "140"
  tab.click("Dirt")
  expect tab.has_text(css(".topic"), "which this layout may not do once it's set up.")
  tab.click("Setup sheet")
  expect tab.texts(css(".stamp p")) == ["Do not use this layout. Fails: too close to the limit."]
}

test "a layout that fails as drawn doesn't blame the setting" {
  tab = open_tab("/")
  expect verdict(tab) == "Fails: it can lift off stop 1" and not tab.is_visible(slightly_off)
}

test "Aim mends a layout that's too close to the limit" {
  tab = open_saved(shapes.block_clamped_at(137, -20))
  expect verdict(tab) == "Fails: too close to the limit"
  tab.focus("Clamp")
  tab.click("Aim")
  expect verdict(tab) == "Passes" and not tab.is_visible(slightly_off)
}

test "a layout that's off its datums keeps its loads and shifts, lists no motion, and isn't to be used" {
  counts = "Datum A has 1 stop and needs 2. Datum B has 2 stops and needs 1."
  plan = shapes.block_clamped_at(160, -20).with_probe(0, :bore(Point { x: 205, y: 145 }))
  tab = open_saved(shapes.lettered(plan, a: [3], b: [0]))
  expect tab.texts(css(".verdict.failed :is(h2, p)")) == ["Fails: off its datums", counts]
  expect tab.texts(css(".amount")) == ["64 N", "30 N", "34 N"]
  expect tab.count(css(".escape")) == 0 and tab.count(css(".displaced")) == 0
  tab.click("Dirt")
  expect tab.texts(css(".shifts td")).last() == "70.7"
  expect tab.is_visible("These figures are for stops that are off the part's datums.")
  tab.click("Setup sheet")
  expect tab.texts(css(".stamp p")) == ["Do not use this layout. Fails: off its datums.", counts]
}
