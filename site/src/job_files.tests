import test_tabs { BrowserTab, css, open_tab }
import ./rules/shapes
import ./steps { open_example, verdict }

with test_tabs

fn open_file(tab: BrowserTab, text: Str) {
  tab.add_file("part.json", "application/json", text.bytes)
  tab.type(css("input[type=file]"), "part.json")
}

fn saved_text(tab: BrowserTab) -> Text {
  tab.click("Save as a file")
  (tab.downloads().last() else panic("It was saved.")).text()
}

test "a job that's saved as a file opens again, as a step that can be undone" {
  tab = open_tab("/")
  open_example(tab, "Exhaust hanger, which passes")
  text = saved_text(tab)
  expect tab.downloads()[0].name == "Exhaust hanger.fixture.json"
  open_example(tab, "Frame gusset, which turns")
  open_file(tab, text)
  expect tab.value("Part name") == "Exhaust hanger" and verdict(tab) == "Passes"
  tab.click("Undo")
  expect tab.value("Part name") == "Frame gusset"
}

test "a file that's damaged, or that breaks a rule, is refused" {
  (from, to) = each(
    (`"plan"`, `"plain`),
    (`"column":9,"row":1`, `"column":4,"row":1`),  // Two stops share a hole.
    (`"column":9,"row":1`, `"column":9,"row":3`),  // A bolt is under the part.
    (`"edge":8`, `"edge":9`),                      // There's no such edge.
    (`"x":170,"y":108`, `"x":170,"y":20`),         // The outline crosses itself.
  )

  tab = open_tab("/")
  text = saved_text(tab)
  expect text.contains(from)
  open_file(tab, text.replace(from, to))
  expect tab.is_visible("That file isn't a fixture that this page can open. Nothing was changed.")
  expect tab.is_disabled("Undo")
}

test "a file keeps the letters, the names and the tolerances, and so the figures" {
  tab = steps.open_saved(shapes.lettered(shapes.toleranced_block(), a: [0], b: [3]))
  tab.click("Dirt")
  (text, shown) = (saved_text(tab), tab.texts(css(".topic")))
  open_example(tab, "Frame gusset, which turns")
  open_file(tab, text)
  expect tab.texts(css(".topic")) == shown and verdict(tab) == "Passes"
  expect tab.texts(css(".used")) == ["25%", "24%"] and tab.is_visible("Pivot bore")
  tab.click("Datum tool")
  expect tab.count("Datum A from (100, 80) to (220, 80)") == 1
  expect tab.count("Datum B from (100, 160) to (100, 80)") == 1
}

test "a part whose name is blank is called Unnamed part, wherever it's named" {
  tab = open_tab("/")
  steps.enter(tab, "Part name", "  ")
  tab.click("Setup sheet")
  expect tab.texts(css(".setup-sheet h2")) == ["Unnamed part"]
  tab.click("Close")
  tab.click("Save as a file")
  expect tab.downloads().map(file => file.name) == ["Unnamed part.fixture.json"]
  open_example(tab, "Frame gusset, which turns")
  tab.click("Earlier jobs")
  expect tab.texts(test_tabs.role(:menuitem)) == ["Unnamed part"]
}
