import test_tabs { BrowserTab, css }
import ./rules/shapes { toleranced_block }
import ./steps { enter, open_saved }

with test_tabs

const tolerance = "Tolerance (µm)"

fn callout_of(tab: BrowserTab, point: Str) -> (Text, Text) {
  tab.focus(point)
  (tab.value("Name"), tab.value(tolerance))
}

test "a point's name and tolerance are each a step that's saved, and can be undone" {
  tab = open_saved(toleranced_block(first: none))
  expect callout_of(tab, "P1") == ("", "")
  enter(tab, "Name", " Top face ")
  enter(tab, tolerance, "5000")
  expect callout_of(tab, "P2") == ("Pivot bore", "300")
  tab.click("Undo")
  expect callout_of(tab, "P1") == ("Top face", "")
  tab.click("Redo")
  tab.reload()
  expect callout_of(tab, "P1") == ("Top face", "5000")
}

test "a tolerance that's refused gets its range, and the job doesn't change" {
  tab = open_saved(toleranced_block())
  tab.focus("P2")
  enter(tab, tolerance, each("0", "5001", "12.5"))
  expect tab.is_visible("The tolerance must be a whole number from 1 to 5000 µm.")
  expect tab.value(tolerance) == "300" and tab.is_disabled("Undo")
}

test "a blank clears a tolerance, or a name" {
  tab = open_saved(toleranced_block())
  tab.focus("P2")
  enter(tab, tolerance, each("", " "))
  expect callout_of(tab, "P2") == ("Pivot bore", "")
  enter(tab, "Name", "")
  tab.reload()
  expect callout_of(tab, "P2") == ("", "")
}

test "a name can have 24 characters, and typing it doesn't set off a shortcut" {
  tab = open_saved(toleranced_block())
  tab.press_in("P1", "enter")
  tab.focus("Name")
  for key in ["d", "s", "backspace", "delete"] { tab.press(key) }
  expect steps.selection(tab) == "P1 at (130, 160)"
  enter(tab, "Name", "Ø".repeat(24))
  expect callout_of(tab, "P1").0 == "Ø".repeat(24) and tab.attribute("Name", "maxlength") == "24"
}

test "what's typed goes to its own point, even if the field is left by a press on the plate" {
  (x, y) = each((205.0, 145.0), (280.0, 200.0))
  tab = open_saved(toleranced_block())
  tab.focus("P1")
  tab.type("Name", "Top face")
  steps.click_at(tab, x, y)
  expect callout_of(tab, "P2") == ("Pivot bore", "300")
  expect callout_of(tab, "P1") == ("Top face", "200")
}
