// Marking the edges that the drawing locates the part by.
import test_tabs { BrowserTab, css }
import ./rules/shapes { block_clamped_at, lettered }
import ./steps { click_at, open_saved, verdict }

with test_tabs

const off_datums = "Fails: off its datums"

fn letters(tab: BrowserTab) -> Text { tab.texts(css(".board .datum")).join("") }

fn mark(tab: BrowserTab, letter: Str, x: F64, y: F64) {
  tab.click("Datum tool")
  tab.click(letter)
  click_at(tab, x, y)
}

test "a click gives an edge the chosen letter, as one step that's saved and can be undone" {
  tab = open_saved(block_clamped_at(160, -20))
  mark(tab, "Datum B", 150.0, 81.0)
  expect letters(tab) == "B" and verdict(tab) == off_datums
  mark(tab, "Datum A", 150.0, 81.0)
  mark(tab, "Datum B", 101.0, 140.0)
  expect letters(tab) == "AB" and verdict(tab) == "Passes"
  mark(tab, "No letter", 150.0, 81.0)
  expect letters(tab) == "B" and tab.count(css(".rough")) == 0
  tab.click("Undo")
  tab.reload()
  expect letters(tab) == "AB"
}

test "an edge can be marked and cleared from the keyboard" {
  tab = open_saved(block_clamped_at(160, -20))
  tab.press("d")
  expect tab.is_focused("Datum A")
  tab.press("tab")
  tab.press("space")
  tab.press_in("No datum from (100, 80) to (220, 80)", "space")
  expect tab.is_focused("Datum B from (100, 80) to (220, 80)")
  tab.press("a")
  tab.press("tab")
  tab.press("b")
  expect letters(tab) == "AB" and verdict(tab) == off_datums
  tab.press("delete")
  expect tab.is_focused("No datum from (220, 80) to (220, 160)")
  expect letters(tab) == "A" and verdict(tab) == "Passes"
}

test "an edge can be marked with a finger, on a phone" {
  tab = steps.open_by_touch(360, 740)
  tab.tap("Datum tool")
  tab.tap("Datum B")
  tab.finger_down(css("#board"), 56.0, 140.0)
  tab.finger_up()
  expect tab.count("Datum B from (60, 196) to (60, 56)") == 1
}

const dropped_a = "The letter A was dropped, since only one of the two edges had it."

fn remove_corner(tab: BrowserTab, corner: Str) {
  tab.click("Outline tool")
  tab.focus(corner)
  tab.click("Remove")
}

test "a new corner gives both halves the letter, and removing it says if one is dropped" {
  tab = open_saved(lettered(block_clamped_at(160, -20), a: [0], b: [3]))
  tab.click("Outline tool")
  click_at(tab, 160.0, 80.0)
  expect letters(tab) == "AAB" and verdict(tab) == "Passes"
  remove_corner(tab, "Corner 2")
  expect letters(tab) == "AB" and not tab.is_visible(dropped_a)
  tab.click("Undo")

  mark(tab, "No letter", 140.0, 80.0)
  expect letters(tab) == "AB" and verdict(tab) == off_datums
  remove_corner(tab, "Corner 2")
  expect letters(tab) == "B" and verdict(tab) == "Passes" and tab.is_visible(dropped_a)
  tab.click("Undo")
  tab.click("Datum tool")
  expect tab.count("No datum from (100, 80) to (160, 80)") == 1
  expect tab.count("Datum A from (160, 80) to (220, 80)") == 1
}

test "two letters can be dropped at once, but none is if the corner has to stay" {
  tab = open_saved(lettered(block_clamped_at(160, -20).bare(), a: [0, 1], b: [3]))
  remove_corner(tab, "Corner 1")
  expect tab.is_visible("The letters A and B were dropped, since the two edges had one each.")
  remove_corner(tab, "Corner 1")
  expect steps.complaint(tab) == "A part needs at least three corners."
  expect letters(tab) == "A" and not tab.is_visible(dropped_a)
}
