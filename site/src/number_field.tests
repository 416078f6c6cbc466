import test_tabs { BrowserTab, css, open_tab }
import ./steps { complaint, enter }

with test_tabs

test "a force or a speck that's refused gets its range, and the job doesn't change" {
  tab = open_tab("/")
  enter(tab, "Clamp force (N)", each("0", "5001", "12.5"))
  expect tab.is_visible("The force must be a whole number from 1 to 5000 N.")
  expect tab.value("Clamp force (N)") == "100"
  tab.click("Dirt")
  enter(tab, "Speck (µm)", "501")
  expect tab.is_visible("The speck must be a whole number from 1 to 500 µm.")
  expect tab.value("Speck (µm)") == "50" and tab.is_disabled("Undo")
}

test "a typed corner that's refused gets both ranges, and can be corrected" {
  tab = open_tab("/")
  tab.click("Draw a part")
  tab.type("X", "82.5")
  enter(tab, "Y", "400")
  expect complaint(tab)
    == "X must be a whole number from 0 to 320 mm. Y must be a whole number from 0 to 240 mm."
  tab.type("X", "82")
  tab.click("Add corner")
  expect complaint(tab) == "Y must be a whole number from 0 to 240 mm."
  expect tab.count(css(".sketch-corner")) == 0
  enter(tab, "Y", "40")
  expect complaint(tab) == "" and tab.attribute(css(".sketch-corner"), "cx") == "82"
}

// Each screen that has number fields: what's clicked, and then what's given the focus.
const screens: List<(Text, Text)> = [
  ("Hold", "Stop 1"), ("Dirt", "Clamp"), ("Hold", "P1"), ("Hold", "P3"),
  ("Outline tool", "Corner 1"), ("Draw a part", "X"),
]

table range_of(field: Str) -> Str {
  "Clamp force (N)"  => "a whole number from 1 to 5000 N."
  "Speck (µm)"       => "a whole number from 1 to 500 µm."
  "X"                => "a whole number from 0 to 320 mm."
  "Y"                => "a whole number from 0 to 240 mm."
  "From corner (mm)" => "a whole number, 0 mm or more."
  "Tolerance (µm)"   => "a whole number from 1 to 5000 µm."
  else               => panic("Say here what this field takes.")
}

test "every number field says what it takes when it refuses something" {
  set_time_limit(180s)
  ((button, piece), text) = (each(screens), each("-1", "12.5", "ten", "99999999999999999999"))
  tab = open_tab("/")
  tab.click(button)
  tab.focus(piece)
  fields = tab.texts(css("label:has([inputmode=numeric])"))
  expect fields.size >= 2
  for field in fields {
    enter(tab, field, text)
    expect tab.has_text(css("body"), range_of(field))
  }

  expect tab.is_disabled("Undo")
}

test "a number can be at either end of its range, and can be spelled in the usual ways" {
  (typed, force) = each(("1", 1), ("5000", 5000), (" +12 ", 12), ("1,000", 1000), ("１２", 12))
  tab = open_tab("/")
  enter(tab, "Clamp force (N)", typed)
  tab.reload()
  expect tab.value("Clamp force (N)") == "{force}"
}

test "a decimal comma isn't taken for one after the thousands" {
  tab = open_tab("/")
  enter(tab, "Clamp force (N)", each("12,5", "0,500", ""))
  expect tab.is_visible(Field.force.refusal) and tab.is_disabled("Undo")
}

test "a typed corner that crosses the outline still says so" {
  tab = open_tab("/")
  steps.type_corners(tab, [(0, 80), (320, 80), (320, 240), (150, 0)])
  expect complaint(tab) == "The outline can't cross itself, or come within 2 mm of itself."
  expect tab.count(css(".sketch-corner")) == 3
}

test "a refusal is still shown if the field is left by a press on the plate" {
  tab = open_tab("/")
  tab.focus("P1")
  tab.type("X", "321")
  steps.click_at(tab, 280.0, 200.0)
  expect tab.is_visible("X must be a whole number from 0 to 320 mm.")
}
