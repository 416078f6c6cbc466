import test_tabs { BrowserTab, css, open_tab }
import ./steps { complaint, enter }

with test_tabs

test "a force or a speck that's refused gets its range, and the job doesn't change" {
  tab = open_tab("/")
  enter(tab, "Clamp force (N)", each("0", "5001", "12.5"))
  expect tab.is_visible("The force must be a whole number from 1 to 5000 N.")
  expect tab.value("Clamp force (N)") == "100"
  tab.click("Dirt")
  enter(tab, "Speck (µm)", "501")
  expect tab.is_visible("The speck must be a whole number from 1 to 500 µm.")
  expect tab.value("Speck (µm)") == "50" and tab.is_disabled("Undo")
}

test "a typed corner that's refused gets both ranges, and can be corrected" {
  tab = open_tab("/")
  tab.click("Draw a part")
  tab.type("X", "82.5")
  enter(tab, "Y", "400")
  expect complaint(tab)
    == "X must be a whole number from 0 to 320 mm. Y must be a whole number from 0 to 240 mm."
  tab.type("X", "82")
  tab.click("Add corner")
  expect complaint(tab) == "Y must be a whole number from 0 to 240 mm."
  expect tab.count(css(".sketch-corner")) == 0
  enter(tab, "Y", "40")
  expect complaint(tab) == "" and tab.attribute(css(".sketch-corner"), "cx") == "82"
}
