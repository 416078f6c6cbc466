import test_tabs { BrowserTab, css, open_tab }
import ./steps { verdict }

with test_tabs

fn open_suggestions() -> BrowserTab {
  tab = open_tab("/")
  tab.click("Suggestions")
  tab
}

test "each suggestion passes with no cautions, and has the figures that it was offered with" {
  set_time_limit(120s)
  tab = open_suggestions()
  expect tab.texts(css(".present .gain")) == ["Worst shift 112.7 µm"]
  (gains, notes) = (tab.texts(css(".suggestion .gain")), tab.texts(css(".suggestion small")))
  expect gains.size == 3
  for index, gain in gains {
    tab.click("Use layout {index + 1}")
    expect verdict(tab) == "Passes" and tab.count(css(".cautions")) == 0
    expect tab.texts(css(".present .gain")) == [gain]
    expect tab.texts(css(".suggestion[aria-pressed=true] strong")) == ["Layout {index + 1}"]
  }

  tab.click("Hold")
  loads = tab.texts(css(".amount")).map(load => load.replace(" N", ""))
  expect notes[5] == "Loads of {loads.join(", ")} N"
}

test "the clamp stays put if it's asked to" {
  set_time_limit(120s)
  tab = open_suggestions()
  tab.click("Keep the clamp where it is")
  tab.click("Use layout 1")
  tab.focus("Clamp")
  expect verdict(tab) == "Passes" and steps.selection(tab) == "Clamp at (224, 108)"
}

test "the suggestions follow the rough marks, until there are none to make" {
  set_time_limit(120s)
  tab = open_tab("/")
  steps.open_example(tab, "Frame gusset, which turns")
  tab.click("Suggestions")
  expect tab.count(css(".suggestion")) == 3
  tab.click("Rough tool")
  tab.press_in("Rough from (70, 60) to (250, 60)", "space")
  expect tab.count(css(".suggestion")) == 2
  tab.press_in("Rough from (250, 60) to (160, 180)", "space")
  expect tab.count(css(".suggestion")) == 0 and tab.has_text(css(".alert"), "No layout was found.")
}
