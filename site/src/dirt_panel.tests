import test_tabs { BrowserTab, css, open_tab }
import ./steps { enter, open_example }

with test_tabs

fn row(tab: BrowserTab, number: Int) -> List<Text> {
  tab.texts(css(".shifts tbody td"))[5 * (number - 1)..5 * number]
}

// The bracket's bottom stops are at x = 100 and 190, and its side stop is at y = 146.
test "the table gives each point's shift for a speck on each stop" {
  tab = open_tab("/")
  tab.click("Dirt")

  // P3 is at (260, 90). A turn of 50 / 90 moves it sideways by 56 times that.
  expect row(tab, 3) == ["P3 edge", "−31.1", "+31.1", "+50.0", "81.1"]

  // P4 is at (82, 196), so its levers are 108 and -18, over 90.
  expect row(tab, 4) == ["P4 edge", "+60.0", "−10.0", "0.0", "60.0"]

  // P1 is at (90, 168), and the specks move it by (12.2, 55.6), (-12.2, -5.6) and (50, 0).
  expect row(tab, 1) == ["P1 bore", "56.9", "13.4", "50.0", "83.4"]
  expect tab.texts(css(".notable")) == ["83.4", "81.5", "112.7", "81.1"]

  enter(tab, "Speck (µm)", "10")
  expect row(tab, 4) == ["P4 edge", "+12.0", "−2.0", "0.0", "12.0"]
}

test "the board shows the speck on the chosen stop, and that stop's figures" {
  tab = open_tab("/")
  tab.click("Dirt")
  expect tab.attribute(css(".speck"), "cx") == "100"
  tab.click("Speck on stop 3")
  expect tab.attribute(css(".speck"), "cy") == "146"
  expect tab.texts(css(".tag.reading"))
    == ["P1: 50.0 µm", "P2: 50.0 µm", "P3: +50.0 µm", "P4: 0.0 µm"]
  expect tab.texts(css(".marked")) == ["50.0", "50.0", "+50.0", "0.0"]
}

test "it says why when there are no figures" {
  tab = open_tab("/")
  tab.click("Dirt")
  for _ in 0..4 {
    tab.focus("P1")
    tab.click("Remove")
  }

  expect tab.is_visible("Add points with the Measure tool, to see how far each one would shift.")
  open_example(tab, "Damper yoke, which slides")
  expect tab.is_visible("There are shifts to show once three stops locate the part.")
  expect tab.count(css(".speck")) == 0
}

test "it says when the figures are for a layout that doesn't hold the part" {
  doubt = "These figures suppose that the part is pressed onto its stops, which this layout doesn't do yet."
  tab = open_tab("/")
  tab.click("Dirt")
  expect tab.is_visible(doubt)
  open_example(tab, "Exhaust hanger, which passes")
  expect tab.count(css(".shifts")) == 1 and not tab.is_visible(doubt)
}
