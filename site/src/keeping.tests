// Whatever the inspector has made can be had back, however it left the plate.
import json
import test_tabs { BrowserTab, css, open_tab }
import ./rules/job { Example }
import ./steps { enter, open_example }

with test_tabs

type Interruption = example | file | new_part | other_tab | reload

fn type_corners(tab: BrowserTab) {
  tab.click("Draw a part")
  for (x, y) in [(83, 61), (241, 79), (203, 177)] {
    tab.type("X", "{x}")
    enter(tab, "Y", "{y}")
  }
}

fn interrupt(tab: BrowserTab, way: Interruption) {
  match way {
    :example => open_example(tab, "Frame gusset, which turns")
    :file => {
      tab.add_file("part.json", "application/json", json.encode(Example.yoke.job()).bytes)
      tab.type(css("input[type=file]"), "part.json")
    }
    :new_part => {
      type_corners(tab)
      tab.click("Finish outline")
    }
    :other_tab => {
      other = open_tab("/")
      open_example(other, "Frame gusset, which turns")
      other.close()
    }
    :reload => tab.reload()
  }
}

fn reopened(tab: BrowserTab) -> BrowserTab {
  tab.close()
  open_tab("/")
}

test "a job can be had back after anything has taken its place, even on another visit" {
  set_time_limit(120s)
  way = each(Interruption.example, Interruption.file, Interruption.new_part, Interruption.other_tab)
  tab = open_tab("/")
  enter(tab, "Part name", "AB-114")
  tab.focus("Clamp")
  enter(tab, "From corner (mm)", "84")
  made = tab.stored(:local, "job")

  interrupt(tab, way)
  open_example(tab, "Exhaust hanger, which passes")
  later = reopened(tab)
  later.click("Earlier jobs")
  later.click("AB-114")
  expect later.stored(:local, "job") == made and steps.verdict(later) == "Passes"
}

test "an unfinished outline can be finished after any interruption, even on another visit" {
  set_time_limit(120s)
  way = each(Interruption.example, Interruption.file, Interruption.other_tab, Interruption.reload)
  tab = open_tab("/")
  type_corners(tab)
  interrupt(tab, way)
  later = reopened(tab)
  later.click("Finish outline")
  expect later.attribute(css(".board .part"), "d") == "M 83 61 L 241 79 L 203 177 Z"
}
