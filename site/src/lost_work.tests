// Whatever the inspector has made can be had back, however it left the plate.
import json
import test_tabs { BrowserTab, css, open_tab }
import ./rules/job { Example }
import ./steps { enter, open_example, triangle, type_corners }

with test_tabs

type Interruption = example | file | new_part | other_tab | reload

fn interrupt(tab: BrowserTab, way: Interruption) {
  match way {
    :example => open_example(tab, "Frame gusset, which turns")
    :file => {
      tab.add_file("part.json", "application/json", json.encode(Example.yoke.job()).bytes)
      tab.type(css("input[type=file]"), "part.json")
    }
    :new_part => {
      type_corners(tab, triangle)
      tab.click("Finish outline")
    }
    :other_tab => {
      other = open_tab("/")
      open_example(other, "Frame gusset, which turns")
      other.close()
    }
    :reload => tab.reload()
  }
}

fn reopened(tab: BrowserTab) -> BrowserTab {
  tab.close()
  open_tab("/")
}

test "a job can be had back after anything has taken its place, even on another visit" {
  set_time_limit(120s)
  way = each(Interruption.example, Interruption.file, Interruption.new_part, Interruption.other_tab)
  tab = open_tab("/")
  enter(tab, "Part name", "AB-114")
  tab.focus("Clamp")
  enter(tab, "From corner (mm)", "84")
  made = tab.stored(:local, "job")

  interrupt(tab, way)
  open_example(tab, "Exhaust hanger, which passes")
  later = reopened(tab)
  later.click("Earlier jobs")
  later.click("AB-114")
  expect later.stored(:local, "job") == made and steps.verdict(later) == "Passes"
}

test "an unfinished outline can be finished after any interruption, even on another visit" {
  set_time_limit(120s)
  way = each(Interruption.example, Interruption.file, Interruption.other_tab, Interruption.reload)
  tab = open_tab("/")
  type_corners(tab, triangle)
  interrupt(tab, way)
  later = reopened(tab)
  later.click("Finish outline")
  expect steps.part_path(later) == steps.triangle_path
}
