// Using the page with only a keyboard.
import test_tabs { BrowserTab, css, open_tab }
import ./steps { selection }

with test_tabs

fn tab_to(tab: BrowserTab, target: Str) {
  for _ in 0..60 {
    if tab.count(target) == 1 and tab.is_focused(target) { return }
    tab.press("tab")
  }

  panic("Tab never gets there.")
}

test "the clamp can be leaned from the keyboard" {
  set_time_limit(120s)
  tab = open_tab("/")
  tab_to(tab, "Clamp")
  tab.press("enter")
  tab_to(tab, "Lean")
  tab.press("right")
  expect selection(tab) == "Clamp at (224, 108)" and tab.value("Lean") == "-14"
}

// Goes through the strip under the plate, and gives the name of each control that it comes to.
fn controls_reached(tab: BrowserTab) -> List<Text> {
  tab_to(tab, css(".inspector :focus"))
  var names = List<Text>()
  while tab.count(css(".inspector :focus")) == 1 {
    names.push(tab.name_of(css(".inspector :focus")))
    tab.press("tab")
  }

  names
}

const controls = ".inspector :is(input, select, button):enabled"

test "each setting of every piece and corner can be reached" {
  set_time_limit(120s)
  (key, handles) = each(("v", ".handle"), ("o", ".corner"))
  tab = open_tab("/")
  tab.press(key)
  count = tab.count(css(handles))
  expect count >= 8
  for index in 0..count {
    tab.focus(css(":nth-child({index + 1} of {handles})"))
    (chosen, offered) = (selection(tab), tab.count(css(controls)))
    tab.press("enter")
    expect controls_reached(tab).size == offered and selection(tab) == chosen
  }
}

test "each button that adds a piece can be reached" {
  set_time_limit(120s)
  (key, buttons) =
    each(("s", "Add a stop"), ("c", "Add the clamp"), ("m", "Add on an edge, Add a bore"))

  tab = open_tab("/")
  for piece in ["Stop 3", "Clamp"] {
    tab_to(tab, piece)
    tab.press("delete")
  }

  tab_to(tab, "Stop 1")
  tab.press(key)
  expect controls_reached(tab).join(", ") == buttons
}

test "the whole part can be moved from the keyboard, with its pieces" {
  set_time_limit(120s)
  tab = open_tab("/")
  tab.press("o")
  tab_to(tab, "Whole part")
  tab.press("shift+right")
  tab.press("up")
  expect selection(tab) == "Whole part"
  expect steps.part_path(tab).starts_with("M 70 57 L 254 57")
  tab.press("v")
  tab_to(tab, "P1")
  expect selection(tab) == "P1 at (100, 169)"
}

test "a stop can be kept, and let go, from the keyboard" {
  set_time_limit(120s)
  (tab, box) = (open_tab("/"), "Keep stop 2 where it is")
  tab.press_in("Hold", "end")
  tab_to(tab, box)
  tab.press("space")
  expect tab.is_checked(box) and tab.is_focused(box)
  expect tab.texts(css(".suggestion")).count(text => text.contains("J2")) == 3
  tab.press("space")
  expect not tab.is_checked(box) and not tab.has_text(css(".topic"), "J2")
}

test "Backspace removes a stop, and the keys undo and redo that" {
  tab = open_tab("/")
  tab.focus("Stop 2")
  tab.press("backspace")
  expect tab.texts(css(".on-bolt")) == ["1", "2", "C"] and steps.verdict(tab) == "Not held yet"
  expect steps.saved_job(tab).plan.stops.map(stop => stop.hole.name()) == ["E2", "B8"]
  tab.press("ctrl+z")
  expect steps.saved_job(tab).plan.stops.map(stop => stop.hole.name()) == ["E2", "J2", "B8"]
  tab.press("ctrl+shift+z")
  expect steps.saved_job(tab).plan.stops.map(stop => stop.hole.name()) == ["E2", "B8"]
}
