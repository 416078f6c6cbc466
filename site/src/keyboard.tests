// These use only keys, and never give the focus to something directly once they've begun.
import test_tabs { BrowserTab, css, open_tab }
import ./steps { selection }

with test_tabs

fn tab_to(tab: BrowserTab, target: Str) {
  for _ in 0..60 {
    if tab.count(target) == 1 and tab.is_focused(target) { return }
    tab.press("tab")
  }

  panic("Tab never gets there.")
}

test "the clamp can be leaned from the keyboard" {
  tab = open_tab("/")
  tab_to(tab, "Clamp")
  tab.press("enter")
  tab_to(tab, "Lean")
  tab.press("right")
  expect selection(tab) == "Clamp at (224, 108)" and tab.value("Lean") == "-14"
}
