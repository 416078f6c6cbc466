import test_tabs { css, open_tab }

with test_tabs

test "the page opens with a bracket, three stops and a clamp" {
  tab = open_tab("/")
  expect tab.attribute(css(".part"), "d") is some(path)
    and path.starts_with("M 60 56 L 244 56 L 260 72")
  expect tab.texts(css(".on-bolt")) == ["1", "2", "3", "C"]
  expect tab.texts(css(".probe")) == ["P1", "P2", "P3", "P4"]
  expect tab.count(css(".rough")) == 2
}
