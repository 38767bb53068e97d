import test_tabs { css, open_tab }

with test_tabs

test "the first screen has WINTER laid from the summit to its ledge" {
  tab = open_tab("/")
  expect tab.texts(css(".plate")) == ["W", "I", "N", "T", "E", "R"]
  expect tab.texts(css(".plate.shared")) == ["E", "R"]
  expect tab.attribute(css(".plate", text: "W"), "transform") == "translate(208 0)"
  expect tab.attribute(css(".plate", text: "R"), "transform") == "translate(468 60)"
  expect tab.count(css(`.ledge[transform="translate(382 76)"]`)) == 1
  expect tab.count(css(".ledge")) == 6 and tab.count(css(".rock")) == 5
}
