import test_tabs { css, open_tab }

with test_tabs

test "the first level shows numbered steps, carpeted in the pattern" {
  tab = open_tab("/")
  expect tab.texts(css(".step.color-gold .step-number")).reversed()[..3] == ["1", "3", "5"]
  expect tab.texts(css(".step.met .step-number")).reversed()[..3] == ["2", "4", "6"]
}
