import test_tabs { css, open_tab }

test "the first screen's sample can be played with, and saves nothing" with test_tabs {
  tab = open_tab("/")
  expect tab.texts(css(".demo h2")) == ["18 points: the higher rate"]
  tab.click("Dispute Cooking")
  expect tab.texts(css(".demo h2")) == ["15 points: the lower rate"]
  expect tab.texts(css(".block:not(.awarded)")) == ["+2", "+2", "+4", "+1"]
  expect tab.stored_keys(:unsent) + tab.stored_keys(:local) == []
}
