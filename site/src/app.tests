import test_tabs { css, open_tab }

with test_tabs

test "an address with an unknown step shows the first" {
  tab = open_tab("/")
  tab.click("Start a case")
  tab.visit("/?step=nonsense")
  expect tab.texts(css("h1")) == ["The decision"]
}
