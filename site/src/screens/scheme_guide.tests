import test_tabs { css, open_tab }

test "the guide gives each part's rates and each description's points" with test_tabs {
  tab = open_tab("/")
  tab.click("Scheme")
  expect tab.texts(css("dialog hgroup p"))
    == ["10 points for £70 a week, or 16 for £105", "8 points for £30 a week, or 14 for £75"]
  expect tab.count(css(".cell")) == 50
  expect tab.texts(css(".cell"))[37] == "6 Can walk 50 metres at most"
  tab.press("escape")
  expect tab.count(css("dialog")) == 0
}
