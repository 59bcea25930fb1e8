import test_tabs { css, open_blank_tab, wait }
import ../helpers { blank_case, example_at }

with test_tabs

test "a part is totalled only once all of its points are in" {
  tab = blank_case()
  expect tab.texts(css(".part-total"))
    == ["7 activities still to enter", "3 activities still to enter"]
  tab.click("Walking, 6 points")
  tab.click("Using stairs, 2 points")
  expect tab.texts(css(".part-total"))[1] == "1 activity still to enter"
  tab.click("The rest scored 0 in Getting around")
  expect tab.texts(css(".part-total"))
    == ["7 activities still to enter", "8 points: the lower rate"]
  tab.click("Clear Getting around")
  expect not tab.is_checked("Walking, 6 points")
}

test "choosing other points replaces the first choice" {
  tab = example_at("Decision")
  expect tab.texts(css(".part-total")) == ["6 points: no award", "4 points: no award"]
  tab.click("Walking, 12 points")
  tab.click("Walking, 9 points")
  expect tab.texts(css(".part-total"))[1] == "10 points: the lower rate"
  expect tab.is_visible("Can walk 20 metres at most")
}

test "what's entered is still there after a reload" {
  tab = blank_case()
  tab.type("Claimant’s name", "Ivo Marsh")
  tab.type("Reference", "R-7")
  tab.click("Cooking, 3 points")
  tab.reload()
  expect tab.value("Reference") == "R-7"
  expect tab.value("Claimant’s name") == "Ivo Marsh"
  expect tab.is_checked("Cooking, 3 points")
}

test "the deadline is thirty days after the decision" {
  tab = example_at("Decision")
  expect tab.texts(css(".deadline"))[0].ends_with(", in 18 days.")
  tab.type("Date of decision", "2001-02-10")
  tab.press("tab")
  expect tab.texts(css(".deadline"))
    == ["The appeal was due by 12 March 2001. Ask for more time when you send it."]
}

test "a double click on the zeros doesn't clear them again" {
  tab = blank_case()
  tab.double_click("The rest scored 0 in Getting around")
  expect tab.texts(css(".part-total"))[1] == "0 points: no award"
}

test "resting on some points shows their description" {
  tab = blank_case()
  tab.hover("Cooking, 8 points")
  wait(1s)
  expect tab.texts(css("[role=tooltip]")) == ["Cannot cook at all"]
}

test "an appeal that was due yesterday isn't said to be due today" {
  tab = blank_case()
  tab.type("Date of decision", "2027-01-30")
  tab.click("Reference")
  expect tab.texts(css(".deadline")) == ["The appeal is due today, 1 March 2027."]
  wait(24h)
  expect tab.texts(css(".deadline"))
    == ["The appeal was due by 1 March 2027. Ask for more time when you send it."]
}

test "a page that's been left open shows what it would after a reload, in any time zone" {
  set_time_limit(120s)
  tab = open_blank_tab()
  tab.set_time_zone(each("Europe/London", "Pacific/Honolulu", "Asia/Kathmandu"))
  tab.visit("/")
  tab.click("Start a case")
  tab.type("Date of decision", "2027-01-31")
  tab.click("Reference")
  for _ in 0..9 {
    wait(8h + 5m)
    left_open = tab.texts(css("main"))
    tab.reload()
    expect tab.texts(css("main")) == left_open
  }

  expect tab.has_text(css(".deadline"), "was due by 2 March 2027")
}

test "scoring the rest 0 leaves every document and statement" {
  tab = example_at("Evidence")
  evidence = tab.texts(css(".exhibit, blockquote"))
  tab.click("Decision")
  tab.click("Clear Getting around")
  tab.click("The rest scored 0 in Getting around")
  tab.click("Evidence")
  expect (tab.count(css(".exhibit")), tab.count(css("blockquote"))) == (3, 12)
  expect tab.texts(css(".exhibit, blockquote")) == evidence
}
