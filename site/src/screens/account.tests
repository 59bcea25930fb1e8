import test_tabs { css, role }
import ../helpers { blank_case, example_at }

with test_tabs

const verdict = ".verdict > *"

test "the verdict follows the answers, and says what's missing" {
  tab = blank_case()
  tab.click("Cooking, 3 points")
  tab.click("Account")
  expect tab.texts(css(verdict)) == ["No description counts yet.", "Ask how many days are bad."]
  tab.click("3 bad days")
  expect tab.texts(css(verdict))[1] == "Ask which description fits a bad day."
  tab.click("Bad days: Cannot cook at all")
  expect tab.texts(css(verdict))[1] == "Ask which description fits a good day."
  tab.click("Good days: Needs an aid to cook a simple meal")
  expect tab.texts(css(verdict)) == [
    "(b) “Needs an aid to cook a simple meal” counts, for 2 points.",
    "It’s true on 4 days in 7. That’s 1 point less than the decision gave.",
  ]
  expect (tab.count(css(".days span")), tab.count(css(".days .bad"))) == (7, 3)

  tab.click("On a bad day, trying this alone would risk harm")
  expect tab.texts(css(verdict)) == [
    "(e) “Cannot cook at all” counts, for 8 points.",
    "It’s true on only 3 days in 7, but there’s a risk of harm. That’s 5 points more than the decision gave.",
  ]
  expect tab.texts(css(".rung .badge")) == ["Also applies", "Decision", "Counts"]
}

test "each activity's tab shows how it stands" {
  tab = example_at("Account")
  expect tab.texts(css("[role=tab] > :last-child"))
    == ["+3", "+2", "+2", "+4", "+1", "Agreed", "−1", "+3", "+3", "Agreed"]
}

test "answers that are back to front are questioned" {
  tab = example_at("Account")
  tab.click("Good days: Cannot cook at all")
  expect tab.texts(css(verdict))[1] == "The good days sound harder than the bad days. Ask again."
  expect tab.texts(css("[role=tab] > :last-child"))[0] == "Check"
}

test "a kind of day that the week doesn't have can't be described, and its answer isn't lost" {
  tab = example_at("Account")
  good_day = "Good days: Needs an aid to cook a simple meal"
  tab.click("7 bad days")
  expect tab.is_disabled(good_day) and not tab.is_checked(good_day)
  tab.click("6 bad days")
  expect tab.is_checked(good_day)
}

test "each activity keeps its own answers, and a reload stays on the activity" {
  tab = blank_case()
  tab.click("Account")
  tab.click("5 bad days")
  tab.click("On to eating and drinking")
  expect not tab.is_checked("5 bad days")
  tab.reload()
  expect tab.texts(css("h2")) == ["Eating and drinking"]
  tab.click(role(:tab, "Cooking To do"))
  expect tab.is_checked("5 bad days")
}

test "answers that were given by mistake can be cleared" {
  tab = example_at("Account")
  tab.click("Clear answers")
  expect tab.texts(css("[role=tab] > :last-child"))[..2] == ["To do", "+2"]
}
