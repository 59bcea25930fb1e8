import test_tabs { css }
import ../helpers { blank_case, example_at }

with test_tabs

const mark = "No supporting evidence. This ground rests on my own account alone."

test "the letter numbers its grounds, cites the evidence and marks what has none" {
  tab = example_at("Appeal")
  expect tab.texts(css(".letter :is(h3, cite, .marked)")) == [
    "This is a made-up example. Do not send it.",
    "What I ask for",
    "Ground 1: Cooking",
    "My own words",
    "E1, Rheumatology clinic letter, page 2",
    "Ground 2: Eating and drinking",
    "My own words",
    mark,
    "Ground 3: Washing",
    "My own words",
    "E3, Home visit report, page 4",
    "Ground 4: Dressing",
    "E2, Care diary, page 3",
    "Ground 5: Taking medicines",
    mark,
    "Ground 6: Walking",
    "My own words",
    "E1, Rheumatology clinic letter, page 1",
    "Ground 7: Using stairs",
    mark,
    "Evidence relied on",
  ]
  expect tab.is_visible(
    "Rheumatology clinic letter, Dr Anand, 14 September 2026. Cited in grounds 1 and 6."
  )
  expect tab.texts(css(".reminders li"))
    == ["No evidence supports grounds 2, 5 and 7", "3 contradictions to look at"]
}

test "the letter follows the chosen route" {
  tab = example_at("Routes")
  tab.click("Argue only Cooking + Washing, for the lower rate")
  tab.click("Appeal")
  expect tab.texts(css(".letter h3"))[1..5]
    == ["Ground 1: Cooking", "Ground 2: Washing", "Ground 3: Walking", "Ground 4: Using stairs"]
  expect tab.has_text(css(".letter"), "I should have 11 points, which means the lower rate.")
  expect not tab.has_text(css(".letter"), "Care diary")
  expect tab.is_visible("You’ve left out 3 disputes")
}

test "the copy and the download have the same letter, with its marks" {
  tab = example_at("Appeal")
  tab.click("Copy")
  tab.click("Download")
  text = tab.downloads()[0].text()
  expect tab.copied() == text
  expect text.lines().count(line => line == "[{mark}]") == 3
}

test "a printout has the letter and its marks, but not the adviser's reminders" {
  tab = example_at("Appeal")
  expect tab.is_visible("Before you send it") and tab.is_visible("The appeal")
  tab.set_printing(true)
  expect not tab.is_visible("Before you send it") and not tab.is_visible("The appeal")
  expect tab.count(css(".marked")) == 4
}

test "a blank case has no letter, and says what it needs" {
  tab = blank_case()
  tab.click("Appeal")
  expect tab.count(css(".letter")) == 0 and not tab.is_visible("Download")
  expect tab.texts(css(".reminders li")) == [
    "The name, reference or date is missing",
    "Daily living is left out until all its points are entered",
    "Getting around is left out until all its points are entered",
    "The account of 10 activities is unfinished",
  ]
}
