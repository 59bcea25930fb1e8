import test_tabs { css, role }
import ../helpers { blank_case, example_at, risk_box }

with test_tabs

const own_words = "“I can’t hold a knife or lift a pan, so Nina chops and drains everything.”"

test "an activity's statements say who made them and how they bear on the account" {
  tab = example_at("Account")
  expect tab.texts(css("figcaption > *")) == [
    "The claimant", "Fits (d) on bad days", "Backs the account",
    "E1, Rheumatology clinic letter, page 2", "Fits (d) on most days", "Backs the account",
    "The assessor", "Fits (b) on most days", "Never in the appeal",
  ]
}

test "a half-filled statement isn't saved, and keeps what was typed" {
  tab = blank_case()
  tab.click("Account")
  tab.click("Add a statement")
  tab.click("Save statement")
  expect tab.texts(role(:alert)).has("Choose who said it.")
  tab.type("Who said it", "The claimant")
  tab.type("Exact words", "   ")
  tab.click("Save statement")
  expect tab.is_visible("Enter the words that were said.")
  tab.type("Exact words", " I burn myself. ")
  tab.type("Which days", "On bad days")
  tab.click("Save statement")
  expect tab.is_visible("Choose the description that it fits.")
  tab.type("Description that it fits", "(e) Cannot cook at all")
  tab.double_click("Save statement")
  expect tab.texts(css("blockquote")) == ["“I burn myself.”"]
}

test "an adviser's note is said to stay out of the appeal, and needs its activity and its days" {
  tab = example_at("Evidence")
  tab.click("Add a statement from Your own notes")
  expect tab.is_visible(
    "The claimant didn’t supply this, so it’s checked for contradictions but never goes in the appeal."
  )
  tab.type("Exact words", "Came in a taxi.")
  tab.click("Save statement")
  expect tab.is_visible("Choose the activity.")
  tab.type("Activity", "Walking")
  tab.click("Save statement")
  expect tab.is_visible("Choose which days it’s about.")
}

test "a correction takes the statement's place, unless it's cancelled" {
  tab = example_at("Account")
  tab.click("Correct {own_words}")
  tab.type("Exact words", "Something else.")
  tab.click("Cancel")
  tab.click("Correct {own_words}")
  tab.type("Description that it fits", "(b) Needs an aid to cook a simple meal")
  tab.click("Save statement")
  expect tab.texts(css("blockquote"))[0] == own_words and tab.count(css("blockquote")) == 3
  expect tab.texts(css("figcaption > *"))[..3]
    == ["The claimant", "Fits (b) on bad days", "Contradiction"]
}

test "moving a statement to another activity asks for its description again" {
  tab = example_at("Account")
  tab.click("Correct {own_words}")
  tab.type("Activity", "Eating and drinking")
  tab.click("Save statement")
  expect tab.is_visible("Choose the description that it fits.")
}

test "a statement is removed only after a yes" {
  tab = example_at("Account")
  tab.click("Remove {own_words}")
  tab.click("Cancel")
  expect tab.is_visible(own_words)
  tab.click("Remove {own_words}")
  tab.click("Remove")
  expect not tab.is_visible(own_words) and tab.count(css("blockquote")) == 2
}

test "a statement that's no longer from a document loses its page" {
  tab = example_at("Account")
  tab.click(css("[aria-label^='Correct “Grip']"))
  tab.type("Who said it", "Adviser’s note")
  tab.click("Save statement")
  expect tab.texts(css("figcaption strong"))[1] == "Adviser’s note"
}

test "a statement shows that it tells of a risk for as long as its box is ticked" {
  tab = example_at("Account")
  tab.click("Add a statement")
  expect not tab.is_checked(risk_box)
  tab.click("Cancel")

  tab.click("Correct {own_words}")
  tab.click(risk_box)
  tab.click("Save statement")
  tab.reload()
  expect tab.texts(css("figcaption > *"))[..4]
    == ["The claimant", "Fits (d) on bad days", risk_box, "Backs the account"]

  tab.click("Correct {own_words}")
  expect tab.is_checked(risk_box)
  tab.click(risk_box)
  tab.click("Save statement")
  expect tab.count(css("figcaption"), showing: risk_box) == 0
}

test "in the example, only the home visit report's statement on washing tells of a risk" {
  tab = example_at("Evidence")
  expect tab.count(css(".statement"), showing: risk_box) == 1
  expect tab.texts(css("[aria-label='Home visit report'] figcaption > *"))[..3]
    == ["Washing, page 4", "Fits (d) on bad days", risk_box]
}
