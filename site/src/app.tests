import test_tabs { css, open_tab }
import ./helpers { add_document, add_statement, blank_case, example_at, plain_mark }

with test_tabs

test "an adviser goes from a blank form to a letter" {
  tab = blank_case()
  tab.type("Claimant’s name", "Ivo Marsh")
  tab.click("Walking, 3 points")
  tab.click("The rest scored 0 in Getting around")
  tab.click("Next: Account")
  tab.click(css("[role=tab]", showing: "Walking"))
  tab.click("7 bad days")
  tab.click("Bad days: Can walk 20 metres at most")
  tab.click("Appeal")
  expect tab.texts(css(".marked")) == [plain_mark]

  tab.click("No evidence supports ground 1")
  add_document(tab, "Physiotherapy note")
  add_statement(
    tab,
    "Physiotherapy note",
    "Stops after 15 metres.",
    "Walking",
    "(d) Can walk 20 metres at most",
  )
  tab.click("Appeal")
  expect tab.count(css(".marked")) == 0
  expect tab.texts(css("cite")) == ["E1, Physiotherapy note"]
  expect tab.has_text(css(".letter"), "I should have 9 points, which means the lower rate.")
}

test "the README's example runs as shown" {
  tab = example_at("Findings")
  expect tab.texts(css("tbody tr:first-child :is(a, .gain, .badge, .effect)"))
    == ["Cooking", "+3", "Backed", "Could raise the award"]
  tab.click("Routes")
  tab.click("Argue only Cooking + Washing, for the lower rate")
  tab.click("Appeal")
  expect tab.is_visible(
    "Daily living: the decision gave me 6 points, which means no award. On grounds 1 and 2, with the other findings unchanged, I should have 11 points, which means the lower rate. The 10 points for the lower rate are reached by grounds 1 and 2 together."
  )
}

test "an address with an unknown step shows the first" {
  tab = blank_case()
  tab.visit("/?step=nonsense")
  expect tab.texts(css("h1")) == ["The decision"]
}

test "the next step starts at its top, and Back returns to the last" {
  tab = example_at("Findings")
  tab.resize(1000, 500)
  tab.click("Next: Routes")
  expect tab.bounding_box(css("h1")).y > 0.0 and tab.is_focused(css("h1"))
  tab.back()
  expect tab.texts(css("h1")) == ["Where they differ"]
}

test "every step fits a phone and a tablet" {
  tab = example_at("Decision")
  tab.resize(each(340, 660, 820), 800)
  for step in Step.all {
    tab.click(step.label)
    expect not tab.overflows_horizontally(css("html"))
  }
}

// Each way into a dialog that takes text: its step, its button and one of its fields.
const dialogs: List<(Text, Text, Text)> = [
  ("Account", "Add a statement", "Exact words"),
  ("Account", "Correct “Could prepare food using a perching stool.”", "Exact words"),
  ("Evidence", "Add a statement from Care diary", "Exact words"),
  ("Evidence", "Add a statement from Your own notes", "Exact words"),
  ("Evidence", "Correct “Pain limits her walking to about 40 metres.”", "Exact words"),
  ("Evidence", "Add a document", "Title"),
  ("Evidence", "Correct Care diary", "Author, if known"),
]

type Interruption = back | reload | documents_removed_elsewhere

test "what's typed in a dialog is kept, unless the adviser agrees to lose it" {
  (step, button, field) = each(dialogs)
  tab = example_at(step)
  tab.click(button)
  tab.type(field, "Not saved yet")
  match each(Interruption.all) {
    :back => tab.back()
    :reload => {
      tab.reload()
      expect tab.browser_messages() == ["Leave site?"]
      return
    }
    :documents_removed_elsewhere => {
      other = open_tab("/?step=evidence")
      for title in ["Care diary", "Rheumatology clinic letter"] {
        other.click("Remove {title}")
        other.click("Remove")
      }
    }
  }

  expect tab.is_visible(field) and tab.value(field) == "Not saved yet"
}

test "nobody is asked about leaving a dialog that has nothing to lose" {
  (step, button, field) = each(dialogs)
  tab = example_at(step)
  tab.click(button)
  if each(false, true) {
    tab.type(field, "Not wanted")
    tab.click("Cancel")
  }

  tab.back()
  expect tab.browser_messages().is_empty() and tab.texts(css("h1")) == ["The decision"]
}

test "the buttons that clear without asking leave the rest of the case alone" {
  tab = example_at("Evidence")
  statements = tab.texts(css("blockquote"))
  tab.click("Decision")
  tab.click("Clear Getting around")
  expect tab.texts(css(".part-total")) == ["6 points: no award", "3 activities still to enter"]
  tab.click("Account")
  tab.click("Clear answers")
  expect tab.texts(css("[role=tab] > :last-child"))
    == ["To do", "+2", "+2", "+4", "+1", "Agreed", "−1", "Done", "Done", "Done"]
  expect tab.texts(css(".rung .badge")) == ["Decision"]
  tab.click("Evidence")
  expect tab.texts(css("blockquote")) == statements
}

test "random use breaks nothing, and saves nothing where a crash could undo it" {
  set_time_limit(120s)
  tab = example_at(each(Step.all).label)
  tab.run_random_steps(60)
  expect tab.stored_keys(:local) + tab.stored_keys(:session) == []
}
