import json
import test_tabs { css, open_tab, wait }
import ./helpers {
  blank_case, close_case, example_at, open_file, plain_mark, risk_box, saved_copy, store_json,
}

with test_tabs

test "a saved copy opens as the same appeal, in another browser" {
  tab = example_at("Routes")
  tab.click("Dispute Cooking")
  tab.click("Appeal")

  other = open_file(saved_copy(tab))
  other.click("Appeal")
  expect other.texts(css(".letter h3"))[1] == "Ground 1: Eating and drinking"
  expect other.texts(css(".letter")) == tab.texts(css(".letter"))
}

test "a file that isn't a sound case is refused" {
  tab = open_file(
    each(`{}`, `not JSON`, `{"appeal_case":{"entries":[["cooking",{"account":{"bad_days":8}}]]}}`)
  )
  expect tab.is_visible("That file isn’t a case saved from this form, or it’s damaged.")
  expect tab.is_visible("Start a case")
}

test "closing a case asks first, and leaves nothing of it in the browser" {
  tab = example_at("Decision")
  tab.click("Close the example")
  tab.click("Cancel")
  expect (tab.stored(:unsent, "appeal") else "").contains("Rosa")
  tab.store(:unsent, "appeal.unread", "Rosa's older case")

  close_case(tab)
  expect tab.stored_keys(:unsent)
    .all(key => not (tab.stored(:unsent, key) else "").contains("Rosa"))
  tab.click("Start a case")
  expect tab.value("Claimant’s name") == "" and not tab.is_visible("Close the example")
}

test "a half-written statement can't slip into the next claimant's case" {
  tab = example_at("Account")
  tab.click("Add a statement")
  tab.type("Exact words", "Rosa’s words")

  other = open_tab("/")
  close_case(other)
  other.click("Start a case")
  expect not tab.is_visible("Save statement")
}

test "a question about closing one case can't erase the next" {
  tab = blank_case()
  tab.click("Case")
  tab.click("Close this case…")

  other = open_tab("/")
  close_case(other)
  other.click("Explore an example")
  tab.click("Close and erase")
  expect other.value("Claimant’s name") == "Rosa Whitlock"
}

test "a question about a statement doesn't go on quoting it once the case is erased" {
  tab = example_at("Evidence")
  tab.click("Remove “Pain limits her walking to about 40 metres.”")
  close_case(open_tab("/"))
  expect not tab.screen().contains("Pain limits")
}

test "whatever another tab has open, it shows nothing of a case that's been erased" {
  (step, button) = each(
    ("Account", "Correct “Could prepare food using a perching stool.”"),
    ("Account", "Remove “Could prepare food using a perching stool.”"),
    ("Evidence", "Add a statement from Care diary"),
    ("Evidence", "Correct Care diary"),
    ("Evidence", "Remove Care diary"),
    ("Appeal", "Copy"),
  )
  tab = example_at(step)
  tab.click(button)

  other = open_tab("/")
  close_case(other)
  if each(false, true) { other.click("Start a case") }
  fresh = open_tab("/?step={step.lower_ascii()}")
  wait(10s)
  expect tab.screen() == fresh.screen()
}

test "two tabs can work on the same case" {
  tab = blank_case()
  other = open_tab("/")
  tab.click("Walking, 6 points")
  other.click("Using stairs, 1 point")
  tab.click("Making journeys, 2 points")
  expect other.texts(css(".part-total"))[1] == "9 points: the lower rate"
}

test "a saved case that can't be read is reported" {
  tab = open_tab("/")
  tab.store(:unsent, "appeal", "damaged")
  tab.reload()
  expect tab.is_visible(
    "The case that was saved in this browser couldn’t be read. Open a copy if you have one."
  )
}

// A case with one ground, which cites one document.
fn case_json(title: Str, words: Str) -> Text {
  json.fill(
    `{"entries":[["walking",{"awarded":"a","account":{"bad_days":7,"bad_day":"d"}}],["stairs",{"awarded":"a"}],["journeys",{"awarded":"a"}]],"evidence":{"documents":[{"id":1,"title":?}],"statements":[{"id":1,"activity":"walking","source":{"document":1},"words":?,"level":"d","when":"most_days"}]}}`,
    title,
    words,
  )
}

fn as_file(case: Str) -> Text { "\{\"appeal_case\":{case}}" }

const blanks: List<(Text, Text)> = [
  ("", ""),
  ("", "Stops."),
  ("Note", ""),
  (" ", "Stops."),
  ("Note", "\n\u{a0}\u{200b}"),
  ("\u{200e}", "Stops."),
  ("Note", "\u{ad}"),
]

test "a file opens if its document has a title and its statement has words" {
  tab = open_file(as_file(case_json("Note", "Stops.")))
  tab.click("Appeal")
  expect tab.texts(css(".letter :is(blockquote > *, .marked)")) == ["“Stops.”", "E1, Note"]
}

test "a file from before the risk box opens, with no statement telling of a risk" {
  tab = open_file(as_file(case_json("Note", "Stops.")))
  tab.click("Evidence")
  tab.click("Correct “Stops.”")
  expect not tab.is_checked(risk_box)
}

test "a file from before the fallback box opens, with no fallback ticked" {
  tab = open_file(as_file(case_json("Note", "Stops.").replace(`"level":"d"`, `"level":"c"`)))
  tab.click("Routes")
  expect not tab.is_checked("Also argue Walking (c), +6")
}

test "a file with a blank title or blank words is refused" {
  (title, words) = each(blanks)
  tab = open_file(as_file(case_json(title, words)))
  expect tab.is_visible("That file isn’t a case saved from this form, or it’s damaged.")
  expect tab.is_visible("Start a case")
}

test "a blank that's already in the browser isn't quoted, and its ground is marked" {
  (title, words) = each(blanks)
  tab = open_tab("/?step=appeal")
  store_json(tab, case_json(title, words))
  expect tab.texts(css(".letter :is(blockquote > *, .marked)")) == [plain_mark]
  expect tab.is_visible("No documents are cited.")
}

test "no copy is saved that wouldn't open again" {
  tab = open_tab("/?step=evidence")
  store_json(tab, case_json("Note", ""))
  tab.click("Case")
  tab.click("Save a copy")
  expect tab.downloads().is_empty()
  expect tab.is_visible(
    "A document has no title, or a statement has no words. Correct it under Evidence, and save again."
  )

  tab.click("Correct “”")
  tab.type("Exact words", "Stops.")
  tab.click("Save statement")
  tab.click("Case")
  tab.click("Save a copy")
  expect tab.downloads().size == 1
}
