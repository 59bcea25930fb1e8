import test_tabs { css, open_tab }
import ../helpers { add_document, add_statement, blank_case, example_at, fill_statement }

with test_tabs

test "a statement from a new document fills a gap in the evidence" {
  tab = example_at("Evidence")
  expect tab.texts(css(".gaps")) == [
    "No document yet backs the account of “Eating and drinking”, “Taking medicines” and “Using stairs”.",
  ]
  add_document(tab, "Pharmacy note")
  add_statement(
    tab,
    "Pharmacy note",
    "We ring her to remind her.",
    "Taking medicines",
    "(c) Needs prompting to take medicines",
  )
  expect tab.texts(css(".stamp")) == ["E1", "E2", "E3", "E4"]
  expect tab.texts(css(".gaps"))
    == ["No document yet backs the account of “Eating and drinking” and “Using stairs”."]
}

test "a document needs a title, and can be corrected" {
  tab = blank_case()
  tab.click("Evidence")
  expect tab.is_visible(css(".empty"))
  tab.click("Add a document")
  tab.type("Date, if known", "2026-05-04")
  tab.click("Save document")
  expect tab.is_visible("Give the document a title.")
  tab.type("Title", "Diary")
  tab.click("Save document")
  tab.click("Correct Diary")
  tab.type("Author, if known", "Sam")
  tab.click("Save document")
  expect tab.texts(css(".exhibit hgroup > *")) == ["Diary", "Sam · 4 May 2026"]
}

test "removing a document takes its statements and its support" {
  tab = example_at("Evidence")
  expect tab.count(css("blockquote")) == 12
  tab.click("Remove Rheumatology clinic letter")
  expect tab.is_visible("Its 2 statements will go too.")
  tab.click("Remove")
  expect tab.count(css("blockquote")) == 10
  expect tab.texts(css(".exhibit h3")) == ["Care diary", "Home visit report"]
  expect tab.has_text(css(".gaps"), "“Cooking”") and tab.has_text(css(".gaps"), "“Walking”")
}

test "a statement isn't saved against a document that another tab has removed" {
  tab = example_at("Account")
  tab.click("Add a statement")
  tab.type("Who said it", "E2, Care diary")
  fill_statement(tab, "I cooked again.", "(e) Cannot cook at all")

  other = open_tab("/?step=evidence")
  other.click("Remove Care diary")
  other.click("Remove")

  tab.click("Save statement")
  expect tab.is_visible("That document has been removed. Choose another source.")
  expect tab.value("Exact words") == "I cooked again."
}

test "a title or a statement that can't be seen isn't saved" {
  unseen = each("\u{200b}", "\u{ad}", "\u{200e}")
  tab = example_at("Evidence")
  tab.click("Add a document")
  tab.type("Title", unseen)
  tab.click("Save document")
  expect tab.is_visible("Give the document a title.")
  tab.click("Cancel")

  tab.click(css("[aria-label^='Correct “Grip']"))
  tab.type("Exact words", unseen)
  tab.click("Save statement")
  expect tab.is_visible("Enter the words that were said.")
}

test "a statement that's being typed outlasts its document's card" {
  tab = example_at("Evidence")
  tab.click("Add a statement from Care diary")
  tab.type("Exact words", "I cooked again.")

  other = open_tab("/?step=evidence")
  other.click("Remove Care diary")
  other.click("Remove")
  expect tab.is_visible("Save statement") and tab.value("Exact words") == "I cooked again."
}

test "Back doesn't throw away a statement that's being typed" {
  tab = example_at("Evidence")
  tab.click("Add a statement from Care diary")
  tab.type("Exact words", "I cooked again.")
  tab.back()
  expect tab.is_visible("Save statement") and tab.value("Exact words") == "I cooked again."
}

test "the question before a removal doesn't follow another tab's changes" {
  tab = example_at("Evidence")
  tab.click("Remove Care diary")
  other = open_tab("/?step=evidence")
  add_statement(other, "Care diary", "I cooked again.", "Cooking", "(e) Cannot cook at all")
  expect tab.is_visible("Its 1 statement will go too.")
  tab.click("Remove")
  expect other.count(css("blockquote")) == 11
}
