// Follows a document that's kept back through every screen that it touches.
import test_tabs { BrowserTab, css, open_tab }
import time
import ./helpers {
  add_document, add_statement, backing, case_at, case_with, correct_description, downloaded_letter,
  example_at, go, keep_back_box, labels, mark_for_e, open_file, plain_mark, read, reminders,
  saved_copy, toggle_kept_back,
}
import ./rules/account { Account }
import ./rules/case { Case }
import ./rules/evidence { Document, Statement }

with test_tabs

const report = "Psychiatric report"

// Each document has one statement that fits Cooking (e) on most days.
fn report_and_diary() -> Case {
  var case = case_with([(:cooking, :b, :e), (:washing, :b, :b)])
  case.evidence.put_document(Document {
    id: 70,
    title: report,
    author: "Crisis team",
    date: time.Date.of(2026, 6, 3),
  })

  case.evidence.put_document(Document { id: 30, title: "Diary" })
  for id, (document, words) in [(70, "Too unwell to use a stove."), (30, "I made all the meals.")] {
    case.evidence.put_statement(Statement {
      id,
      activity: :cooking,
      source: :document(document),
      words,
      level: :e,
      when: :most_days,
    })
  }

  case
}

fn with_report_kept_back() -> BrowserTab {
  tab = case_at("Evidence", report_and_diary())
  toggle_kept_back(tab, report)
  tab
}

fn cards(tab: BrowserTab) -> List<Text> { read(tab, "Evidence", ".exhibit :is(.stamp, h3)") }

// The letter's citations and marks, and then its list of documents.
fn cited(tab: BrowserTab) -> List<Text> {
  read(tab, "Appeal", ".letter :is(cite, .marked, h3 ~ .detail > *)")
}

// Which of the report's words, title, author and date are in this text.
fn traces(text: Str) -> List<Bool> {
  ["Too unwell", report, "Crisis team", "3 June 2026"].map(trace => text.contains(trace))
}

test "the letter argues the same ground without the report, and the diary becomes E1" {
  tab = case_at("Appeal", report_and_diary())
  expect cited(tab) == [
    "E1, {report}",
    "E2, Diary",
    "E1",
    "{report}, Crisis team, 3 June 2026. Cited in ground 1.",
    "E2",
    "Diary. Cited in ground 1.",
  ]
  toggle_kept_back(tab, report)
  expect cited(tab) == ["E1, Diary", "E1", "Diary. Cited in ground 1."]
  expect tab.has_text(css(".letter"), "I should have 10 points, which means the lower rate.")
  expect downloaded_letter(tab).contains("E1: Diary. Cited in ground 1.")
  expect reminders(tab) == ["You’ve kept back 1 document"]
}

test "nothing of the report is on the screen, on paper, in the copy or in the download" {
  is_sent = each(true, false)
  tab = case_at("Evidence", report_and_diary())
  if not is_sent { toggle_kept_back(tab, report) }
  expected = List.filled(4, is_sent)
  expect traces(downloaded_letter(tab)) == expected
  expect traces(tab.screen()) == expected
  tab.click("Copy")
  expect tab.copied() == downloaded_letter(tab)
  tab.set_printing(true)
  expect traces(tab.screen()) == expected
}

fn expect_report_kept_back(tab: BrowserTab) {
  expect cards(tab) == ["Kept back", report, "E1", "Diary"]
  expect labels(tab) == ["Kept back", "Backs the account"]
  expect read(tab, "Account", ".statement :is(strong, .badge)")
    == [report, "Kept back", "E1, Diary", "Backs the account"]
  tab.click("Add a statement")
  expect tab.texts(css("option[value^=document]")) == [report, "E1, Diary"]
  tab.click("Cancel")
}

test "the report stays kept back after a reload and in a file, and unticking it loses nothing" {
  tab = case_at("Appeal", report_and_diary())
  at_first = downloaded_letter(tab)
  toggle_kept_back(tab, report)
  expect_report_kept_back(tab)
  tab.reload()
  expect_report_kept_back(tab)

  other = open_file(saved_copy(tab))
  expect_report_kept_back(other)
  toggle_kept_back(other, report)
  expect downloaded_letter(other) == at_first
  expect reminders(other) == []
}

test "the report's statements can be added, corrected and removed, and are still checked" {
  tab = with_report_kept_back()
  before = downloaded_letter(tab)
  go(tab, "Evidence")
  add_statement(tab, report, "Well groomed.", "Washing", "(a) Can wash and bathe unaided")
  expect labels(tab) == ["Kept back", "Kept back", "Contradiction", "Backs the account"]
  expect read(tab, "Findings", "h2.later") == ["1 contradiction"]
  expect tab.texts(css(".flags .detail"))[0].starts_with("{report}: “Well groomed.”")
  expect reminders(tab) == ["1 contradiction to look at", "You’ve kept back 1 document"]
  expect downloaded_letter(tab) == before

  correct_description(tab, "Well groomed.", "(b) Needs a seat, a rail or another aid to wash")
  expect labels(tab) == ["Kept back", "Kept back", "Backs the account"]
  tab.click("Remove “Well groomed.”")
  tab.click("Remove")
  expect labels(tab) == ["Kept back", "Backs the account"]
}

test "a document that isn't cited keeps its number, unless it's kept back too" {
  tab = with_report_kept_back()
  add_document(tab, "Pharmacy list")
  add_document(tab, "Clinic letter")
  add_statement(tab, "Clinic letter", "Unable to cook.", "Cooking", "(e) Cannot cook at all")
  expect read(tab, "Evidence", ".stamp") == ["Kept back", "E1", "E2", "E3"]
  expect cited(tab) == [
    "E1, Diary", "E3, Clinic letter",
    "E1", "Diary. Cited in ground 1.",
    "E3", "Clinic letter. Cited in ground 1.",
  ]

  toggle_kept_back(tab, "Pharmacy list")
  expect read(tab, "Evidence", ".stamp") == ["Kept back", "E1", "Kept back", "E2"]
  expect cited(tab) == [
    "E1, Diary", "E2, Clinic letter",
    "E1", "Diary. Cited in ground 1.",
    "E2", "Clinic letter. Cited in ground 1.",
  ]
  expect reminders(tab) == ["You’ve kept back 2 documents"]
}

test "the keep-back box is saved with its document, outlasts a correction, and removal still asks" {
  tab = case_at("Evidence", report_and_diary())
  tab.click("Correct {report}")
  tab.click(keep_back_box)
  tab.click("Cancel")
  expect cards(tab) == ["E1", report, "E2", "Diary"]

  toggle_kept_back(tab, report)
  tab.click("Correct {report}")
  expect tab.is_checked(keep_back_box)
  tab.type("Title", "Crisis report")
  tab.click("Save document")
  expect cards(tab) == ["Kept back", "Crisis report", "E1", "Diary"]

  tab.click("Remove Crisis report")
  expect tab.is_visible("Its 1 statement will go too.")
  tab.click("Remove")
  expect cards(tab) == ["E1", "Diary"]
}

test "a ground that only kept-back documents backed is marked, and unsupported on every screen" {
  tab = with_report_kept_back()
  toggle_kept_back(tab, "Diary")
  expect tab.texts(css(".gaps, .empty")) == ["No document yet backs the account of “Cooking”."]
  expect backing(tab) == ["No evidence"]
  expect read(tab, "Routes", ".on-documents p, .routes small")
    == ["On the documents alone: 4 points, no award.", "10 points · 1 without evidence"]
  expect cited(tab) == [plain_mark]
  expect tab.is_visible("No documents are cited.")
}

test "a milder diary gives a fallback once the report is kept back, unless it's kept back too" {
  var case = report_and_diary()
  case.evidence.put_statement(Statement { ..case.evidence.statements[1], level: :d })
  tab = case_at("Evidence", case)
  toggle_kept_back(tab, report)
  go(tab, "Routes")
  tab.click("Also argue Cooking (d), +3")
  expect cited(tab)[..2] == [mark_for_e, "E1, Diary"]
  with_fallback = downloaded_letter(tab)

  toggle_kept_back(tab, "Diary")
  expect labels(tab) == ["Kept back", "Kept back", "Contradiction"]
  expect cited(tab) == [plain_mark]
  toggle_kept_back(tab, "Diary")
  expect downloaded_letter(tab) == with_fallback
}

test "a kept-back statement that omits the risk has neither that label nor that mark" {
  var case = report_and_diary()
  case.evidence.remove_document(30)
  case.evidence.put_statement(Statement { ..case.evidence.statements[0], when: :bad_days })
  case.change_entry(:cooking, entry => {
    entry.account = Account { bad_days: 2, good_day: :b, bad_day: :e, is_risky: true }
  })

  tab = case_at("Evidence", case)
  expect labels(tab) == ["Doesn’t mention the risk"]
  toggle_kept_back(tab, report)
  expect labels(tab) == ["Kept back"]
  expect cited(tab) == [plain_mark]
}

test "the reminder comes last, and leads to Evidence" {
  tab = example_at("Routes")
  tab.click("Dispute Using stairs")
  toggle_kept_back(tab, "Care diary")
  expect reminders(tab) == [
    "No evidence supports grounds 2, 4 and 5",
    "3 contradictions to look at",
    "You’ve left out 1 dispute",
    "You’ve kept back 1 document",
  ]
  tab.click("You’ve kept back 1 document")
  expect tab.texts(css("h1")) == ["The evidence"]
}

test "neither the download nor the printout says that anything was kept back" {
  tab = with_report_kept_back()
  expect not downloaded_letter(tab).lower_ascii().contains("kept back")
  expect tab.screen().contains("kept back")
  tab.set_printing(true)
  expect not tab.screen().lower_ascii().contains("kept back")
}

test "a correction that was begun earlier doesn't send what another tab has since kept back" {
  tab = case_at("Evidence", report_and_diary())
  tab.click("Correct {report}")
  tab.type("Title", "Crisis report")

  other = open_tab("/")
  toggle_kept_back(other, report)
  expect tab.is_checked(keep_back_box)
  tab.click("Save document")
  expect cards(other) == ["Kept back", "Crisis report", "E1", "Diary"]
}

test "a box that another tab ticked can still be unticked" {
  tab = case_at("Evidence", report_and_diary())
  tab.click("Correct {report}")

  other = open_tab("/")
  toggle_kept_back(other, report)
  tab.click(keep_back_box)
  toggle_kept_back(other, "Diary")
  tab.click("Save document")
  expect cards(other) == ["E1", report, "Kept back", "Diary"]
}

test "the example has nothing kept back, and a new document's box starts unticked" {
  tab = example_at("Appeal")
  expect tab.texts(css(".letter h3 ~ .detail > *")) == [
    "E1",
    "Rheumatology clinic letter, Dr Anand, 14 September 2026. Cited in grounds 1 and 6.",
    "E2",
    "Care diary, Nina Whitlock, daughter, 30 October 2026. Cited in ground 4.",
    "E3",
    "Home visit report, J. Okoro, occupational therapist, 3 August 2026. Cited in ground 3.",
  ]
  expect read(tab, "Evidence", ".stamp") == ["E1", "E2", "E3"]
  tab.click("Add a document")
  expect not tab.is_checked(keep_back_box)
}

const file_from_before_keep_back_box = `{"appeal_case":{"claimant":"Ivo Marsh","reference":"R-7","decided_on":"2027-02-20","entries":[["walking",{"awarded":"a","account":{"bad_days":7,"bad_day":"d","is_risky":false},"is_left_out":false,"is_fallback_ticked":false}],["stairs",{"awarded":"a"}],["journeys",{"awarded":"a"}]],"evidence":{"documents":[{"id":1,"title":"Note","author":"Dr Amis"}],"statements":[{"id":1,"activity":"walking","source":{"document":1},"words":"Stops.","page":"2","level":"d","when":"most_days","tells_of_risk":false}]},"is_example":false}}`

test "a file from before the keep-back box has nothing kept back, and gives the letter that it did" {
  tab = open_file(file_from_before_keep_back_box)
  expect cards(tab) == ["E1", "Note"]
  expect downloaded_letter(tab)
      .lines()
      .filter(line => not line.is_empty() and not line.starts_with("--"))
    == [
      "Grounds of appeal",
      "Claimant: Ivo Marsh",
      "Reference: R-7",
      "Date of decision: 20 February 2027",
      "I appeal against the decision on my claim for Everyday Support Payment.",
      "What I ask for",
      "Getting around: the decision gave me 0 points, which means no award. On ground 1, with the other findings unchanged, I should have 9 points, which means the lower rate. The 8 points for the lower rate are reached by ground 1 alone.",
      "Ground 1: Walking",
      "The decision found (a) “Can walk more than 200 metres”, for 0 points. It should have found (d) “Can walk 20 metres at most”, for 9 points.",
      "Every day, I can walk 20 metres at most. Description (d) counts because it is true on most days.",
      "    “Stops.”",
      "    (E1, Note, page 2)",
      "Evidence relied on",
      "E1: Note, Dr Amis. Cited in ground 1.",
      "Signed: ____________________    Date: ____________",
    ]
}

test "a tick that's misspelt or null in a file is read as unticked" {
  (field, stamp) = each(
    (`"is_kept_back":true`, "Kept back"),
    (`"is_kept_bak":true`, "E1"),
    (`"is_kept_back":null`, "E1"),
  )
  tab = open_file(file_from_before_keep_back_box.replace(`"author":"Dr Amis"`, field))
  expect cards(tab) == [stamp, "Note"]
}
