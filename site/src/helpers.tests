// The cases, steps and words that the page's tests share.
import json
import test_tabs { BrowserTab, css, open_tab }
import time
import ./rules/account { Account }
import ./rules/case { Case, Entry }
import ./rules/evidence { Document, Statement }
import ./rules/scheme { Activity, Level }

pub const plain_mark = "No supporting evidence. This ground rests on my own account alone."
pub const mark_for_e = "No supporting evidence for (e). That rests on my own account alone."

pub const risk_mark =
  "No supporting evidence of the risk of harm. That rests on my own account alone."

pub const all_clear = "Nothing is missing, and nothing conflicts."
pub const no_conflict = "Nothing that’s been entered so far conflicts with anything else."
pub const untold_risk = "A statement tells of a risk that the account doesn’t"

pub const risk_box = "Says that trying alone would risk harm"
pub const keep_back_box = "Keep back from the appeal"

pub fn blank_case() -> BrowserTab {
  tab = open_tab("/")
  tab.click("Start a case")
  tab
}

pub fn example_at(step: Str) -> BrowserTab {
  tab = open_tab("/")
  tab.click("Explore an example")
  tab.click(step)
  tab
}

pub fn case_at(step: Str, case: Case) -> BrowserTab {
  tab = open_tab("/")
  store_case(tab, case)
  tab.click(step)
  tab
}

// Puts a case in the browser, as another tab would.
pub fn store_case(tab: BrowserTab, case: Case) { store_json(tab, json.encode(case)) }

pub fn store_json(tab: BrowserTab, case_json: Str) {
  tab.store(:unsent, "appeal", stored_text(case_json))
}

pub fn stored_text(case_json: Str, opening: Int? = none) -> Text {
  rest = if opening is some(id) { ",\"opening\":{id}" } else { "" }
  "\{\"case\":{case_json}{rest}}"
}

// Opens a file in a browser that has no case.
pub fn open_file(contents: Str) -> BrowserTab {
  tab = open_tab("/", browser: "colleague")
  tab.add_file("case.json", "application/json", contents.bytes)
  tab.type(css("input[type=file]"), "case.json")
  tab
}

pub fn saved_copy(tab: BrowserTab) -> Text {
  tab.click("Case")
  tab.click("Save a copy")
  last_download(tab)
}

pub fn downloaded_letter(tab: BrowserTab) -> Text {
  go(tab, "Appeal")
  tab.click("Download")
  last_download(tab)
}

fn last_download(tab: BrowserTab) -> Text {
  (tab.downloads().last() else panic("nothing was downloaded")).text()
}

pub fn close_case(tab: BrowserTab) {
  for label in ["Case", "Close this case…", "Close and erase"] { tab.click(label) }
}

pub fn go(tab: BrowserTab, step: Str) { tab.click(css(".steps span", text: step)) }

pub fn read(tab: BrowserTab, step: Str, selector: Str) -> List<Text> {
  go(tab, step)
  tab.texts(css(selector))
}

pub fn labels(tab: BrowserTab) -> List<Text> { read(tab, "Evidence", ".statement .badge") }

// The Evidence column of Findings.
pub fn backing(tab: BrowserTab) -> List<Text> { read(tab, "Findings", "td .badge") }

pub fn reminders(tab: BrowserTab) -> List<Text> { read(tab, "Appeal", ".reminders li") }

pub fn add_document(tab: BrowserTab, title: Str) {
  tab.click("Add a document")
  tab.type("Title", title)
  tab.click("Save document")
}

// Ticks or unticks a document's box, and saves it.
pub fn toggle_kept_back(tab: BrowserTab, title: Str) {
  go(tab, "Evidence")
  tab.click("Correct {title}")
  tab.click(keep_back_box)
  tab.click("Save document")
}

pub fn add_statement(tab: BrowserTab, source: Str, words: Str, activity: Str, description: Str) {
  tab.click("Add a statement from {source}")
  tab.type("Activity", activity)
  fill_statement(tab, words, description)
  tab.click("Save statement")
}

// Fills in an open dialog that has its source and its activity, with a statement about most days.
pub fn fill_statement(tab: BrowserTab, words: Str, description: Str) {
  tab.type("Exact words", words)
  tab.type("Which days", "On most days")
  tab.type("Description that it fits", description)
}

pub fn correct_description(tab: BrowserTab, words: Str, description: Str) {
  go(tab, "Evidence")
  tab.click("Correct “{words}”")
  tab.type("Description that it fits", description)
  tab.click("Save statement")
}

pub fn tick_risk(tab: BrowserTab, words: Str) {
  go(tab, "Evidence")
  tab.click("Correct “{words}”")
  tab.click(risk_box)
  tab.click("Save statement")
}

// Each finding is an activity, what was awarded, and what the account has on every day. The rest
// have (a) in both. A test's clock starts on 1 March 2027, so the appeal is in time.
pub fn case_with(findings: [(Activity, Level, Level)]) -> Case {
  var case = Case { claimant: "Ivo Marsh", reference: "R-7", decided_on: time.Date.of(2027, 2, 20) }
  for (activity, awarded, told) in Activity.all.map(it => (it, Level.a, Level.a)) + findings {
    case.entries[activity] = Entry { awarded, account: Account { bad_days: 0, good_day: told } }
  }

  case
}

// Washing counts as (e) only because its 2 bad days are risky, and the diary doesn't mention harm.
pub fn risky_washing() -> Case {
  var case = case_with([(:cooking, :b, :b)])
  case.entries[:washing] = Entry {
    awarded: :b,
    account: Account { bad_days: 2, good_day: :b, bad_day: :e, is_risky: true },
  }

  case.evidence.put_document(Document { id: 1, title: "Diary" })
  case.evidence.put_statement(Statement {
    id: 1,
    activity: :washing,
    source: :document(1),
    words: "I washed her twice this week.",
    level: :e,
    when: :bad_days,
  })

  case
}
