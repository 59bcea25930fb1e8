// Follows a fallback through every screen that it touches.
import test_tabs { BrowserTab, css }
import ./helpers { case_at, case_with, example_at }
import ./rules/account { Account }
import ./rules/case { Case }
import ./rules/evidence { Document, Source, Statement, When }
import ./rules/scheme { Activity, Level }

with test_tabs

const diary = 1

fn said(activity: Activity, level: Level, words: Str, when: When = :most_days) -> Statement {
  Statement { id: 0, activity, source: :document(diary), words, level, when }
}

fn with_diary(take case: Case, statements: [Statement]) -> Case {
  case.evidence.put_document(Document { id: diary, title: "Diary" })
  for id, statement in statements { case.evidence.put_statement(Statement { ..statement, id }) }

  case
}

const helped = "I helped her cook."

// The decision gives 8 points, and she can't cook at all, which would make 14.
fn cannot_cook(statement: Statement = said(:cooking, :d, helped)) -> Case {
  with_diary(case_with([(:cooking, :b, :e), (:washing, :b, :b), (:dressing, :d, :d)]), [statement])
}

// Washing counts as (e) only because its 2 bad days are risky, and no statement is ticked.
fn risky_washing() -> Case {
  var case = case_with([])
  case.change_entry(:washing, entry => {
    entry.account = Account { bad_days: 2, good_day: :b, bad_day: :e, is_risky: true }
  })

  with_diary(case, [
    said(:washing, :e, "I washed her.", when: :bad_days),
    said(:washing, :d, "I helped her in.", when: :bad_days),
    said(:washing, :b, "She used the seat.", when: :good_days),
  ])
}

fn go(tab: BrowserTab, step: Str) { tab.click(css(".steps span", text: step)) }

fn read(tab: BrowserTab, step: Str, selector: Str) -> List<Text> {
  go(tab, step)
  tab.texts(css(selector))
}

fn findings(tab: BrowserTab) -> List<Text> { read(tab, "Findings", "td .badge") }

fn labels(tab: BrowserTab) -> List<Text> { read(tab, "Evidence", ".statement .badge") }

test "a milder document backs a fallback, and its dispute is still unsupported" {
  tab = case_at("Findings", cannot_cook())
  expect findings(tab) == ["Backs only (d)"] and tab.count(css("td .badge.warning")) == 1
  expect labels(tab) == ["Backs a fallback", "Contradiction"]
  expect tab.texts(css(".gaps")) == ["No document yet backs the account of “Cooking”."]
  expect read(tab, "Routes", "[data-rate=lower] small") == ["14 points · 1 without evidence"]
  expect tab.texts(css(".large .unsupported")) == ["+6"]
}

test "there's no fallback at the decision's description, or without a document" {
  statement = said(:cooking, :d, helped)
  tab = case_at(
    "Findings",
    cannot_cook(
      statement: each(
        Statement { ..statement, level: :b },
        Statement { ..statement, source: :claimant },
        Statement { ..statement, source: :assessor },
        Statement { ..statement, source: :adviser },
      )
    ),
  )
  expect findings(tab) == ["No evidence"]
  expect not read(tab, "Account", ".statement .badge").has("Backs a fallback")
}

test "only the evidence that fits the fallback is labelled as backing it" {
  tab = case_at("Findings", risky_washing())
  expect findings(tab) == ["Backs only (b)"]
  expect labels(tab) == ["Doesn’t mention the risk", "Contradiction", "Backs a fallback"]
  tick_risk(tab, "I helped her in.")
  expect labels(tab) == ["Doesn’t mention the risk", "Backs a fallback", "Contradiction"]
  expect tab.count(css(".statement:nth-child(2) .badge")) == 2
  expect findings(tab) == ["Backs only (d)"]
}

fn tick_risk(tab: BrowserTab, words: Str) {
  go(tab, "Evidence")
  tab.click("Correct “{words}”")
  tab.click("Says that trying alone would risk harm")
  tab.click("Save statement")
}
