// Follows the contradictions that turn on a risk of harm through every screen that they touch.
import test_tabs { BrowserTab, css }
import ./helpers { all_clear, case_at, case_with, read, reminders, untold_risk }
import ./rules/account { Account, Days }
import ./rules/case { Case }
import ./rules/evidence { Document, Statement }

with test_tabs

const gp_letter = Document { id: 1, title: "GP letter" }

const never_alone = Statement {
  id: 2,
  activity: :washing,
  source: :document(gp_letter.id),
  words: "Must never wash alone in a flare",
  level: :e,
  when: :bad_days,
  tells_of_risk: true,
}

// The GP and the claimant both tell of a risk in washing, and the account's box is unticked.
fn unticked_risk(bad_days: Days? = 3) -> Case {
  var case = case_with([(:cooking, :b, :d), (:washing, :b, :b)])
  case.change_entry(:washing, entry => {
    entry.account = Account { bad_days, good_day: :b, bad_day: :e }
  })

  case.evidence.put_document(gp_letter)
  case.evidence.put_statement(Statement {
    id: 1,
    activity: :cooking,
    source: :document(gp_letter.id),
    words: "Needs help to cook",
    level: :d,
    when: :most_days,
  })

  case.evidence.put_statement(never_alone)
  case.evidence.put_statement(Statement {
    ..never_alone,
    id: 3,
    source: :claimant,
    words: "I would fall",
  })

  case
}

fn contradictions(tab: BrowserTab) -> List<Text> { read(tab, "Findings", ".flags strong") }

fn washing_labels(tab: BrowserTab) -> List<Text> {
  tab.visit("/?step=account&activity=washing")
  tab.texts(css(".statement .badge"))
}

test "statements that tell of a risk contradict an account that doesn't, and change no score" {
  tab = case_at("Findings", unticked_risk())
  expect tab.texts(css("h2")) == ["2 contradictions"]
    and contradictions(tab) == [untold_risk, untold_risk]
  expect tab.texts(css(".flags .detail")) == [
    "E1, GP letter: “Must never wash alone in a flare” That says that trying alone would risk harm, but the account’s box for that is unticked.",
    "The claimant: “I would fall” That says that trying alone would risk harm, but the account’s box for that is unticked.",
  ]
  expect tab.texts(css(".flags .muted"))[0]
    == "Ask the claimant whether trying this alone on a bad day would risk harm."
  expect tab.texts(css(".effect"))[2] == "Agreed"
  expect washing_labels(tab) == ["Contradiction", "Contradiction"]
  expect tab.texts(css(".flags strong")) == [untold_risk, untold_risk]
  expect reminders(tab) == ["2 contradictions to look at"]
  expect tab.has_text(css(".letter"), "I should have 7 points")
}

test "ticking the account's box settles it, and opens a fully backed route" {
  tab = case_at("Account", unticked_risk())
  tab.visit("/?step=account&activity=washing")
  tab.click("On a bad day, trying this alone would risk harm")
  expect contradictions(tab) == [] and reminders(tab) == []
  expect tab.is_visible(all_clear)
  expect tab.has_text(css(".letter"), "I should have 13 points")
  expect tab.has_text(css(".letter"), "reached by ground 2 alone.")
  expect read(tab, "Routes", "[data-rate=lower] small") == ["10 points · fully backed"]
}

test "the risk is a contradiction from one bad day" {
  harsher = "A statement describes more difficulty than the account"
  weeks: List<(Days?, List<Text>)> = [
    (1, [untold_risk, untold_risk]),
    (5, [untold_risk, untold_risk]),
    (7, [untold_risk, untold_risk]),
    (0, [harsher, harsher]),
    (none, []),
  ]
  (bad_days, expected) = each(weeks)
  expect contradictions(case_at("Findings", unticked_risk(bad_days: bad_days))) == expected
}

test "it's one whoever told of it, even the assessor or a document that's kept back" {
  var case = unticked_risk()
  if each(true, false) {
    case.evidence.put_statement(Statement { ..never_alone, source: :assessor })
  } else {
    case.evidence.put_document(Document { ..gp_letter, is_kept_back: true })
  }

  expect contradictions(case_at("Findings", case)) == [untold_risk, untold_risk]
}

test "it counts beside the statement's other contradiction, under one label" {
  var case = unticked_risk()
  case.evidence.put_statement(Statement { ..never_alone, level: :d })
  tab = case_at("Findings", case)
  expect contradictions(tab)
    == ["A statement describes less difficulty than the account", untold_risk, untold_risk]
  expect washing_labels(tab) == ["Contradiction", "Contradiction"]
  expect reminders(tab) == ["3 contradictions to look at"]
}

const hard_to_square = "Two answers are hard to square"

// She can't walk at all on her risky bad days, and climbs stairs unaided every day.
fn risky_walking(bad_days: Days = 3) -> Case {
  var case = case_with([(:walking, :b, :b)])
  case.change_entry(:walking, entry => {
    entry.account = Account { bad_days, good_day: :b, bad_day: :e, is_risky: true }
  })

  case.evidence.put_document(gp_letter)
  case.evidence.put_statement(Statement { ..never_alone, activity: :walking, words: "Falls" })
  case
}

fn details(case: Case) -> List<Text> { case_at("Findings", case).texts(css(".flags .detail")) }

const and_yet = "“Cannot walk at all”, and yet (a) “Can climb a flight of stairs unaided”."

test "a difficulty that counts by its risk is hard to square with ease on every day" {
  tab = case_at("Findings", risky_walking())
  expect tab.texts(css("h2, .flags :is(a, strong, .detail)"))
    == ["1 contradiction", "Walking", hard_to_square, "On bad days the account has (e) {and_yet}"]
  expect reminders(tab) == ["1 contradiction to look at"]
  expect tab.has_text(css(".letter"), "I should have 12 points")
}

test "it's about most days from 4 bad days, and isn't flagged with 1" {
  expect details(risky_walking(bad_days: 4)) == ["On most days the account has (e) {and_yet}"]
  expect details(risky_walking(bad_days: 1)) == []
}

test "it isn't flagged if the other activity has bad days of its own" {
  var case = risky_walking()
  case.change_entry(:stairs, entry => {
    entry.account = Account { bad_days: 3, good_day: :a, bad_day: :d }
  })

  expect details(case) == []
}

test "a pair that's hard to square on good days and on bad days counts once" {
  var case = risky_walking()
  case.change_entry(:walking, entry => entry.account.good_day = :d)
  expect details(case) == [
    "On most days the account has (d) “Can walk 20 metres at most”, and yet (a) “Can climb a flight of stairs unaided”.",
  ]
}
