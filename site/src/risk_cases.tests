// Follows a risk of harm through every screen: the evidence that it needs, and its contradictions.
import test_tabs { BrowserTab, css }
import ./helpers {
  all_clear, backing, case_at, case_with, downloaded_letter, labels, no_conflict, plain_mark, read,
  reminders, risk_mark, risky_washing, tick_risk, untold_risk,
}
import ./rules/account { Account, Days }
import ./rules/case { Case }
import ./rules/evidence { Document, Statement, When }

with test_tabs

test "a ground that rests on a risk isn't backed by a document that doesn't speak of harm" {
  tab = case_at("Findings", risky_washing())
  expect backing(tab) == ["No evidence"]
  tab.click("Routes")
  expect tab.texts(css("[data-rate=lower] small")) == ["10 points · 1 without evidence"]
  expect tab.texts(css(".large .unsupported")) == ["+6"]
  tab.click("Evidence")
  expect tab.texts(css(".gaps")) == ["No document yet backs the account of “Washing”."]
  expect reminders(tab) == ["No evidence supports ground 1"]
  expect downloaded_letter(tab).lines().filter(line => line.starts_with("[")) == ["[{risk_mark}]"]
  tab.set_printing(each(false, true))
  expect tab.texts(css(".letter :is(blockquote > *, .marked)"))
    == ["“I washed her twice this week.”", "E1, Diary", risk_mark]
  expect tab.is_visible("Diary. Cited in ground 1.")
}

test "ticking the statement backs the ground, and takes the mark away" {
  tab = case_at("Evidence", risky_washing())
  expect labels(tab) == ["Doesn’t mention the risk"]
  tick_risk(tab, "I washed her twice this week.")
  expect tab.texts(css(".statement .badge, .gaps")) == ["Backs the account"]
  expect backing(tab) == ["Backed"]
  tab.click("Routes")
  expect tab.texts(css("[data-rate=lower] small")) == ["10 points · fully backed"]
  tab.click("Appeal")
  expect tab.texts(css(".letter :is(cite, .marked)")) == ["E1, Diary"]
}

fn marks(case: Case) -> List<Text> { case_at("Appeal", case).texts(css(".marked")) }

test "a statement needs no tick if there are 4 bad days, or it goes beyond the bad days" {
  var case = risky_washing()
  diary = copy case.evidence.statements[0]
  case.change_entry(:washing, entry => entry.account.bad_days = 4)
  expect marks(case) == []

  case = risky_washing()
  case.evidence.put_statement(Statement { ..diary, when: each(When.most_days, When.good_days) })
  expect marks(case) == []
}

test "a statement about 2 risky bad days needs its tick, even if the good days are as hard" {
  var case = risky_washing()
  case.change_entry(:washing, entry => (entry.account.good_day, entry.account.bad_day) = (:d, :d))
  case.evidence.put_statement(Statement { ..case.evidence.statements[0], level: :d })
  tab = case_at("Findings", case)
  expect backing(tab) == ["No evidence"]
  tab.click("Appeal")
  expect tab.texts(css(".letter :is(blockquote > *, .marked)"))
    == ["“I washed her twice this week.”", "E1, Diary", risk_mark]
  expect labels(tab) == ["Doesn’t mention the risk"]

  if each(true, false) {
    tick_risk(tab, "I washed her twice this week.")
  } else {
    tab.visit("/?step=account&activity=washing")
    tab.click("4 bad days")
  }

  expect backing(tab) == ["Backed"]
  tab.click("Appeal")
  expect tab.texts(css(".letter :is(cite, .marked)")) == ["E1, Diary"]
}

test "a tick counts only on a document's statement that fits the ground" {
  var case = risky_washing()
  ticked = Statement { ..case.evidence.statements[0], id: 2, tells_of_risk: true }
  case.evidence.put_statement(
    each(
      Statement { ..ticked, source: :claimant },
      Statement { ..ticked, source: :assessor },
      Statement { ..ticked, level: :d },
      Statement { ..ticked, activity: :dressing },
      Statement { ..ticked, words: " " },
    )
  )

  expect marks(case) == [risk_mark]
}

test "a ground that rests on a risk and quotes no document has the plain mark" {
  var case = risky_washing()
  case.evidence.put_statement(Statement {
    ..case.evidence.statements[0],
    source: :claimant,
    tells_of_risk: each(false, true),
  })

  expect marks(case) == [plain_mark]
}

const gp_letter = Document { id: 1, title: "GP letter" }

const never_alone = Statement {
  id: 2,
  activity: :washing,
  source: :document(gp_letter.id),
  words: "Must never wash alone in a flare",
  level: :e,
  when: :bad_days,
  tells_of_risk: true,
}

// The GP and the claimant both tell of a risk in washing, and the account's box is unticked.
fn unticked_risk(bad_days: Days? = 3) -> Case {
  var case = case_with([(:cooking, :b, :d), (:washing, :b, :b)])
  case.change_entry(:washing, entry => {
    entry.account = Account { bad_days, good_day: :b, bad_day: :e }
  })

  case.evidence.put_document(gp_letter)
  case.evidence.put_statement(Statement {
    id: 1,
    activity: :cooking,
    source: :document(gp_letter.id),
    words: "Needs help to cook",
    level: :d,
    when: :most_days,
  })

  case.evidence.put_statement(never_alone)
  case.evidence.put_statement(Statement {
    ..never_alone,
    id: 3,
    source: :claimant,
    words: "I would fall",
  })

  case
}

fn contradictions(tab: BrowserTab) -> List<Text> { read(tab, "Findings", ".flags strong") }

fn washing_labels(tab: BrowserTab) -> List<Text> {
  tab.visit("/?step=account&activity=washing")
  tab.texts(css(".statement .badge"))
}

test "statements that tell of a risk contradict an account that doesn't, and change no score" {
  tab = case_at("Findings", unticked_risk())
  expect tab.texts(css("h2")) == ["2 contradictions"]
    and contradictions(tab) == [untold_risk, untold_risk]
  expect tab.texts(css(".flags .detail")) == [
    "E1, GP letter: “Must never wash alone in a flare” That says that trying alone would risk harm, but the account’s box for that is unticked.",
    "The claimant: “I would fall” That says that trying alone would risk harm, but the account’s box for that is unticked.",
  ]
  expect tab.texts(css(".flags .muted"))[0]
    == "Ask the claimant whether trying this alone on a bad day would risk harm."
  expect tab.texts(css(".effect"))[2] == "Agreed"
  expect washing_labels(tab) == ["Contradiction", "Contradiction"]
  expect tab.texts(css(".flags strong")) == [untold_risk, untold_risk]
  expect reminders(tab) == ["2 contradictions to look at"]
  expect tab.has_text(css(".letter"), "I should have 7 points")
}

test "ticking the account's box settles it, and opens a fully backed route" {
  tab = case_at("Account", unticked_risk())
  tab.visit("/?step=account&activity=washing")
  tab.click("On a bad day, trying this alone would risk harm")
  expect contradictions(tab) == [] and reminders(tab) == []
  expect tab.is_visible(all_clear)
  expect tab.has_text(css(".letter"), "I should have 13 points")
  expect tab.has_text(css(".letter"), "reached by ground 2 alone.")
  expect read(tab, "Routes", "[data-rate=lower] small") == ["10 points · fully backed"]
}

test "the risk is a contradiction from one bad day" {
  harsher = "A statement describes more difficulty than the account"
  weeks: List<(Days?, List<Text>)> = [
    (1, [untold_risk, untold_risk]),
    (5, [untold_risk, untold_risk]),
    (7, [untold_risk, untold_risk]),
    (0, [harsher, harsher]),
    (none, []),
  ]
  (bad_days, expected) = each(weeks)
  expect contradictions(case_at("Findings", unticked_risk(bad_days: bad_days))) == expected
}

test "a risk isn't counted as unchecked while the number of bad days is missing" {
  var case = case_with([(:washing, :b, :b)])
  case.change_entry(:washing, entry => entry.account = Account { good_day: :b, bad_day: :e })
  case.evidence.put_statement(Statement { ..never_alone, source: :claimant })
  tab = case_at("Findings", case)
  expect tab.texts(css("main > :is(h2, p)")) == ["No contradictions", no_conflict]
  expect reminders(tab) == ["The account of 1 activity is unfinished"]
}

test "it's one whoever told of it, even the assessor or a document that's kept back" {
  var case = unticked_risk()
  if each(true, false) {
    case.evidence.put_statement(Statement { ..never_alone, source: :assessor })
  } else {
    case.evidence.put_document(Document { ..gp_letter, is_kept_back: true })
  }

  expect contradictions(case_at("Findings", case)) == [untold_risk, untold_risk]
}

test "it counts beside the statement's other contradiction, under one label" {
  var case = unticked_risk()
  case.evidence.put_statement(Statement { ..never_alone, level: :d })
  tab = case_at("Findings", case)
  expect contradictions(tab)
    == ["A statement describes less difficulty than the account", untold_risk, untold_risk]
  expect washing_labels(tab) == ["Contradiction", "Contradiction"]
  expect reminders(tab) == ["3 contradictions to look at"]
}

const hard_to_square = "Two answers are hard to square"

// She can't walk at all on her risky bad days, and climbs stairs unaided every day.
fn risky_walking(bad_days: Days = 3) -> Case {
  var case = case_with([(:walking, :b, :b)])
  case.change_entry(:walking, entry => {
    entry.account = Account { bad_days, good_day: :b, bad_day: :e, is_risky: true }
  })

  case.evidence.put_document(gp_letter)
  case.evidence.put_statement(Statement { ..never_alone, activity: :walking, words: "Falls" })
  case
}

fn details(case: Case) -> List<Text> { case_at("Findings", case).texts(css(".flags .detail")) }

const and_yet = "“Cannot walk at all”, and yet (a) “Can climb a flight of stairs unaided”."

test "a difficulty that counts by its risk is hard to square with ease on every day" {
  tab = case_at("Findings", risky_walking())
  expect tab.texts(css("h2, .flags :is(a, strong, .detail)"))
    == ["1 contradiction", "Walking", hard_to_square, "On bad days the account has (e) {and_yet}"]
  expect reminders(tab) == ["1 contradiction to look at"]
  expect tab.has_text(css(".letter"), "I should have 12 points")
}

test "it's about most days from 4 bad days, and isn't flagged with 1" {
  expect details(risky_walking(bad_days: 4)) == ["On most days the account has (e) {and_yet}"]
  expect details(risky_walking(bad_days: 1)) == []
}

test "it isn't flagged if the other activity has bad days of its own" {
  var case = risky_walking()
  case.change_entry(:stairs, entry => {
    entry.account = Account { bad_days: 3, good_day: :a, bad_day: :d }
  })

  expect details(case) == []
}

test "a pair that's hard to square on good days and on bad days counts once" {
  var case = risky_walking()
  case.change_entry(:walking, entry => entry.account.good_day = :d)
  expect details(case) == [
    "On most days the account has (d) “Can walk 20 metres at most”, and yet (a) “Can climb a flight of stairs unaided”.",
  ]
}
