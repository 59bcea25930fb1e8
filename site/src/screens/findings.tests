import test_tabs { BrowserTab, css, open_tab }
import ../helpers {
  backing, blank_case, case_at, case_with, example_at, fill_statement, no_conflict, store_case,
  untold_risk,
}
import ../rules/account { Account, Days }
import ../rules/case { Entry }
import ../rules/evidence { Statement }

with test_tabs

test "the table sets the decision beside the account" {
  tab = example_at("Findings")
  expect tab.texts(css("td:nth-child(2) b")) == ["2", "0", "2", "0", "1", "0", "1", "3", "1", "0"]
  expect tab.texts(css("td:nth-child(3) b")) == ["5", "2", "4", "4", "2", "0", "0", "6", "4", "0"]
  expect tab.texts(css("td:nth-child(4) b")) == ["+3", "+2", "+2", "+4", "+1", "−1", "+3", "+3"]
  expect backing(tab)
    == ["Backed", "No evidence", "Backed", "Backed", "No evidence", "Backed", "Backs only (c)"]
  expect tab.texts(css(".effect"))[4..8]
    == ["Could raise the award", "Agreed", "At risk", "Could raise the award"]
}

test "a dispute that no route needs is said to change nothing" {
  tab = example_at("Decision")
  tab.click("Walking, 6 points")
  tab.click("Using stairs, 2 points")
  tab.click("Findings")
  expect tab.texts(css(".effect"))[7..] == ["Agreed", "Can’t raise the award", "Agreed"]
}

test "each contradiction is explained, and links to its activity" {
  tab = example_at("Findings")
  expect tab.texts(css("h2")) == ["3 contradictions"]
  expect tab.texts(css(".flags .detail")) == [
    "The assessor: “Was seen to use a button hook to fasten her coat.” That fits (b) on most days, but the decision found (a) “Can dress and undress unaided”.",
    "A tribunal can look at the whole award, and could take away 1 point.",
    "E3, Home visit report: “Usually manages the stairs with the rail, resting halfway.” That fits (c) on most days, but the account has (d) “Needs someone’s help on stairs”.",
  ]
  tab.click(css(".flags a", text: "Using stairs"))
  expect tab.texts(css("h2")) == ["Using stairs"]
  expect tab.texts(css(".flags strong"))
    == ["A statement describes less difficulty than the account"]
}

test "a blank case has nothing to compare" {
  tab = blank_case()
  tab.click("Findings")
  expect tab.texts(css(".effect")) == List.filled(10, Text("Unfinished"))
  expect tab.texts(css("h2")) == ["No contradictions"]
}

test "an account that's milder than its evidence, or at odds with itself, is explained" {
  tab = example_at("Account")
  tab.click("0 bad days")
  tab.click("Good days: Can cook a simple meal unaided")
  expect tab.texts(css(".flags strong"))[0]
    == "A statement describes more difficulty than the account"
  tab.click("On to eating and drinking")
  tab.click("Bad days: Has to be fed by someone else")
  expect tab.texts(css(".flags .detail"))[1]
    == "On most days the account has (e) “Has to be fed by someone else”, and yet (a) “Can cook a simple meal unaided”."
}

test "a dispute isn't called useless while its part's points are half entered" {
  tab = example_at("Decision")
  tab.click("Clear Getting around")
  tab.click("Walking, 3 points")
  tab.click("Findings")
  expect tab.texts(css(".effect"))[7..] == ["Disputed", "Unfinished", "Unfinished"]
}

test "a dispute isn't called useless while its part's account is half taken" {
  tab = example_at("Account")
  tab.visit("/?step=account&activity=stairs")
  tab.click("Clear answers")
  tab.click("Findings")
  expect tab.texts(css(".effect"))[7..] == ["Disputed", "Unfinished", "Agreed"]
}

test "statements that couldn't be checked aren't said to agree" {
  tab = blank_case()
  tab.click("Account")
  for description in ["(a) Can cook a simple meal unaided", "(e) Cannot cook at all"] {
    tab.click("Add a statement")
    tab.type("Who said it", "The claimant")
    fill_statement(tab, description, description)
    tab.click("Save statement")
  }

  tab.click("Findings")
  expect tab.texts(css("main > :is(h2, p)")) == [
    "No contradictions",
    "2 statements can’t be checked until more of the account or the decision is entered.",
  ]
}

type Progress = finished | not_asked | half_asked | back_to_front

fn account_so_far(level: Level, progress: Progress) -> Account {
  match progress {
    :finished => Account { bad_days: 5, good_day: :a, bad_day: level }
    :not_asked => Account {}
    :half_asked => Account { bad_days: 5, bad_day: level }
    :back_to_front => Account { bad_days: 5, good_day: :e, bad_day: :a }
  }
}

// Everything that Findings and Routes say can't be done.
fn ruled_out(tab: BrowserTab) -> List<Text> {
  tab.click("Routes")
  rates = tab.texts(css("[data-part=mobility] .routes hgroup"))
  tab.click("Findings")
  (rates + tab.texts(css("tbody tr"))).filter(text => {
    ["Can’t raise", "No route to", "at most."].any(words => text.contains(words))
  })
}

test "whatever the page rules out stays ruled out once the account is finished" (
  answers: [(Level, Progress); 3],
  said: Level?,
) {
  var so_far = Case {}, finished = Case {}
  for i, activity in [Activity.walking, :stairs, :journeys] {
    (level, progress) = answers[i]
    so_far.entries[activity] = Entry { awarded: :a, account: account_so_far(level, progress) }
    finished.entries[activity] = Entry { awarded: :a, account: account_so_far(level, :finished) }
  }

  if said is some(level) {
    so_far.evidence.put_statement(Statement {
      id: 1,
      activity: :stairs,
      source: :claimant,
      words: "Words",
      level,
      when: :most_days,
    })

    finished.evidence = so_far.evidence
  }

  tab = open_tab("/")
  store_case(tab, so_far)
  early = ruled_out(tab)
  said_to_agree = tab.is_visible(no_conflict)

  store_case(tab, finished)
  in_the_end = ruled_out(tab)
  expect early.filter(verdict => not in_the_end.has(verdict)) == []
  if said_to_agree {
    expect tab.count(css(".flags li"), showing: "A statement describes") == 0
  }
}

fn mobility_effects(case: Case) -> List<Text> {
  copy case_at("Findings", case).texts(css(".effect"))[7..]
}

test "a dispute that makes up for points at risk could protect the award, ticked or not" {
  var case = case_with([(:walking, :b, :c), (:stairs, :b, :c), (:journeys, :b, :a)])
  left_out = each(Activity.walking, Activity.stairs, Activity.journeys)
  case.change_entry(left_out, entry => entry.is_left_out = true)
  expect mobility_effects(case) == ["Could raise the award", "Could protect the award", "At risk"]
}

test "a dispute protects the award only if it makes up enough" {
  expect mobility_effects(case_with([(:walking, :d, :b), (:stairs, :a, :b)]))
    == ["At risk", "Can’t raise the award", "Agreed"]
  expect mobility_effects(case_with([(:walking, :d, :c), (:stairs, :a, :c)]))
    == ["At risk", "Could protect the award", "Agreed"]
}

test "a dispute could protect the higher rate too" {
  expect mobility_effects(case_with([(:walking, :e, :d), (:stairs, :a, :d), (:journeys, :b, :b)]))
    == ["At risk", "Could protect the award", "Agreed"]
}

test "a dispute isn't said only to protect the award while it might yet raise it" {
  var case = case_with([(:walking, :d, :c), (:stairs, :a, :c)])
  case.change_entry(:journeys, entry => entry.account = Account {})
  expect mobility_effects(case) == ["At risk", "Disputed", "Unfinished"]
}

test "the assessor on bad days is a contradiction once they count, and is never in the letter" {
  saw_more = "The assessor recorded more than the decision gave"
  unchecked = "1 statement can’t be checked until more of the account or the decision is entered."
  weeks: List<(Days?, Bool, List<Text>)> = [
    (4, false, [saw_more, untold_risk]),
    (2, true, [saw_more]),
    (3, false, [untold_risk]),
    (1, true, [no_conflict]),
    (none, true, [unchecked]),
  ]
  (bad_days, is_risky, said) = each(weeks)
  var case = case_with([(:walking, :a, :b)])
  case.entries[:cooking] = Entry {
    awarded: :b,
    account: Account { bad_days, good_day: :b, bad_day: :d, is_risky },
  }

  without_assessor = case_at("Appeal", case).texts(css(".letter"))
  case.evidence.put_statement(Statement {
    id: 1,
    activity: :cooking,
    source: :assessor,
    words: "Needs help in a flare.",
    level: :d,
    when: :bad_days,
    tells_of_risk: true,
  })

  tab = case_at("Findings", case)
  expect tab.texts(css(".flags strong, main > p")) == said
  tab.click("Appeal")
  expect without_assessor.size == 1 and tab.texts(css(".letter")) == without_assessor
}

test "an activity's contradictions go from its statements, to its like activity, to its points" {
  var case = case_with([(:walking, :e, :d)])
  note = Statement {
    id: 1,
    activity: :walking,
    source: :adviser,
    words: "Came in a wheelchair.",
    level: :e,
    when: :most_days,
  }

  case.evidence.put_statement(note)
  case.evidence.put_statement(Statement {
    ..note,
    id: 2,
    source: :claimant,
    words: "I get to the shop.",
    level: :c,
  })

  expect case_at("Findings", case).texts(css("h2, .flags .muted")) == [
    "4 contradictions",
    "Ask whether the claimant is playing it down.",
    "Ask whether things have changed, or whether it was about a different day.",
    "Ask how the claimant manages “Using stairs”.",
    "Warn the claimant, and prefer a route with points to spare.",
  ]
}
