import ./account { Account }
import ./case { Entry }
import ./evidence { Document, Source, When }

fn said(level: Level, when: When = :most_days, source: Source = :document(1)) -> Statement {
  Statement { id: 0, activity: :cooking, source, words: "Words", level, when }
}

// Cooking is awarded (b). The second document has no title.
fn fallback_with(
  statements: [Statement],
  account: Account = Account { bad_days: 0, good_day: :e },
) -> Level? {
  var case = Case {}
  case.entries[:cooking] = Entry { awarded: :b, account }
  case.evidence.put_document(Document { id: 1, title: "Diary" })
  case.evidence.put_document(Document { id: 2, title: " " })
  for id, statement in statements { case.evidence.put_statement(Statement { ..statement, id }) }

  fallback_for(case, :cooking)
}

test "a fallback lies between the decision and the account" {
  expect Level.all.map(level => fallback_with([said(level)])) == [none, none, :c, :d, none]
  expect fallback_with([]) is none
  expect fallback_with([said(:c)], account: Account { good_day: :e }) is none
}

test "it's the highest that evidence fits, in any order, unless the account is supported" {
  expect fallback_with(each([said(:c), said(:d)], [said(:d), said(:c)])) == :d
  expect fallback_with([said(:d), said(:e)]) is none
}

test "only a document that can be cited and quoted on this activity gives a fallback" {
  other = each(
    said(:d, source: :claimant),
    said(:d, source: :assessor),
    said(:d, source: :adviser),
    said(:d, source: :document(2)),
    Statement { ..said(:d), words: "\u{ad}" },
    Statement { ..said(:d), activity: :eating },
  )
  expect fallback_with([other]) is none
  expect fallback_with([other, said(:c)]) == :c
}

// The numbers of bad days on which a statement gives a fallback.
fn weeks_for(statement: Statement, is_risky: Bool) -> List<Int> {
  [0, 1, 2, 3, 4, 5, 6, 7].filter(bad_days => {
    account = Account { bad_days, good_day: :e, bad_day: :e, is_risky }
    fallback_with([statement], account: account) is not none
  })
}

test "a statement about bad days gives one from 4 of them, or from 2 with a risk and its tick" {
  unticked = said(:d, when: :bad_days)
  ticked = Statement { ..unticked, tells_of_risk: true }
  expect weeks_for(unticked, each(false, true)) == [4, 5, 6, 7]
  expect weeks_for(ticked, false) == [4, 5, 6, 7]
  expect weeks_for(ticked, true) == [2, 3, 4, 5, 6, 7]
  expect weeks_for(said(:d, when: each(When.good_days, When.most_days)), true).size == 8
}
