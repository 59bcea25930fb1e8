import ./evidence { Source }
import ./example { example_case }

fn cooking(account: Account) -> Case {
  var case = Case {}
  case.entries[:cooking] = Entry { awarded: :b, account }
  case
}

fn says(level: Level, when: When, source: Source = :claimant) -> Statement {
  Statement { id: 1, activity: :cooking, source, words: "Words", level, when }
}

test "the example has three contradictions" {
  flags = all_flags(example_case())
  expect flags.map(flag => flag.activity) == [:dressing, :money, :stairs]
  expect flags[0].contradiction is :assessor_saw_more(_, :a)
  expect flags[1].contradiction == :over_awarded(1)
  expect flags[2].contradiction is :milder(_, :d)
}

test "a statement is compared with the account of the same days" {
  case = cooking(Account { bad_days: 3, good_day: :b, bad_day: :d })
  expect check_description(case, says(:b, :good_days)) == :passes
  expect check_description(case, says(:d, :bad_days)) == :passes
  expect check_description(case, says(:b, :most_days)) == :passes
  expect check_description(case, says(:c, :bad_days)) is :clashes(:milder(_, :d))
  expect check_description(case, says(:d, :most_days)) is :clashes(:harsher(_, :b))
}

test "a statement about good days contradicts an account that has none" {
  case = cooking(Account { bad_days: 7, good_day: :b, bad_day: :d })
  expect check_description(case, says(:b, :good_days)) is :clashes(:milder(_, :d))
}

test "the assessor contradicts the decision only by recording more than it awarded" {
  case = cooking(Account { bad_days: 5, good_day: :b, bad_day: :d })
  expect check_description(case, says(:b, :most_days, source: :assessor)) == :passes
  expect check_description(case, says(:b, :bad_days, source: :assessor)) == :passes
  expect check_description(case, says(:c, :most_days, source: :assessor))
    is :clashes(:assessor_saw_more(_, :b))
}

test "good days that are harder than bad days are flagged" {
  flags = all_flags(cooking(Account { bad_days: 3, good_day: :d, bad_day: :b }))
  expect flags == [Flag { activity: :cooking, contradiction: :back_to_front }]
}

test "needing to be fed doesn't fit with cooking unaided" {
  var case = Case {}
  case.change_entry(:eating, entry => entry.account = Account { bad_days: 7, bad_day: :e })
  expect all_flags(case).is_empty()
  case.change_entry(:cooking, entry => entry.account = Account { bad_days: 0, good_day: :a })
  expect all_flags(case)
    == [Flag { activity: :eating, contradiction: :like_activity_is_easy(:cooking, :e, :most_days) }]
}

test "using stairs unaided is questioned from a walk of 20 metres, and not from 50" {
  var case = Case {}
  case.change_entry(:stairs, entry => entry.account = Account { bad_days: 0, good_day: :a })
  case.change_entry(:walking, entry => entry.account = Account { bad_days: 7, bad_day: :c })
  expect all_flags(case).is_empty()
  case.change_entry(:walking, entry => entry.account.bad_day = :d)
  expect all_flags(case)
    == [Flag { activity: :walking, contradiction: :like_activity_is_easy(:stairs, :d, :most_days) }]
}

test "a statement about bad days is compared with the good days, if there are no bad ones" {
  case = cooking(Account { bad_days: 0, good_day: :b, bad_day: :d })
  expect check_description(case, says(:b, :bad_days)) == :passes
  expect check_description(case, says(:d, :bad_days)) is :clashes(:harsher(_, :b))
}

test "what the assessor recorded of good days is set against the decision too" {
  case = cooking(Account { bad_days: 5, good_day: :b, bad_day: :d })
  expect check_description(case, says(:c, :good_days, source: :assessor))
    is :clashes(:assessor_saw_more(_, :b))
}

test "only three pairs of activities are hard to square" {
  var pairs = List<(Activity, Activity)>()
  for hard in Activity.all {
    for easy in Activity.all {
      var case = Case {}
      case.change_entry(hard, entry => entry.account = Account { bad_days: 7, bad_day: :e })
      case.change_entry(easy, entry => entry.account = Account { bad_days: 0, good_day: :a })
      if not all_flags(case).is_empty() { pairs.push((hard, easy)) }
    }
  }

  expect pairs == [(:eating, :cooking), (:dressing, :washing), (:walking, :stairs)]
}

test "two activities are compared by what most of the week is like" {
  (dressing, washing) = (each(3, 4), each(3, 4))
  var case = Case {}
  for (activity, bad_days) in [(Activity.dressing, dressing), (Activity.washing, washing)] {
    case.change_entry(activity, entry => entry.account = Account {
      bad_days,
      good_day: :a,
      bad_day: :d,
      is_risky: true,
    })
  }

  expect all_flags(case).size == if dressing == 4 and washing == 3 { 1 } else { 0 }
}

test "on risky bad days, a pair clashes from (d), if the other is (a) on all 7 days" {
  (hard, easy) =
    each((Activity.eating, Activity.cooking), (:dressing, :washing), (:walking, :stairs))
  (bad_days, bad_day, is_risky) = (each(1, 2, 3), each(Level.c, Level.d), each(true, false))
  (other_week, is_always_easy) = each(
    (Account { bad_days: 0, good_day: :a, bad_day: :d }, true),
    (Account { bad_days: 3, good_day: :a, bad_day: :a }, true),
    (Account { bad_days: 7, bad_day: :a }, true),
    (Account { bad_days: 1, good_day: :a, bad_day: :b }, false),
    (Account { bad_days: 1, good_day: :a }, false),
    (Account { good_day: :a, bad_day: :a }, false),
  )
  var case = Case {}
  case.entries[hard] = Entry { account: Account { bad_days, good_day: :b, bad_day, is_risky } }
  case.entries[easy] = Entry { account: other_week }
  if bad_days > 1 and bad_day == :d and is_risky and is_always_easy {
    expect all_flags(case)
      == [Flag { activity: hard, contradiction: :like_activity_is_easy(easy, :d, :bad_days) }]
  } else {
    expect all_flags(case) == []
  }
}

// The numbers of bad days at which the assessor's (d) on bad days contradicts a decision of (b).
fn assessor_counts_on(is_risky: Bool) -> List<Int> {
  [0, 1, 2, 3, 4, 5, 6, 7].filter(bad_days => {
    case = cooking(Account { bad_days, good_day: :b, bad_day: :d, is_risky })
    check_description(case, says(:d, :bad_days, source: :assessor))
      is :clashes(:assessor_saw_more(_, :b))
  })
}

test "what the assessor recorded of bad days counts from 4 of them, or from 2 with a risk" {
  expect assessor_counts_on(false) == [4, 5, 6, 7]
  expect assessor_counts_on(true) == [2, 3, 4, 5, 6, 7]
}

test "the assessor waits for the number of bad days only where it decides the matter" {
  (level, when, unchecked) =
    each((Level.d, When.bad_days, 1), (Level.b, When.bad_days, 0), (Level.d, When.most_days, 0))
  var case = cooking(Account {})
  case.evidence.put_statement(says(level, when, source: :assessor))
  expect count_unchecked(case) == unchecked
  case.change_entry(:cooking, entry => entry.account.bad_days = 0)
  expect count_unchecked(case) == 0
}
