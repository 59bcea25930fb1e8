import ./example { example_case }

fn ground_about(case: Case, activity: Activity) -> Ground {
  grounds(case).first_where(ground => ground.activity == activity)
    else panic("there's no such ground")
}

test "the example has seven grounds, and three of them lack evidence" {
  found = grounds(example_case())
  expect found.map(ground => (ground.number, ground.activity, ground.is_supported)) == [
    (1, :cooking, true), (2, :eating, false), (3, :washing, true), (4, :dressing, true),
    (5, :medicines, false), (6, :walking, true), (7, :stairs, false),
  ]
}

test "neither the assessor nor the adviser is quoted, even when they agree with the claimant" {
  var case = example_case()
  case.evidence.put_statement(Statement {
    id: 99,
    activity: :medicines,
    source: :assessor,
    words: "Forgets.",
    level: :c,
    when: :most_days,
  })

  expect ground_about(case, :medicines).quotes.is_empty()
}

test "a document that describes less than the ground claims isn't quoted" {
  expect ground_about(example_case(), :stairs).quotes.is_empty()
}

test "evidence about bad days supports a ground only while those days count" {
  var case = example_case()
  case.change_entry(:washing, entry => entry.account.good_day = :d)
  expect ground_about(case, :washing).is_supported
  case.change_entry(:washing, entry => entry.account.is_risky = false)
  expect not ground_about(case, :washing).is_supported
}

test "leaving a dispute out closes up the numbers" {
  var case = example_case()
  case.change_entry(:cooking, entry => entry.is_left_out = true)
  expect ground_about(case, :eating).number == 1
  expect grounds(case).size == 6
}

test "a part whose points are half entered has no grounds" {
  var case = example_case()
  case.change_entry(:talking, entry => entry.awarded = none)
  expect grounds(case).map(ground => ground.activity) == [:walking, :stairs]
}
