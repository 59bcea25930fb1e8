import ./example { example_case }

test "the example's gains and totals are those worked out by hand" {
  case = example_case()
  expect Activity.all.map(activity => gain(case, activity)) == [3, 2, 2, 4, 1, 0, 0, 3, 3, 0]
  expect Part.all.map(part => awarded_total(case, part)) == [6, 4]
  expect Part.all.map(part => total_if_won(case, part, disputed(case, part))) == [18, 10]
  expect Part.all.map(part => total_at_risk(case, part)) == [1, 0]
}

test "points that haven't been entered can't be disputed, and leave their part unscored" {
  var case = example_case()
  case.change_entry(:cooking, entry => entry.awarded = none)
  expect dispute_over(case, :cooking) is none
  expect not is_scored(case, :living) and is_scored(case, :mobility)
}

test "a dispute that's left out is no longer chosen" {
  var case = example_case()
  case.change_entry(:walking, entry => entry.is_left_out = true)
  expect disputed(case, :mobility).members() == [:walking, :stairs]
  expect chosen(case, :mobility).members() == [:stairs]
}
