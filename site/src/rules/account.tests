fn week(bad_days: Days, is_risky: Bool = false) -> Account {
  Account { bad_days, good_day: :b, bad_day: :d, is_risky }
}

test "the bad days count once they are most of the week" {
  expect week(3).counted() == :b
  expect week(4).counted() == :d
}

test "a risk of harm makes two bad days enough, but not one" {
  expect week(1, is_risky: true).counted() == :b
  expect week(2, is_risky: true).counted() == :d
  expect week(2, is_risky: true).rests_on_risk()
  expect not week(4, is_risky: true).rests_on_risk()
}

test "when two descriptions apply, only the higher counts" {
  account = week(3, is_risky: true)
  expect Level.all.filter(level => account.applies(level)) == [:b, :d]
  expect account.counted() == :d
}

test "an unfinished account has no description" {
  expect Account {}.counted() is none
  expect Account { good_day: :b, bad_day: :d }.counted() is none
  expect Account { bad_days: 5, bad_day: :d }.counted() is none
}

test "a week with one kind of day needs one answer, and ignores the other" {
  expect Account { bad_days: 7, bad_day: :c }.counted() == :c
  expect Account { bad_days: 7, good_day: :e, bad_day: :c }.counted() == :c
  expect Account { bad_days: 0, good_day: :b, bad_day: :e, is_risky: true }.counted() == :b
}

test "good days that are harder than bad ones give no description" {
  expect Account { bad_days: 2, good_day: :d, bad_day: :b }.counted() is none
}
