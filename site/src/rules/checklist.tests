import time
import ./example { example_case }

const today = time.Date.of(2026, 12, 14)

test "each missing detail is pointed out" {
  case = example_case(decided_on: time.Date.of(2026, 12, 1))
  expect reminders(case, today)
    == [:unsupported([2, 5, 7]), :could_secure(:mobility, :lower), :contradictions(3)]
  expect reminders(Case { ..case, claimant: " " }, today).has(:missing_details)
  expect reminders(Case { ..case, reference: "" }, today).has(:missing_details)
  expect reminders(Case { ..case, decided_on: none }, today).has(:missing_details)
}

test "disputes that are left out are counted in both parts" {
  var case = example_case()
  for activity in [Activity.cooking, :talking, :walking] {
    case.change_entry(activity, entry => entry.is_left_out = true)
  }

  expect reminders(case, today).has(:left_out(2))
}
