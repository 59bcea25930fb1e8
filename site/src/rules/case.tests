test "the time to appeal runs on into the next year" {
  expect Case { decided_on: time.Date.of(2026, 12, 18) }.deadline() == time.Date.of(2027, 1, 17)
  expect Case {}.deadline() is none
}

test "changing one entry leaves the others blank" {
  var case = Case {}
  case.change_entry(:cooking, entry => entry.awarded = :b)
  expect case.entry(:cooking).awarded == :b
  expect case.entry(:eating) == Entry {}
}
