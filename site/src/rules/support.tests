import ./evidence { When }
import ./scheme { Level }

// The numbers of bad days on which a statement backs an account of (c) on every day.
fn backed_on(level: Level, when: When, is_risky: Bool = false) -> List<Int> {
  statement = Statement {
    id: 1,
    activity: :cooking,
    source: :claimant,
    words: "Words",
    level,
    when,
  }

  [0, 1, 2, 3, 4, 5, 6, 7].filter(bad_days => backs(statement, Account {
    bad_days,
    good_day: :c,
    bad_day: :c,
    is_risky,
  }))
}

test "a statement about bad days counts from 4 of them, or from 2 with a risk" {
  expect backed_on(:c, :bad_days) == [4, 5, 6, 7]
  expect backed_on(:c, :bad_days, is_risky: true) == [2, 3, 4, 5, 6, 7]
}

test "a statement about other days counts in any week, if it describes enough" {
  expect backed_on(each(Level.c, Level.e), each(When.good_days, When.most_days)).size == 8
  expect backed_on(:b, each(When.all)).is_empty()
}
