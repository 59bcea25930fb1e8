// The claimant's account of one activity, and the description that counts on that account.
// The claims spell out the scheme's days, so that a slip in a constant can't change them too.
import ./scheme { Level }

pub const days_in_week = 7

// A description applies if it's true on this many days of the week.
pub const most_days = 4

// A bad day's description also applies from this many days, if trying alone risks harm.
pub const risky_days = 2

pub type Days = Int where 0 <= it <= days_in_week

// An answer that the claimant hasn't given is none, so that no default can pass for a fact.
pub data Account {
  bad_days: Days? = none,
  good_day: Level? = none,
  bad_day: Level? = none,
  is_risky: Bool = false,
}

// An answer is set aside while the week has no day of that kind.
pub fn Account.on_good_days(self) -> Level? {
  if @bad_days == days_in_week { none } else { @good_day }
}

pub fn Account.on_bad_days(self) -> Level? {
  if @bad_days == 0 { none } else { @bad_day }
}

pub fn Account.on_most_days(self) -> Level? {
  if (try @bad_days) >= most_days { @bad_day } else { @good_day }
}

pub fn Account.is_complete(self) -> Bool {
  claim result == match @bad_days {
    none => false
    some(0) => @good_day is not none
    some(7) => @bad_day is not none
    else => @good_day is not none and @bad_day is not none
  }

  bad_days = @bad_days else return false
  (bad_days == 0 or @bad_day is not none) and (bad_days == days_in_week or @good_day is not none)
}

// Whether the good days are described as harder than the bad ones.
pub fn Account.is_back_to_front(self) -> Bool {
  claim result
    == (@bad_days is not some(0 | 7)
      and @good_day is some(good)
      and @bad_day is some(bad)
      and Int(good) > Int(bad))

  good = @on_good_days() else return false
  bad = @on_bad_days() else return false
  good.is_above(bad)
}

pub fn Account.days_at(self, level: Level) -> Days {
  claim result == [1, 2, 3, 4, 5, 6, 7].count(day => @on_day(day) == level)

  bad_days = @bad_days else return 0
  from_bad = if @bad_day == level { bad_days } else { 0 }
  from_good = if @good_day == level { days_in_week - bad_days } else { 0 }
  from_bad + from_good
}

// What each day of the week is like, if the bad days come first.
spec fn Account.on_day(self, day: Int) -> Level? {
  bad_days = @bad_days else return none
  if day <= bad_days { @bad_day } else { @good_day }
}

// Bad days count from 4 a week, or from 2 where there's a risk of harm.
pub spec fn Account.has_enough_bad_days(self) -> Bool {
  @bad_days is some(4..=7) or (@is_risky and @bad_days is some(2 | 3))
}

pub fn Account.counts_bad_days(self) -> Bool {
  claim result == @has_enough_bad_days()

  (@bad_days else 0) >= if @is_risky { risky_days } else { most_days }
}

pub fn Account.applies(self, level: Level) -> Bool {
  claim result
    == ((@bad_day == level and @has_enough_bad_days())
      or (@good_day == level and @bad_days is some(0..=3)))

  claim if @is_complete() and not @is_risky { result == (@on_most_days() == level) }

  is_unsafe = @is_risky and @bad_day == level and (@bad_days else 0) >= risky_days
  @days_at(level) >= most_days or is_unsafe
}

// Two descriptions can apply at once, but only the higher one counts. An account that's unfinished
// or back to front has none.
pub fn Account.counted(self) -> Level? {
  claim (result is none) == (not @is_complete() or @is_back_to_front())
  claim result is none or result == if @has_enough_bad_days() { @bad_day } else { @good_day }
  claim if result is some(level) {
    @applies(level) and every other: Level { not (@applies(other) and other.is_above(level)) }
  }

  // Nobody is said to have a difficulty that they didn't describe, or have only once a week.
  claim if result is some(level) {
    (@good_day == level or @bad_day == level) and @days_at(level) > 1
  }

  // Nobody is scored below their good days, or below what most of their week is like.
  claim if result is some(level) and @on_most_days() is some(usual) { not usual.is_above(level) }
  claim if result is some(level) and @on_good_days() is some(good) { not good.is_above(level) }

  if not @is_complete() or @is_back_to_front() { return none }
  if @on_bad_days() is some(bad) and @applies(bad) { bad } else { @good_day }
}

// Whether the description that counts does so only because of the risk of harm.
pub fn Account.rests_on_risk(self) -> Bool {
  claim result == (@counted() != Account { ..self, is_risky: false }.counted())

  @counted() is some(level) and @days_at(level) < most_days
}

// Nobody who has both kinds of day loses points by telling of more bad days, or of a risk.
pub proof fn a_worse_week_never_scores_less(account: Account, bad_days: Days, is_risky: Bool) {
  require account.bad_days is some(1..=6)
  require bad_days >= (account.bad_days else 0) and (is_risky or not account.is_risky)
  claim if account.counted() is some(before) {
    Account { ..account, bad_days, is_risky }.counted() is some(after) and Int(after) >= Int(before)
  }
}
