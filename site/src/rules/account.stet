// The claimant's account of one activity, and the description that counts on that account.
import ./scheme { Level }

pub const days_in_week = 7

// A description applies if it's true on this many days of the week.
pub const most_days = 4

// A bad day's description also applies from this many days, if trying alone risks harm.
pub const risky_days = 2

pub type Days = Int where 0 <= it <= days_in_week

// An answer that the claimant hasn't given is none, so that no default can pass for a fact.
pub data Account {
  bad_days: Days? = none,
  good_day: Level? = none,
  bad_day: Level? = none,
  is_risky: Bool = false,
}

// An answer is set aside while the week has no day of that kind.
pub fn Account.on_good_days(self) -> Level? {
  if @bad_days == days_in_week { none } else { @good_day }
}

pub fn Account.on_bad_days(self) -> Level? {
  if @bad_days == 0 { none } else { @bad_day }
}

pub fn Account.on_most_days(self) -> Level? {
  if (try @bad_days) >= most_days { @bad_day } else { @good_day }
}

pub fn Account.is_complete(self) -> Bool {
  bad_days = @bad_days else return false
  (bad_days == 0 or @bad_day is not none) and (bad_days == days_in_week or @good_day is not none)
}

// Whether the good days are described as harder than the bad ones.
pub fn Account.is_back_to_front(self) -> Bool {
  good = @on_good_days() else return false
  bad = @on_bad_days() else return false
  good.is_above(bad)
}

pub fn Account.days_at(self, level: Level) -> Days {
  bad_days = @bad_days else return 0
  from_bad = if @bad_day == level { bad_days } else { 0 }
  from_good = if @good_day == level { days_in_week - bad_days } else { 0 }
  from_bad + from_good
}

pub fn Account.applies(self, level: Level) -> Bool {
  claim if @is_complete() and not @is_risky { result == (@on_most_days() == level) }

  is_unsafe = @is_risky and @bad_day == level and (@bad_days else 0) >= risky_days
  @days_at(level) >= most_days or is_unsafe
}

// Two descriptions can apply at once, but only the higher one counts. An account that's unfinished
// or back to front has none.
pub fn Account.counted(self) -> Level? {
  claim (result is none) == (not @is_complete() or @is_back_to_front())
  claim if result is some(level) {
    @applies(level) and every other: Level { not (@applies(other) and other.is_above(level)) }
  }

  // Nobody is said to have a difficulty that they didn't describe, or have only once a week.
  claim if result is some(level) {
    (@good_day == level or @bad_day == level) and @days_at(level) > 1
  }

  // Nobody is scored below their good days, or below what most of their week is like.
  claim if result is some(level) and @on_most_days() is some(usual) { not usual.is_above(level) }
  claim if result is some(level) and @on_good_days() is some(good) { not good.is_above(level) }

  if not @is_complete() or @is_back_to_front() { return none }
  if @on_bad_days() is some(bad) and @applies(bad) { bad } else { @good_day }
}

// Whether the description that counts does so only because of the risk of harm.
pub fn Account.rests_on_risk(self) -> Bool {
  @counted() is some(level) and @days_at(level) < most_days
}
