// Everything that the adviser enters about one appeal.
import json { Json }
import time
import ./account { Account }
import ./evidence { Evidence }
import ./scheme { Activity, Level }

pub const days_to_appeal = 30

// An entry has room for one awarded description, so a decision can't score an activity twice.
pub data Entry {
  awarded: Level? = none,
  account: Account = Account {},
  is_left_out: Bool = false,
  is_fallback_ticked: Bool = false,
}

pub data Case {
  claimant: Text = "",
  reference: Text = "",
  decided_on: time.Date? = none,
  entries: Map<Activity, Entry> = Map(),
  evidence: Evidence = Evidence(),
  is_example: Bool = false,
}

pub Case is Json

pub fn Case.entry(self, activity: Activity) -> Entry { @entries.get(activity) else Entry {} }

pub fn Case.change_entry(edit self, activity: Activity, change: fn(edit Entry)) {
  change(edit @entries.get_or_insert(activity, Entry {}))
}

pub fn Case.deadline(self) -> time.Date? { (try @decided_on).plus_days(days_to_appeal) }
