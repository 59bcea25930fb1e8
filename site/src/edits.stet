// The changes that the screens make to the open case's points, account and ticks.
import ./desk
import ./rules/account { Account }
import ./rules/activity_set { ActivitySet }
import ./rules/scheme { Activity, Level, Part }
import ./rules/scoring

pub fn award(activity: Activity, level: Level) {
  desk.change(case => case.change_entry(activity, entry => entry.awarded = level))
}

pub fn award_nothing_for_the_rest(part: Part) {
  desk.change(
    case => for activity in part.activities() {
      case.change_entry(activity, entry => entry.awarded = entry.awarded else :a)
    }
  )
}

pub fn clear_awards(part: Part) {
  desk.change(
    case => for activity in part.activities() {
      case.change_entry(activity, entry => entry.awarded = none)
    }
  )
}

pub fn tell(activity: Activity, answer: pure fn(edit Account)) {
  desk.change(case => case.change_entry(activity, entry => answer(edit entry.account)))
}

pub fn set_argued(activity: Activity, is_argued: Bool) {
  desk.change(case => case.change_entry(activity, entry => entry.is_left_out = not is_argued))
}

pub fn tick_fallback(activity: Activity, is_ticked: Bool) {
  desk.change(case => case.change_entry(activity, entry => entry.is_fallback_ticked = is_ticked))
}

// Only today's disputes are left out, so one that arises later isn't silently dropped.
pub fn argue_only(part: Part, kept: ActivitySet) {
  desk.change(
    case => for activity in scoring.disputed(case, part).members() {
      case.change_entry(activity, entry => entry.is_left_out = not kept.has(activity))
    }
  )
}
