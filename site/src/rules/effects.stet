// Says what each finding could do to the award.
import ./activity_set { ActivitySet }
import ./case { Case }
import ./fallbacks
import ./routes
import ./scheme { Activity, Level, Part, Rate }
import ./scoring

pub table Effect | label: Str {
  unfinished     | "Unfinished"
  at_risk        | "At risk"
  agreed         | "Agreed"
  disputed       | "Disputed"
  could_raise    | "Could raise the award"
  could_protect  | "Could protect the award"
  cannot_raise   | "Can’t raise the award"
}

pub fn effect(case: Case, activity: Activity) -> Effect {
  // No dispute is ruled out that could make the difference to a rate, with or without fallbacks.
  claim if result == :cannot_raise { not could_tip_a_rate(case, activity) }

  entry = case.entry(activity)
  if entry.awarded is none or entry.account.counted() is none { return :unfinished }
  if scoring.at_risk(case, activity) > 0 { return :at_risk }
  if scoring.gain(case, activity) == 0 { return :agreed }
  if not scoring.is_scored(case, activity.part) { return :disputed }
  if routes.could_raise_award(case, activity) { return :could_raise }
  if not scoring.unsettled(case, activity.part).is_empty() { return :disputed }
  if routes.could_protect_award(case, activity) { return :could_protect }
  :cannot_raise
}

// Whether some hearing reaches a rate if this dispute is won, and falls short of it if it's lost.
spec fn could_tip_a_rate(case: Case, activity: Activity) -> Bool {
  opaque

  part = activity.part
  any won: ActivitySet {
    won.is_within(scoring.disputed(case, part)) and won.has(activity) and any partly: ActivitySet {
      partly.is_within(scoring.disputed(case, part))
        and not partly.has(activity)
        and any rate: Rate {
          any is_strict: Bool {
            rescored(case, part, won, partly, is_strict) >= part.threshold(rate)
              and rescored(case, part, won.without(activity), partly, is_strict)
                < part.threshold(rate)
          }
        }
    }
  }
}

// How a tribunal would score the part afresh, if it accepted the disputes over `won`, and just the
// fallbacks of any others over `partly`. A strict one also takes away every point that's at risk.
spec fn rescored(
  case: Case,
  part: Part,
  won: ActivitySet,
  partly: ActivitySet,
  is_strict: Bool,
) -> Int {
  opaque

  Activity.all.sum(activity => {
    level = level_after(case, activity, won, partly, is_strict)
    if activity.part == part { activity.points(level) } else { 0 }
  })
}

spec fn level_after(
  case: Case,
  activity: Activity,
  won: ActivitySet,
  partly: ActivitySet,
  is_strict: Bool,
) -> Level {
  awarded = case.entry(activity).awarded else return :a
  counted = case.entry(activity).account.counted() else return awarded
  if Int(counted) <= Int(awarded) {
    return if is_strict { counted } else { awarded }
  }

  if won.has(activity) { return counted }
  if partly.has(activity) { fallbacks.fallback_for(case, activity) else awarded } else { awarded }
}
