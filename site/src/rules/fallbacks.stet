// Finds the lesser description that a document does support, where none supports the account's,
// and adds up what the documents reach.
import ./activity_set { ActivitySet }
import ./case { Case }
import ./evidence { Statement }
import ./scheme { Activity, Level, Part, Points, Rate }
import ./scoring
import ./support

// Whether a statement is evidence for just this description.
pub fn fits(case: Case, statement: Statement, activity: Activity, level: Level) -> Bool {
  statement.activity == activity
    and statement.level == level
    and support.is_evidence(case, statement)
}

pub fn fallback_for(case: Case, activity: Activity) -> Level? {
  claim if result is some(level) {
    could_fall_back_to(case, activity, level) and every other: Level {
      not could_fall_back_to(case, activity, other) or Int(other) <= Int(level)
    }
  } else {
    every level: Level { not could_fall_back_to(case, activity, level) }
  }

  // A ground with a fallback never passes as supported, and no document supports more than that.
  claim if result is some(level) {
    not support.is_supported(case, activity) and every statement in case.evidence.statements {
      if statement.activity == activity and support.is_evidence(case, statement) {
        Int(statement.level) <= Int(level)
      }
    }
  }

  dispute = try scoring.dispute_over(case, activity)
  if support.is_supported(case, activity) { return none }
  Level.all.last_where(level => {
    level.is_above(dispute.awarded)
      and dispute.claimed.is_above(level)
      and case.evidence.statements.any(statement => fits(case, statement, activity, level))
  })
}

spec fn could_fall_back_to(case: Case, activity: Activity, level: Level) -> Bool {
  awarded = case.entry(activity).awarded else return false
  claimed = case.entry(activity).account.counted() else return false
  Int(awarded) < Int(level) < Int(claimed)
    and not support.is_supported(case, activity)
    and any statement in case.evidence.statements {
      statement.activity == activity
        and statement.level == level
        and support.is_evidence(case, statement)
    }
}

// The points that winning just a dispute's fallback would add.
pub fn fallback_gain(case: Case, activity: Activity) -> Points {
  gain_at(case, activity, fallback_for(case, activity) else return 0)
}

// The same for a fallback that's already been found, since finding one reads every statement.
pub fn gain_at(case: Case, activity: Activity, fallback: Level) -> Int {
  activity.points(fallback) - scoring.awarded_points(case, activity)
}

// The activities whose fallback is ticked, even if they have none just now.
pub fn ticked(case: Case) -> ActivitySet {
  claim every activity: Activity {
    result.has(activity) == case.entry(activity).is_fallback_ticked
  }

  ActivitySet.where_true(activity => case.entry(activity).is_fallback_ticked)
}

// The part's points if the disputes over `argued` succeed just as far as the documents support
// them. An unsupported one counts its fallback if it's in `falling_back`, and otherwise fails.
pub fn total_on_documents(
  case: Case,
  part: Part,
  argued: ActivitySet,
  falling_back: ActivitySet,
) -> Int {
  claim result == rescored_on_documents(case, part, argued, falling_back)

  // The alternative never asks for less than the decision gave, or more than the account does.
  claim scoring.awarded_total(case, part) <= result <= scoring.total_if_won(case, part, argued)

  scoring.part_sum(part, activity => {
    if argued.has(activity) {
      points_on_documents(case, activity, falling_back.has(activity))
    } else {
      scoring.awarded_points(case, activity)
    }
  })
}

fn points_on_documents(case: Case, activity: Activity, falls_back: Bool) -> Points {
  awarded = scoring.awarded_points(case, activity)
  dispute = scoring.dispute_over(case, activity) else return awarded
  if support.is_supported(case, activity) { return activity.points(dispute.claimed) }
  if falls_back and fallback_for(case, activity) is some(level) {
    activity.points(level)
  } else {
    awarded
  }
}

// The total with the fallbacks that are ticked, if every point that's at risk is lost as well.
pub fn total_on_documents_at_worst(case: Case, part: Part, argued: ActivitySet) -> Int {
  claim result == rescored_on_documents_at_worst(case, part, argued)
  claim result <= scoring.rescored_at_worst(case, part, argued)

  proof losing(case, part, argued)
  total_on_documents(case, part, argued, ticked(case)) - scoring.total_at_risk(case, part)
}

// The rate on the documents alone if every ticked dispute argued its fallback, where that's better
// than it is now.
pub fn rate_to_secure(case: Case, part: Part) -> Rate? {
  spec disputes = scoring.chosen(case, part)
  spec with_all = part.rate_for(rescored_on_documents(case, part, disputes, disputes))
  spec as_ticked = part.rate_for(rescored_on_documents(case, part, disputes, ticked(case)))
  claim result
    == if scoring.is_scored(case, part) and Int(with_all) > Int(as_ticked) {
      some(with_all)
    } else {
      none
    }

  if not scoring.is_scored(case, part) { return none }
  chosen = scoring.chosen(case, part)
  now = part.rate_for(total_on_documents(case, part, chosen, ticked(case)))
  best = part.rate_for(total_on_documents(case, part, chosen, chosen))
  if Int(best) > Int(now) { best } else { none }
}

// How a tribunal would score the part afresh, if it took nobody's word without a document. It takes
// just one description for each activity.
pub spec fn rescored_on_documents(
  case: Case,
  part: Part,
  argued: ActivitySet,
  falling_back: ActivitySet,
) -> Int {
  opaque

  Activity.all.sum(activity => {
    level = level_on_documents(case, activity, argued, falling_back)
    if activity.part == part { activity.points(level) } else { 0 }
  })
}

pub spec fn level_on_documents(
  case: Case,
  activity: Activity,
  argued: ActivitySet,
  falling_back: ActivitySet,
) -> Level {
  awarded = case.entry(activity).awarded else return :a
  counted = case.entry(activity).account.counted() else return awarded
  if not argued.has(activity) or Int(counted) <= Int(awarded) { return awarded }
  if support.is_supported(case, activity) { return counted }
  if falling_back.has(activity) { fallback_for(case, activity) else awarded } else { awarded }
}

// The same with the fallbacks that are ticked, if the tribunal also lowers every finding that the
// account doesn't bear out.
pub spec fn rescored_on_documents_at_worst(case: Case, part: Part, argued: ActivitySet) -> Int {
  opaque

  Activity.all.sum(activity => {
    if activity.part == part {
      activity.points(level_on_documents_at_worst(case, activity, argued))
    } else {
      0
    }
  })
}

spec fn level_on_documents_at_worst(case: Case, activity: Activity, argued: ActivitySet) -> Level {
  level = level_on_documents(case, activity, argued, ticked(case))
  counted = case.entry(activity).account.counted() else return level
  if Int(counted) < Int(level) { counted } else { level }
}

// The points at risk are in findings that nobody disputes, so they're the same on the documents.
proof fn losing(case: Case, part: Part, argued: ActivitySet) {
  claim rescored_on_documents_at_worst(case, part, argued)
    == rescored_on_documents(case, part, argued, ticked(case)) - Activity.all.sum(activity => {
      if activity.part == part { scoring.at_risk(case, activity) } else { 0 }
    })

  prove every activity: Activity {
    activity.points(level_on_documents_at_worst(case, activity, argued))
      == activity.points(level_on_documents(case, activity, argued, ticked(case)))
        - scoring.at_risk(case, activity)
  }
}
