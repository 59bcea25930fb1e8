// Finds the lesser description that a document does support, where none supports the account's.
import ./case { Case }
import ./evidence { Statement }
import ./scheme { Activity, Level }
import ./scoring
import ./support

// Whether a statement is evidence for just this description.
pub fn fits(case: Case, statement: Statement, activity: Activity, level: Level) -> Bool {
  statement.activity == activity
    and statement.level == level
    and support.is_evidence(case, statement)
}

pub fn fallback_for(case: Case, activity: Activity) -> Level? {
  claim if result is some(level) {
    could_fall_back_to(case, activity, level) and every other: Level {
      not could_fall_back_to(case, activity, other) or Int(other) <= Int(level)
    }
  } else {
    every level: Level { not could_fall_back_to(case, activity, level) }
  }

  // A ground with a fallback never passes as supported, and no document supports more than that.
  claim if result is some(level) {
    not support.is_supported(case, activity) and every statement in case.evidence.statements {
      if statement.activity == activity and support.is_evidence(case, statement) {
        Int(statement.level) <= Int(level)
      }
    }
  }

  dispute = try scoring.dispute_over(case, activity)
  if support.is_supported(case, activity) { return none }
  Level.all.last_where(level => {
    level.is_above(dispute.awarded)
      and dispute.claimed.is_above(level)
      and case.evidence.statements.any(statement => fits(case, statement, activity, level))
  })
}

spec fn could_fall_back_to(case: Case, activity: Activity, level: Level) -> Bool {
  awarded = case.entry(activity).awarded else return false
  claimed = case.entry(activity).account.counted() else return false
  Int(awarded) < Int(level) < Int(claimed)
    and not support.is_supported(case, activity)
    and any statement in case.evidence.statements {
      statement.activity == activity
        and statement.level == level
        and support.is_evidence(case, statement)
    }
}
