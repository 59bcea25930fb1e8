// Decides which statements an appeal may quote, and whether a dispute has evidence behind it.
import ./account { Account, most_days }
import ./activity_set { ActivitySet }
import ./blanks { shows_nothing }
import ./case { Case }
import ./evidence { Statement, is_from_claimant }
import ./scheme { Activity }

// A statement about bad days counts only if there are enough of them. One about other days always
// does.
pub fn is_about_days_that_count(statement: Statement, account: Account) -> Bool {
  statement.when != :bad_days or account.counts_bad_days()
}

// A statement backs the account if it describes at least as much difficulty as the description that
// counts, on days that count.
pub fn backs(statement: Statement, account: Account) -> Bool {
  claim result
    == (account.counted() is some(level)
      and Int(statement.level) >= Int(level)
      and (statement.when != :bad_days or account.has_enough_bad_days()))

  claim if statement.when != :bad_days and account.counted() == statement.level { result }

  claimed = account.counted() else return false
  is_about_days_that_count(statement, account) and not claimed.is_above(statement.level)
}

pub fn is_quotable(case: Case, statement: Statement) -> Bool {
  claim result
    == (backs(statement, case.entry(statement.activity).account)
      and not shows_nothing(statement.words)
      and match statement.source {
        :claimant => true
        :document(id) => every document in case.evidence.documents {
          document.id != id or (not shows_nothing(document.title) and not document.is_kept_back)
        }
        :assessor | :adviser => false
      })

  is_from_claimant(statement.source)
    and case.evidence.is_citable(statement)
    and backs(statement, case.entry(statement.activity).account)
}

// Whether a statement is about bad days that count only because of their risk, and doesn't tell of
// that risk. It's still quoted if it backs the account, but isn't supporting evidence.
pub fn omits_the_risk(statement: Statement, account: Account) -> Bool {
  claim result
    == (statement.when == :bad_days
      and not statement.tells_of_risk
      and account.is_risky
      and account.bad_days is some(2 | 3))

  needs_risk = account.counts_bad_days() and (account.bad_days else 0) < most_days
  needs_risk and statement.when == :bad_days and not statement.tells_of_risk
}

// Whether a statement is evidence for the description that it fits, whatever the account claims.
// Both a ground's support and its fallback are decided from this.
pub fn is_evidence(case: Case, statement: Statement) -> Bool {
  spec week = case.entry(statement.activity).account
  claim result
    == (statement.source is :document(id)
      and (every document in case.evidence.documents {
        document.id != id or (not shows_nothing(document.title) and not document.is_kept_back)
      })
      and not shows_nothing(statement.words)
      and (statement.when is :good_days | :most_days
        or week.bad_days is some(4..=7)
        or (week.bad_days is some(2 | 3) and week.is_risky and statement.tells_of_risk)))

  account = case.entry(statement.activity).account
  statement.source is :document(_)
    and is_about_days_that_count(statement, account)
    and not omits_the_risk(statement, account)
    and case.evidence.is_citable(statement)
}

// The claimant's own words are quoted, but only a document is supporting evidence.
pub fn is_supported(case: Case, activity: Activity) -> Bool {
  claim result
    == (case.entry(activity).account.counted() is some(claimed)
      and any statement in case.evidence.statements {
        statement.activity == activity
          and is_evidence(case, statement)
          and Int(statement.level) >= Int(claimed)
      })

  claimed = case.entry(activity).account.counted() else return false
  case.evidence.statements.any(statement => {
    statement.activity == activity
      and not claimed.is_above(statement.level)
      and is_evidence(case, statement)
  })
}

pub fn count_unsupported(case: Case, disputes: ActivitySet) -> Int {
  // The page calls a route fully backed when this is 0.
  claim (result == 0)
    == every activity: Activity { not disputes.has(activity) or is_supported(case, activity) }

  Activity.all.count(activity => disputes.has(activity) and not is_supported(case, activity))
}

// The claim on is_supported rests on is_evidence, so a mistake in that rule would pass it. These
// three don't mention is_evidence, and each rules out one harm that such a mistake could do.

// A ground never passes as supported unless a document describes at least what it claims, and isn't
// kept back.
pub proof fn support_needs_a_document(case: Case, activity: Activity) {
  claim if is_supported(case, activity) {
    case.entry(activity).account.counted() is some(claimed)
      and any statement in case.evidence.statements {
        statement.activity == activity
          and not shows_nothing(statement.words)
          and Int(statement.level) >= Int(claimed)
          and any document in case.evidence.documents {
            statement.source == :document(document.id)
              and not shows_nothing(document.title)
              and not document.is_kept_back
          }
      }
  }
}

// Nor does it pass on a risk of harm that no document speaks of. Either there are 4 bad days, or a
// document tells of the risk, or one finds the difficulty beyond the bad days.
pub proof fn a_risk_needs_a_document(case: Case, activity: Activity) {
  claim if is_supported(case, activity)
      and case.entry(activity).account.bad_days is not some(4..=7) {
    any statement in case.evidence.statements {
      statement.activity == activity
        and statement.source is :document(_)
        and is_quotable(case, statement)
        and (statement.tells_of_risk or statement.when is :good_days | :most_days)
    }
  }
}

// Nor is a ground marked when a document does back it, and any risk that it rests on.
pub proof fn a_backing_document_is_enough(case: Case, activity: Activity) {
  claim every statement in case.evidence.statements {
    if statement.activity == activity and statement.source != :claimant {
      is_supported(case, activity)
        or not is_quotable(case, statement)
        or omits_the_risk(statement, case.entry(activity).account)
    }
  }
}
