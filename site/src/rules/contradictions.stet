// Finds what doesn't fit together in a case, before a tribunal does.
import ./account { Account, days_in_week }
import ./case { Case, Entry }
import ./evidence { Statement, When }
import ./scheme { Activity, Level }
import ./scoring
import ./support

pub type Contradiction =
  | back_to_front
  | over_awarded(points: Int)
  // A statement describes less, or more, than the account does for the same days.
  | milder(statement: Statement, told: Level)
  | harsher(statement: Statement, told: Level)
  | assessor_saw_more(statement: Statement, awarded: Level)
  // A statement tells of a risk of harm, and an account that has bad days doesn't.
  | untold_risk(statement: Statement)
  // The account has great difficulty here, and none in a like activity.
  | like_activity_is_easy(other: Activity, told: Level, when: When)

pub data Flag { activity: Activity, contradiction: Contradiction }

pub fn all_flags(case: Case) -> List<Flag> {
  claim every activity: Activity {
    every flag in flags_for(case, activity) { result.has(flag) }
  }

  Activity.all.flat_map(activity => flags_for(case, activity))
}

pub fn flags_for(case: Case, activity: Activity) -> List<Flag> {
  // Whatever is found in a statement is listed under its activity.
  claim every statement in case.evidence.statements {
    if statement.activity == activity {
      every contradiction in contradictions_in(case, statement) {
        result.has(Flag { activity, contradiction })
      }
    }
  }

  // However (d) or (e) comes to count, it never passes beside a like activity that's always easy.
  claim every (hard, easy) in like_activities() {
    if activity == hard
        and case.entry(hard).account.counted() is some(:d | :e)
        and case.entry(easy).account.days_at(:a) == 7 {
      any flag in result {
        flag.contradiction is :like_activity_is_easy(other, _, _) and other == easy
      }
    }
  }

  var found = List<Contradiction>()
  if case.entry(activity).account.is_back_to_front() { found.push(:back_to_front) }
  found.append(
    case.evidence.about(activity).flat_map(statement => contradictions_in(case, statement))
  )
  if check_like_activity(case, activity) is some(clash) { found.push(clash) }

  at_risk = scoring.at_risk(case, activity)
  if at_risk > 0 { found.push(:over_awarded(at_risk)) }
  found.map(contradiction => Flag { activity, contradiction })
}

// A statement is checked in two ways: by the description that it fits, and by any risk.
pub fn contradictions_in(case: Case, statement: Statement) -> List<Contradiction> {
  // Whoever tells of a risk contradicts an account that has bad days, and its box unticked.
  spec week = case.entry(statement.activity).account
  claim result.has(:untold_risk(statement))
    == (statement.tells_of_risk and week.bad_days is some(1..=7) and not week.is_risky)

  // That hides no other contradiction.
  claim if check_description(case, statement) is :clashes(clash) { result.has(clash) }

  var found = List<Contradiction>()
  if check_description(case, statement) is :clashes(clash) { found.push(clash) }
  if check_risk(case, statement) is some(clash) { found.push(clash) }
  found
}

// Only descriptions are counted. A risk isn't, even while the number of bad days is missing.
pub fn count_unchecked(case: Case) -> Int {
  case.evidence.statements.count(statement => check_description(case, statement) is :unchecked)
}

// A description is unchecked until the answer that it's compared with has been entered.
type Comparison = unchecked | passes | clashes(Contradiction)

// The assessor is expected to disagree with the claimant, so is checked against the decision.
fn check_description(case: Case, statement: Statement) -> Comparison {
  // The assessor contradicts the decision just by recording more than it gave, on days that count.
  spec entered = case.entry(statement.activity)
  claim if statement.source == :assessor {
    (result is :clashes(_))
      == (entered.awarded is some(awarded)
        and Int(statement.level) > Int(awarded)
        and (statement.when != :bad_days or entered.account.has_enough_bad_days()))
  }

  entry = case.entry(statement.activity)
  if statement.source == :assessor {
    compare_with_decision(statement, entry)
  } else {
    compare_with_account(statement, entry.account)
  }
}

fn compare_with_decision(statement: Statement, entry: Entry) -> Comparison {
  awarded = entry.awarded else return :unchecked
  if not statement.level.is_above(awarded) { return :passes }
  if support.is_about_days_that_count(statement, entry.account) {
    return :clashes(:assessor_saw_more(statement, awarded))
  }

  if entry.account.bad_days is none { :unchecked } else { :passes }
}

fn compare_with_account(statement: Statement, account: Account) -> Comparison {
  told = told_for(account, statement.when) else return :unchecked
  if told.is_above(statement.level) { return :clashes(:milder(statement, told)) }
  if statement.level.is_above(told) { return :clashes(:harsher(statement, told)) }
  :passes
}

// If the week has only one kind of day, every statement is compared with that.
fn told_for(account: Account, when: When) -> Level? {
  match when {
    :good_days if account.bad_days != days_in_week => account.good_day
    :bad_days if account.bad_days != 0 => account.bad_day
    else => account.on_most_days()
  }
}

fn check_risk(case: Case, statement: Statement) -> Contradiction? {
  account = case.entry(statement.activity).account
  is_untold = not account.is_risky and (account.bad_days else 0) > 0
  if statement.tells_of_risk and is_untold { :untold_risk(statement) } else { none }
}

// The pairs are spelled out, so that a slip in the table can't change the claims too.
spec fn like_activities() -> [(Activity, Activity)] {
  [(:eating, :cooking), (:dressing, :washing), (:walking, :stairs)]
}

// A like activity takes much the same abilities.
table like_activity(activity: Activity) -> Activity? {
  :eating   => :cooking
  :dressing => :washing
  :walking  => :stairs
  else      => none
}

fn check_like_activity(case: Case, activity: Activity) -> Contradiction? {
  other = try like_activity(activity)
  (hard, easy) = (case.entry(activity).account, case.entry(other).account)
  usual = try hard.on_most_days()
  if usual.is_above(:c) and easy.on_most_days() == :a {
    return :like_activity_is_easy(other, usual, :most_days)
  }

  // A few bad days may be bad for both, so they clash only with a week that's easy throughout.
  counted = try hard.counted()
  is_always_easy = easy.days_at(:a) == days_in_week
  if counted.is_above(:c) and hard.rests_on_risk() and is_always_easy {
    :like_activity_is_easy(other, counted, :bad_days)
  } else {
    none
  }
}
