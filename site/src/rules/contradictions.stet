// Finds what doesn't fit together in a case, before a tribunal does.
import ./account { Account, days_in_week }
import ./case { Case }
import ./evidence { Statement, When }
import ./scheme { Activity, Level }
import ./scoring
import ./support

pub type Contradiction =
  | back_to_front
  | over_awarded(points: Int)
  // A statement describes less, or more, than the account does for the same days.
  | milder(statement: Statement, told: Level)
  | harsher(statement: Statement, told: Level)
  | assessor_saw_more(statement: Statement, awarded: Level)
  // A statement tells of a risk of harm, and an account that has bad days doesn't.
  | untold_risk(statement: Statement)
  // The account has great difficulty here, and none in an activity that takes the same abilities.
  | unlike(other: Activity, told: Level, when: When)

pub data Flag { activity: Activity, contradiction: Contradiction }

pub fn all_flags(case: Case) -> List<Flag> {
  claim every activity: Activity {
    every flag in flags_for(case, activity) { result.has(flag) }
  }

  Activity.all.flat_map(activity => flags_for(case, activity))
}

pub fn flags_for(case: Case, activity: Activity) -> List<Flag> {
  // Whatever is found in a statement is listed under its activity.
  claim every statement in case.evidence.statements {
    if statement.activity == activity {
      every contradiction in contradictions_in(case, statement) {
        result.has(Flag { activity, contradiction })
      }
    }
  }

  // However (d) or (e) comes to count, it never passes beside a like activity that's always easy.
  claim every (hard, easy) in like_activities() {
    if activity == hard
        and case.entry(hard).account.counted() is some(:d | :e)
        and case.entry(easy).account.days_at(:a) == 7 {
      any flag in result { flag.contradiction is :unlike(other, _, _) and other == easy }
    }
  }

  var found = List<Contradiction>()
  if case.entry(activity).account.is_back_to_front() { found.push(:back_to_front) }
  found.append(
    case.evidence.about(activity).flat_map(statement => contradictions_in(case, statement))
  )
  if check_related(case, activity) is some(clash) { found.push(clash) }

  at_risk = scoring.at_risk(case, activity)
  if at_risk > 0 { found.push(:over_awarded(at_risk)) }
  found.map(contradiction => Flag { activity, contradiction })
}

pub fn contradictions_in(case: Case, statement: Statement) -> List<Contradiction> {
  // Whoever tells of a risk contradicts an account that has bad days, and its box unticked.
  spec week = case.entry(statement.activity).account
  claim result.has(:untold_risk(statement))
    == (statement.tells_of_risk and week.bad_days is some(1..=7) and not week.is_risky)

  // That hides no other contradiction.
  claim if check_statement(case, statement) is some(clash) { result.has(clash) }

  var found = List<Contradiction>()
  if check_statement(case, statement) is some(clash) { found.push(clash) }

  account = case.entry(statement.activity).account
  if statement.tells_of_risk and not account.is_risky and (account.bad_days else 0) > 0 {
    found.push(:untold_risk(statement))
  }

  found
}

// Compares the description that a statement fits with the account's, or the decision's.
fn check_statement(case: Case, statement: Statement) -> Contradiction? {
  // The assessor contradicts the decision just by recording more than it gave, on days that count.
  spec entry = case.entry(statement.activity)
  claim if statement.source == :assessor {
    (result is not none)
      == (entry.awarded is some(awarded)
        and Int(statement.level) > Int(awarded)
        and (statement.when != :bad_days or entry.account.has_enough_bad_days()))
  }

  answer = try checked_against(case, statement)
  if statement.source == :assessor {
    account = case.entry(statement.activity).account
    is_more =
      support.is_about_days_that_count(statement, account) and statement.level.is_above(answer)
    return if is_more { :assessor_saw_more(statement, answer) } else { none }
  }

  if answer.is_above(statement.level) { return :milder(statement, answer) }
  if statement.level.is_above(answer) { return :harsher(statement, answer) }
  none
}

pub fn count_unchecked(case: Case) -> Int {
  case.evidence.statements.count(statement => checked_against(case, statement) is none)
}

// The assessor is expected to disagree with the claimant, so is checked against the decision.
fn checked_against(case: Case, statement: Statement) -> Level? {
  entry = case.entry(statement.activity)
  if statement.source != :assessor { return told_for(entry.account, statement.when) }

  awarded = try entry.awarded
  turns_on_bad_days = statement.when == :bad_days and statement.level.is_above(awarded)
  if turns_on_bad_days and entry.account.bad_days is none { none } else { awarded }
}

// If the week has only one kind of day, every statement is compared with that.
fn told_for(account: Account, when: When) -> Level? {
  match when {
    :good_days if account.bad_days != days_in_week => account.good_day
    :bad_days if account.bad_days != 0 => account.bad_day
    else => account.on_most_days()
  }
}

// The pairs are spelled out, so that a slip in the table can't change the claims too.
spec fn like_activities() -> [(Activity, Activity)] {
  [(:eating, :cooking), (:dressing, :washing), (:walking, :stairs)]
}

table related(activity: Activity) -> Activity? {
  :eating   => :cooking
  :dressing => :washing
  :walking  => :stairs
  else      => none
}

fn check_related(case: Case, activity: Activity) -> Contradiction? {
  other = try related(activity)
  (hard, easy) = (case.entry(activity).account, case.entry(other).account)
  usual = try hard.on_most_days()
  if usual.is_above(:c) and easy.on_most_days() == :a { return :unlike(other, usual, :most_days) }

  // A few bad days may be bad for both, so they clash only with a week that's easy throughout.
  counted = try hard.counted()
  is_always_easy = easy.days_at(:a) == days_in_week
  if counted.is_above(:c) and hard.rests_on_risk() and is_always_easy {
    :unlike(other, counted, :bad_days)
  } else {
    none
  }
}
