// Says how the claimant's account of an activity stands against the decision.
import ../desk
import ../rules/account { Account }
import ../rules/case { Case }
import ../rules/phrases { description, points }
import ../rules/scheme { Activity }
import ../rules/scoring

pub view StandingBadge(activity: Activity) {
  entry = desk.case.entry(activity)
  (gain, at_risk) = (scoring.gain(desk.case, activity), scoring.at_risk(desk.case, activity))

  if entry.account.is_back_to_front() {
    <span class="badge danger">"Check"</span>
  } else if not entry.account.is_complete() {
    <small class="muted">"To do"</small>
  } else if gain > 0 {
    <span class="badge primary">"+{gain}"</span>
  } else if at_risk > 0 {
    <span class="badge danger">"−{at_risk}"</span>
  } else {
    <small class="muted">
      if entry.awarded is none { "Done" } else { "Agreed" }
    </small>
  }
}

pub view Verdict(activity: Activity) {
  live account = desk.case.entry(activity).account

  <div class="verdict" class.found={@account.counted() is not none} role="status">
    if @account.counted() is some(level) {
      <strong>
        "{description(activity, level)} counts, for {points(activity.points(level))}."
      </strong>
      <span>
        "{why_it_counts(@account, @account.days_at(level))} {against_decision(desk.case, activity)}"
      </span>
    } else {
      <strong>"No description counts yet."</strong>
      <span>{what_is_missing(@account)}</span>
    }
  </div>
}

fn why_it_counts(account: Account, days: Int) -> Text {
  if account.rests_on_risk() {
    "It’s true on only {days} days in 7, but there’s a risk of harm."
  } else {
    "It’s true on {days} days in 7."
  }
}

fn against_decision(case: Case, activity: Activity) -> Text {
  if case.entry(activity).awarded is none { return "The decision’s points aren’t entered yet." }

  (gain, at_risk) = (scoring.gain(case, activity), scoring.at_risk(case, activity))
  if gain > 0 { return "That’s {points(gain)} more than the decision gave." }
  if at_risk > 0 {
    return "That’s {points(at_risk)} less than the decision gave."
  }

  "The decision agrees."
}

fn what_is_missing(account: Account) -> Str {
  if account.is_back_to_front() {
    return "The good days sound harder than the bad days. Ask again."
  }

  if account.bad_days is none { return "Ask how many days are bad." }
  if account.bad_days != 0 and account.bad_day is none {
    return "Ask which description fits a bad day."
  }

  "Ask which description fits a good day."
}
