// What the adviser should look at before sending the letter. None of it goes in the letter.
import time
import ./appeal
import ./blanks { shows_nothing }
import ./case { Case }
import ./contradictions
import ./fallbacks
import ./scheme { Activity, Part, Rate }
import ./scoring

pub type Reminder =
  | late(deadline: time.Date)
  | future_decision
  | could_lose(part: Part, pounds: Int)
  | missing_details
  | unscored(Part)
  | unfinished(count: Int)
  | unsupported(numbers: List<Int>)
  | could_secure(part: Part, rate: Rate)
  | contradictions(count: Int)
  | left_out(count: Int)
  | kept_back(count: Int)

pub fn reminders(case: Case, today: time.Date?) -> List<Reminder> {
  // The first reminder says so if the decision is over 30 days old, or is yet to come.
  claim if case.decided_on is some(decided) and today is some(day) {
    match time.days_between(decided, day) {
      0..=30 => every reminder in result { reminder is not :late(_) | :future_decision }
      31.. => result.first() is some(:late(due)) and time.days_between(decided, due) == 30
      else => result.first() is some(:future_decision)
    }
  }

  // Whatever pay is at risk has a reminder with its amount, and no other amount is named.
  claim every part: Part {
    pounds = scoring.pay_at_risk(case, part)
    pounds <= 0 or result.has(:could_lose(part, pounds))
  }

  claim every reminder in result {
    if reminder is :could_lose(part, pounds) {
      pounds > 0 and pounds == scoring.pay_at_risk(case, part)
    }
  }

  // So does each rate that fallbacks could secure, and no other rate.
  claim every part: Part {
    if fallbacks.rate_to_secure(case, part) is some(rate) { result.has(:could_secure(part, rate)) }
  }

  claim every reminder in result {
    if reminder is :could_secure(part, rate) { fallbacks.rate_to_secure(case, part) == rate }
  }

  // There's never an all-clear while anyone tells of a risk that an account with bad days doesn't.
  claim every statement in case.evidence.statements {
    account = case.entry(statement.activity).account
    if statement.tells_of_risk and account.bad_days is some(1..=7) and not account.is_risky {
      any reminder in result { reminder is :contradictions(_) }
    }
  }

  // The last reminder counts the documents that are kept back, if there are any.
  spec withheld = case.evidence.documents.count(document => document.is_kept_back)
  claim if withheld > 0 {
    result.last() == some(:kept_back(withheld))
  } else {
    every reminder in result { reminder is not :kept_back(_) }
  }

  var found = List<Reminder>()
  if check_date(case, today) is some(reminder) { found.push(reminder) }
  for part in Part.all {
    pounds = scoring.pay_at_risk(case, part)
    if pounds > 0 { found.push(:could_lose(part, pounds)) }
  }

  if not has_details(case) { found.push(:missing_details) }
  for part in Part.all {
    if not scoring.is_scored(case, part) { found.push(:unscored(part)) }
  }

  unfinished = Activity.all.count(activity => not case.entry(activity).account.is_complete())
  if unfinished > 0 { found.push(:unfinished(unfinished)) }

  unsupported = appeal.grounds(case).filter(ground => not ground.is_supported)
  if not unsupported.is_empty() {
    found.push(:unsupported(unsupported.map(ground => ground.number)))
  }

  for part in Part.all {
    if fallbacks.rate_to_secure(case, part) is some(rate) { found.push(:could_secure(part, rate)) }
  }

  flags = contradictions.all_flags(case)
  prove every statement in case.evidence.statements {
    flag = contradictions.Flag {
      activity: statement.activity,
      contradiction: :untold_risk(statement),
    }

    if contradictions.contradictions_in(case, statement).has(flag.contradiction) {
      contradictions.flags_for(case, statement.activity).has(flag) and flags.has(flag)
    }
  }

  if not flags.is_empty() { found.push(:contradictions(flags.size)) }

  left_out =
    Part.all.sum(part => scoring.disputed(case, part).size() - scoring.chosen(case, part).size())
  if left_out > 0 { found.push(:left_out(left_out)) }

  kept_back = case.evidence.documents.count(document => document.is_kept_back)
  if kept_back > 0 { found.push(:kept_back(kept_back)) }
  found
}

fn check_date(case: Case, today: time.Date?) -> Reminder? {
  day = try today
  if time.days_between(day, try case.decided_on) > 0 { return :future_decision }
  deadline = try case.deadline()
  if time.days_between(deadline, day) > 0 { :late(deadline) } else { none }
}

fn has_details(case: Case) -> Bool {
  [case.claimant, case.reference].all(text => not shows_nothing(text))
    and case.decided_on is not none
}
