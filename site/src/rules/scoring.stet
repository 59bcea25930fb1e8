// Compares the decision with the claimant's account, and adds up the points. Here and in the other
// rules, "at worst" means that every point that's at risk is lost.
import ./activity_set { ActivitySet, no_activities }
import ./case { Case }
import ./scheme { Activity, Level, Part, Points, weekly_pay }

// A finding for which the claimant's account gives a higher description than the decision did.
pub data Dispute { key activity: Activity, awarded: Level, claimed: Level }

pub fn dispute_over(case: Case, activity: Activity) -> Dispute? {
  claim (result is not none)
    == (case.entry(activity).awarded is some(given)
      and case.entry(activity).account.counted() is some(told)
      and Int(told) > Int(given))

  entry = case.entry(activity)
  awarded = try entry.awarded
  claimed = try entry.account.counted()
  if claimed.is_above(awarded) { Dispute { activity, awarded, claimed } } else { none }
}

// The points that winning a dispute would add. The new description replaces the awarded one.
pub fn gain(case: Case, activity: Activity) -> Points {
  dispute = dispute_over(case, activity) else return 0
  activity.points(dispute.claimed) - activity.points(dispute.awarded)
}

// The points that the decision gave and the account doesn't bear out, which a tribunal could take.
pub fn at_risk(case: Case, activity: Activity) -> Points {
  claim result
    == awarded_points(case, activity)
      - activity.points(level_at_worst(case, activity, no_activities))

  counted = case.entry(activity).account.counted() else return 0
  max(awarded_points(case, activity) - activity.points(counted), 0)
}

pub fn awarded_points(case: Case, activity: Activity) -> Points {
  activity.points(case.entry(activity).awarded else return 0)
}

// A part's total means nothing until all of its points have been entered.
pub fn is_scored(case: Case, part: Part) -> Bool {
  claim result == not any activity: Activity {
    activity.part == part and case.entry(activity).awarded is none
  }

  Activity.all.all(activity => activity.part != part or case.entry(activity).awarded is not none)
}

// The activities in which no description counts yet. Until there are none, no rate is ruled out.
pub fn unsettled(case: Case, part: Part) -> List<Activity> {
  part.activities().filter(activity => case.entry(activity).account.counted() is none)
}

pub fn disputed(case: Case, part: Part) -> ActivitySet {
  claim every activity: Activity {
    result.has(activity) == (activity.part == part and gain(case, activity) > 0)
  }

  ActivitySet.where_true(
    activity => activity.part == part and dispute_over(case, activity) is not none
  )
}

// The disputes that the adviser has kept in the appeal.
pub fn chosen(case: Case, part: Part) -> ActivitySet {
  claim every activity: Activity {
    result.has(activity)
      == (activity.part == part
        and dispute_over(case, activity) is not none
        and not case.entry(activity).is_left_out)
  }

  open = disputed(case, part)
  ActivitySet.where_true(activity => open.has(activity) and not case.entry(activity).is_left_out)
}

pub fn awarded_total(case: Case, part: Part) -> Int {
  claim result == rescored(case, part, no_activities)

  part_sum(part, activity => awarded_points(case, activity))
}

pub fn total_at_risk(case: Case, part: Part) -> Int {
  // Whichever disputes are won, this is what a tribunal could still take away.
  claim every won: ActivitySet {
    result == rescored(case, part, won) - rescored_at_worst(case, part, won)
  }

  part_sum(part, activity => at_risk(case, activity))
}

// The part's points if the disputes over `won` succeed, and the other findings stand.
pub fn total_if_won(case: Case, part: Part, won: ActivitySet) -> Int {
  claim result == rescored(case, part, won)

  part_sum(part, activity => {
    awarded_points(case, activity) + if won.has(activity) { gain(case, activity) } else { 0 }
  })
}

// The same, if every point that's at risk is lost as well.
pub fn total_at_worst(case: Case, part: Part, won: ActivitySet) -> Int {
  claim result == rescored_at_worst(case, part, won)

  total_if_won(case, part, won) - total_at_risk(case, part)
}

// The pounds a week that would go if no dispute were won, and every point at risk were lost.
pub fn pay_at_risk(case: Case, part: Part) -> Int {
  spec paid_now = paid_for(part, rescored(case, part, no_activities))
  claim result
    == if is_scored(case, part) {
      paid_now - paid_for(part, rescored_at_worst(case, part, no_activities))
    } else {
      0
    }

  // Whichever disputes are won, nobody loses more than they were told that they could.
  claim if is_scored(case, part) {
    every won: ActivitySet {
      paid_for(part, rescored_at_worst(case, part, won)) >= paid_now - result
    }
  }

  if not is_scored(case, part) { return 0 }
  weekly_pay(part, part.rate_for(awarded_total(case, part)))
    - weekly_pay(part, part.rate_for(total_at_worst(case, part, no_activities)))
}

// The scheme's figures are spelled out, so that a slip in its tables can't change these too.
spec fn paid_for(part: Part, points: Int) -> Int {
  match part {
    :living => if points >= 16 { 105 } else if points >= 10 { 70 } else { 0 }
    :mobility => if points >= 14 { 75 } else if points >= 8 { 30 } else { 0 }
  }
}

pub fn part_sum(part: Part, points: pure fn(Activity) -> Int) -> Int {
  Activity.all.sum(activity => if activity.part == part { points(activity) } else { 0 })
}

// How a tribunal would score the part afresh. It takes just one description for each activity.
pub spec fn rescored(case: Case, part: Part, won: ActivitySet) -> Int {
  opaque

  Activity.all.sum(activity => {
    if activity.part == part { activity.points(level_after(case, activity, won)) } else { 0 }
  })
}

pub spec fn level_after(case: Case, activity: Activity, won: ActivitySet) -> Level {
  awarded = case.entry(activity).awarded else return :a
  counted = case.entry(activity).account.counted() else return awarded
  if won.has(activity) and Int(counted) > Int(awarded) { counted } else { awarded }
}

// The same, if the tribunal also lowers every finding that the account doesn't bear out.
pub spec fn rescored_at_worst(case: Case, part: Part, won: ActivitySet) -> Int {
  opaque

  Activity.all.sum(activity => {
    if activity.part == part { activity.points(level_at_worst(case, activity, won)) } else { 0 }
  })
}

pub spec fn level_at_worst(case: Case, activity: Activity, won: ActivitySet) -> Level {
  awarded = case.entry(activity).awarded else return :a
  counted = case.entry(activity).account.counted() else return awarded
  if won.has(activity) or Int(counted) < Int(awarded) { counted } else { awarded }
}

// Dropping a dispute costs exactly its gain, whatever else is won.
pub proof fn dropping(case: Case, part: Part, won: ActivitySet, activity: Activity) {
  require won.has(activity)
  claim rescored(case, part, won.without(activity))
    == rescored(case, part, won) - if activity.part == part { gain(case, activity) } else { 0 }
}

pub spec fn gain_in(case: Case, part: Part, won: ActivitySet, activity: Activity) -> Int {
  if activity.part == part and won.has(activity) { gain(case, activity) } else { 0 }
}

// Winning a set of disputes adds their gains to the decision's total.
pub proof fn winning(case: Case, part: Part, won: ActivitySet) {
  claim rescored(case, part, won)
    == rescored(case, part, no_activities)
      + Activity.all.sum(activity => gain_in(case, part, won, activity))

  prove every activity: Activity {
    if activity.part == part {
      activity.points(level_after(case, activity, won))
        == activity.points(level_after(case, activity, no_activities))
          + gain_in(case, part, won, activity)
    }
  }
}
