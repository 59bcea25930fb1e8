// Says what each finding could do to the award, and so whether a dispute could tip a rate.
import ./activity_set { ActivitySet, every_set }
import ./case { Case }
import ./fallbacks
import ./routes
import ./scheme { Activity, Level, Part, Points, Rate }
import ./scoring

pub table Effect | label: Str {
  unfinished     | "Unfinished"
  at_risk        | "At risk"
  agreed         | "Agreed"
  disputed       | "Disputed"
  could_raise    | "Could raise the award"
  could_protect  | "Could protect the award"
  could_matter   | "Could matter with a fallback"
  cannot_raise   | "Can’t raise the award"
}

pub fn effect(case: Case, activity: Activity) -> Effect {
  // No dispute is ruled out that could make the difference to a rate, with or without fallbacks.
  claim if result == :cannot_raise { not could_tip_a_rate(case, activity) }
  claim if result == :could_matter { could_tip_a_rate(case, activity) }

  entry = case.entry(activity)
  if entry.awarded is none or entry.account.counted() is none { return :unfinished }
  if scoring.at_risk(case, activity) > 0 { return :at_risk }
  if scoring.gain(case, activity) == 0 { return :agreed }
  if not scoring.is_scored(case, activity.part) { return :disputed }
  if could_raise_award(case, activity) { return :could_raise }
  if not scoring.unsettled(case, activity.part).is_empty() { return :disputed }
  if could_protect_award(case, activity) { return :could_protect }
  if could_matter(case, activity) { :could_matter } else { :cannot_raise }
}

// Whether winning or losing this dispute could make the difference to some rate.
fn could_raise_award(case: Case, activity: Activity) -> Bool {
  claim result == any rate: Rate {
    routes.is_open(case, activity.part, rate) and any set: ActivitySet {
      set.has(activity) and routes.is_smallest(case, activity.part, rate, set)
    }
  }

  Rate.all.any(
    rate => routes.routes_to(case, activity.part, rate).any(route => route.has(activity))
  )
}

// Whether it could make the difference to some rate, once every point that's at risk was lost.
fn could_protect_award(case: Case, activity: Activity) -> Bool {
  spec part = activity.part
  claim result
    == (scoring.is_scored(case, part) and any rate: Rate {
      any won: ActivitySet {
        won.is_within(scoring.disputed(case, part))
          and scoring.rescored_at_worst(case, part, won) >= part.threshold(rate)
          and scoring.rescored_at_worst(case, part, won.without(activity)) < part.threshold(rate)
      }
    })

  disputed = scoring.disputed(case, activity.part)
  scoring.is_scored(case, activity.part) and every_set().any(won => {
    won.is_within(disputed) and Rate.all.any(rate => {
      routes.survives_losses(case, activity.part, rate, won)
        and not routes.survives_losses(case, activity.part, rate, won.without(activity))
    })
  })
}

// Tries every way that the part's other disputes could win, lose or win only their fallbacks.
fn could_matter(case: Case, activity: Activity) -> Bool {
  claim result == could_tip_a_rate(case, activity)

  disputed = scoring.disputed(case, activity.part)
  sets = every_set().filter(set => set.is_within(disputed))
  prove every set: ActivitySet { sets.has(set) == set.is_within(disputed) }

  // Finding a fallback reads every statement, so it's done once for all the sets.
  gains = Activity.all.map(other => fallbacks.fallback_gain(case, other))
  sets.any(won => won.has(activity) and tips_beside(case, activity, won, sets, gains))
}

// Whether the dispute tips a rate beside those over `won`, and the fallbacks of one of these sets.
fn tips_beside(
  case: Case,
  activity: Activity,
  won: ActivitySet,
  sets: [ActivitySet],
  gains: [Points],
) -> Bool {
  proved require won.has(activity)
    and gains == Activity.all.map(other => fallbacks.fallback_gain(case, other))
  claim result == any partly in sets {
    not partly.has(activity) and tips(case, activity, won, partly)
  }

  part = activity.part
  in_full = scoring.total_if_won(case, part, won)
  (gain, at_risk) = (scoring.gain(case, activity), scoring.total_at_risk(case, part))
  for partly in sets {
    if partly.has(activity) { continue }
    added = scoring.part_sum(part, other => {
      if partly.has(other) and not won.has(other) { gains[Int(other)] } else { 0 }
    })

    prove added == fallback_gains(case, part, won, partly)
    proof tipping(case, activity, won, partly)
    total = in_full + added
    if needs(part, total, gain) or needs(part, total - at_risk, gain) { return true }
  }

  false
}

// Whether a total reaches a rate that it wouldn't without this gain.
fn needs(part: Part, total: Int, gain: Points) -> Bool {
  Rate.all.any(rate => total - gain < part.threshold(rate) <= total)
}

// Whether some hearing reaches a rate if this dispute is won, and falls short of it if it's lost.
spec fn could_tip_a_rate(case: Case, activity: Activity) -> Bool {
  opaque

  part = activity.part
  any won: ActivitySet {
    won.is_within(scoring.disputed(case, part)) and won.has(activity) and any partly: ActivitySet {
      partly.is_within(scoring.disputed(case, part))
        and not partly.has(activity)
        and tips(case, activity, won, partly)
    }
  }
}

spec fn tips(case: Case, activity: Activity, won: ActivitySet, partly: ActivitySet) -> Bool {
  opaque

  part = activity.part
  any rate: Rate {
    any is_at_worst in [false, true] {
      rescored_with_fallbacks(case, part, won, partly, is_at_worst) >= part.threshold(rate)
        and rescored_with_fallbacks(case, part, won.without(activity), partly, is_at_worst)
          < part.threshold(rate)
    }
  }
}

// How a tribunal would score the part afresh, if it accepted the disputes over `won`, and just the
// fallbacks of any others over `partly`. At worst, it also takes away every point that's at risk.
spec fn rescored_with_fallbacks(
  case: Case,
  part: Part,
  won: ActivitySet,
  partly: ActivitySet,
  is_at_worst: Bool,
) -> Int {
  opaque

  Activity.all.sum(activity => {
    level = level_with_fallbacks(case, activity, won, partly, is_at_worst)
    if activity.part == part { activity.points(level) } else { 0 }
  })
}

spec fn level_with_fallbacks(
  case: Case,
  activity: Activity,
  won: ActivitySet,
  partly: ActivitySet,
  is_at_worst: Bool,
) -> Level {
  awarded = case.entry(activity).awarded else return :a
  counted = case.entry(activity).account.counted() else return awarded
  if Int(counted) <= Int(awarded) {
    return if is_at_worst { counted } else { awarded }
  }

  if won.has(activity) { return counted }
  if partly.has(activity) { fallbacks.fallback_for(case, activity) else awarded } else { awarded }
}

spec fn fallback_gains(case: Case, part: Part, won: ActivitySet, partly: ActivitySet) -> Int {
  Activity.all.sum(activity => fallback_gain_in(case, part, won, partly, activity))
}

spec fn fallback_gain_in(
  case: Case,
  part: Part,
  won: ActivitySet,
  partly: ActivitySet,
  activity: Activity,
) -> Int {
  is_partly_won = activity.part == part and partly.has(activity) and not won.has(activity)
  if is_partly_won { fallbacks.fallback_gain(case, activity) } else { 0 }
}

// Fallbacks add their gains to the disputes that are won, whether or not the points at risk go.
proof fn adding_up(case: Case, part: Part, won: ActivitySet, partly: ActivitySet) {
  spec added = fallback_gains(case, part, won, partly)
  claim rescored_with_fallbacks(case, part, won, partly, false)
    == scoring.rescored(case, part, won) + added
  claim rescored_with_fallbacks(case, part, won, partly, true)
    == scoring.rescored_at_worst(case, part, won) + added

  prove every activity: Activity {
    if activity.part == part {
      lesser = fallback_gain_in(case, part, won, partly, activity)
      activity.points(level_with_fallbacks(case, activity, won, partly, false))
          == activity.points(scoring.level_after(case, activity, won)) + lesser
        and activity.points(level_with_fallbacks(case, activity, won, partly, true))
          == activity.points(scoring.level_at_worst(case, activity, won)) + lesser
    }
  }
}

// So a dispute tips a rate just when a threshold lies within its gain of either total.
proof fn tipping(case: Case, activity: Activity, won: ActivitySet, partly: ActivitySet) {
  require won.has(activity), not partly.has(activity)

  spec part = activity.part
  spec total = scoring.rescored(case, part, won) + fallback_gains(case, part, won, partly)
  spec at_worst = total - scoring.total_at_risk(case, part)
  spec gain = scoring.gain(case, activity)
  claim tips(case, activity, won, partly) == any rate: Rate {
    total - gain < part.threshold(rate) <= total
      or at_worst - gain < part.threshold(rate) <= at_worst
  }

  adding_up(case, part, won, partly)
  adding_up(case, part, won.without(activity), partly)
  scoring.dropping(case, part, won, activity)
  prove fallback_gains(case, part, won.without(activity), partly)
    == fallback_gains(case, part, won, partly)
}
