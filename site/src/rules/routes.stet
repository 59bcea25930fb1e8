// Finds the smallest sets of disputes that reach a higher rate. The page calls them routes.
import ./activity_set { ActivitySet, every_set, no_activities }
import ./case { Case }
import ./fallbacks
import ./scheme { Activity, Part, Rate }
import ./scoring
import ./support

// A route is enough for the rate, and has no dispute to spare. The shortest come first, and among
// those, the best supported.
pub fn routes_to(case: Case, part: Part, rate: Rate) -> List<ActivitySet> {
  claim every route in result { scoring.rescored(case, part, route) >= part.threshold(rate) }
  claim every route in result {
    every activity: Activity {
      if route.has(activity) {
        scoring.rescored(case, part, route.without(activity)) < part.threshold(rate)
      }
    }
  }

  // Nobody is told to dispute a finding that they agree with, or shown a route that they don't
  // need.
  claim every route in result {
    every activity: Activity {
      if route.has(activity) {
        activity.part == part and scoring.dispute_over(case, activity) is not none
      }
    }
  }

  claim if not is_open(case, part, rate) { result.is_empty() }

  // No route is missed.
  claim every set: ActivitySet {
    if is_open(case, part, rate) and is_smallest(case, part, rate, set) { result.has(set) }
  }

  claim every i in 1..result.size { result[i - 1].size() <= result[i].size() }

  if not is_open(case, part, rate) { return [] }
  disputed = scoring.disputed(case, part)
  sets = every_set()
  var routes = List<ActivitySet>()
  for at, set in sets {
    invariant every tried in sets[..at] {
      not is_smallest(case, part, rate, tried) or routes.has(tried)
    }

    if is_route(case, part, rate, disputed, set) { routes.push(set) }
  }

  routes.sort_by(set => (set.size(), support.count_unsupported(case, set)))
  routes
}

// The first route that needs only disputes that are in the appeal. The letter calls it enough.
pub fn route_in_appeal(case: Case, part: Part, rate: Rate) -> ActivitySet? {
  claim if result is some(route) {
    scoring.rescored(case, part, route) >= part.threshold(rate)
      and route.is_within(scoring.chosen(case, part))
  }

  claim if result is some(route) { is_smallest(case, part, rate, route) }

  // There's one whenever the appeal as a whole would reach a rate that isn't paid yet.
  claim (result is not none)
    == (is_open(case, part, rate)
      and scoring.rescored(case, part, scoring.chosen(case, part)) >= part.threshold(rate))

  chosen = scoring.chosen(case, part)
  proof holds_a_route(case, part, rate, chosen)
  routes_to(case, part, rate).first_where(route => route.is_within(chosen))
}

// Whether the decision is known to fall short of this rate.
pub fn is_open(case: Case, part: Part, rate: Rate) -> Bool {
  claim result
    == (scoring.is_scored(case, part)
      and scoring.rescored(case, part, no_activities) < part.threshold(rate))

  scoring.is_scored(case, part)
    and scoring.total_if_won(case, part, no_activities) < part.threshold(rate)
}

fn is_route(case: Case, part: Part, rate: Rate, disputed: ActivitySet, set: ActivitySet) -> Bool {
  proved require disputed == scoring.disputed(case, part)
  claim result == is_smallest(case, part, rate, set)
  claim if result { set.is_within(disputed) }

  prove every activity: Activity {
    if set.has(activity) {
      scoring.rescored(case, part, set.without(activity))
        == scoring.rescored(case, part, set)
          - if activity.part == part { scoring.gain(case, activity) } else { 0 }
    }
  } by {
    scoring.dropping(case, part, set, activity)
  }

  if not set.is_within(disputed) { return false }
  spare = scoring.total_if_won(case, part, set) - part.threshold(rate)
  spare >= 0
    and Activity.all.all(activity => not set.has(activity) or scoring.gain(case, activity) > spare)
}

pub spec fn is_smallest(case: Case, part: Part, rate: Rate, set: ActivitySet) -> Bool {
  opaque

  scoring.rescored(case, part, set) >= part.threshold(rate) and every activity: Activity {
    not set.has(activity)
      or scoring.rescored(case, part, set.without(activity)) < part.threshold(rate)
  }
}

// A set that's enough can be cut down to a route, by dropping spare disputes one at a time.
proof fn holds_a_route(case: Case, part: Part, rate: Rate, set: ActivitySet) {
  claim if scoring.rescored(case, part, set) >= part.threshold(rate) {
    any route: ActivitySet {
      route.is_within(set) and is_smallest(case, part, rate, route)
    }
  }

  decreases set.size()

  spare = Activity.all.first_where(activity => {
    set.has(activity)
      and scoring.rescored(case, part, set.without(activity)) >= part.threshold(rate)
  })

  if spare is some(activity) { holds_a_route(case, part, rate, set.without(activity)) }
}

// Whether a route would still be enough if the tribunal also took away every point that's at risk.
pub fn survives_losses(case: Case, part: Part, rate: Rate, route: ActivitySet) -> Bool {
  claim result == (scoring.rescored_at_worst(case, part, route) >= part.threshold(rate))

  scoring.total_at_worst(case, part, route) >= part.threshold(rate)
}

// Whether a route that lacks evidence would be enough on the documents alone, if just its disputes
// were argued, and every point that's at risk were lost.
pub fn is_enough_on_fallbacks(case: Case, part: Part, rate: Rate, route: ActivitySet) -> Bool {
  claim result
    == ((any activity: Activity {
      route.has(activity) and not support.is_supported(case, activity)
    }) and fallbacks.rescored_on_documents_at_worst(case, part, route) >= part.threshold(rate))

  // No route is called both enough on its fallbacks, and short without the points at risk.
  claim if result { survives_losses(case, part, rate, route) }

  support.count_unsupported(case, route) > 0
    and fallbacks.total_on_documents_at_worst(case, part, route) >= part.threshold(rate)
}
