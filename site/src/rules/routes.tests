import ./account { Account }
import ./case { Entry }
import ./example { example_case }
import ./scheme { Level }

fn listed(case: Case, part: Part, rate: Rate) -> List<List<Activity>> {
  routes_to(case, part, rate).map(route => route.members())
}

test "the example's routes are those worked out by hand" {
  case = example_case()
  expect listed(case, :living, :lower) == [
    [:dressing],
    [:cooking, :washing],
    [:cooking, :eating],
    [:eating, :washing],
    [:cooking, :medicines],
  ]
  expect listed(case, :living, :higher) == [
    [:cooking, :eating, :washing, :dressing],
    [:cooking, :washing, :dressing, :medicines],
    [:cooking, :eating, :dressing, :medicines],
  ]
  expect listed(case, :mobility, :lower) == [[:walking, :stairs]]
  expect listed(case, :mobility, :higher).is_empty()
}

test "there's no route to a rate that's already paid, or in a part that's half entered" {
  var case = example_case()
  case.change_entry(:dressing, entry => entry.awarded = :d)
  expect listed(case, :living, :lower).is_empty()
  case.change_entry(:journeys, entry => entry.awarded = none)
  expect listed(case, :mobility, :lower).is_empty()
}

test "a route with nothing to spare doesn't survive the loss of a point" {
  case = example_case()
  survivors =
    routes_to(case, :living, :lower).filter(route => survives_losses(case, :living, :lower, route))
  expect survivors.map(route => route.members()) == [[:cooking, :washing], [:cooking, :eating]]
}

// This model builds each set as a list, and keeps those that have no sufficient set inside them.
fn plain_routes(total: Int, gains: [(Activity, Int)], threshold: Int) -> List<List<Activity>> {
  var sets: List<(List<Activity>, Int)> = [([], total)]
  for (activity, gain) in gains {
    sets.append(sets.map(((members, points)) => (members + [activity], points + gain)))
  }

  enough = sets.filter(((_, points)) => points >= threshold).map(((members, _)) => members)
  enough.filter(set => {
    not set.is_empty()
      and not enough.any(other => other != set and other.all(activity => set.has(activity)))
  })
}

test "the routes match a plain search" (
  awarded: [u8; 10],
  claimed: [Level; 10],
  part: Part,
  rate: Rate,
) {
  var case = Case {}, total = 0, gains = List<(Activity, Int)>()
  for i, activity in Activity.all {
    // Low awards leave the most to dispute.
    level = Level.all[[0, 1, 0, 0, 1, 2, 0, 3][awarded[i] % 8]]
    case.entries[activity] = Entry {
      awarded: level,
      account: Account { bad_days: 7, bad_day: claimed[i] },
    }

    if activity.part != part { continue }
    total += activity.points(level)
    gains.push((activity, max(activity.points(claimed[i]) - activity.points(level), 0)))
  }

  (found, expected) = (listed(case, part, rate), plain_routes(total, gains, part.threshold(rate)))
  expect found.size == expected.size and expected.all(route => found.has(route))
}
