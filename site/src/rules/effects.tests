import ./account { Account }
import ./case { Entry }
import ./evidence { Document, Statement }
import ./example { example_case }

test "a dispute that's too small to matter can't change the award" {
  var case = example_case()
  case.change_entry(:walking, entry => entry.account.bad_day = :d)
  expect could_raise_award(case, :walking)
  expect not could_raise_award(case, :stairs)
}

// What was awarded, what the account has every day, and what a document's statement fits.
data Finding { awarded: Level, told: Level, documented: Level }

fn case_of(part: Part, findings: [Finding]) -> Case {
  var case = Case {}
  case.evidence.put_document(Document { id: 1, title: "Diary" })
  for id, activity in part.activities() {
    Finding { awarded, told, documented } = findings[id]
    case.entries[activity] = Entry {
      awarded,
      account: Account { bad_days: 0, good_day: told },
      is_left_out: id % 2 == 0,
      is_fallback_ticked: id % 3 == 0,
    }

    case.evidence.put_statement(Statement {
      id,
      activity,
      source: :document(1),
      words: "Words",
      level: documented,
      when: :most_days,
    })
  }

  case
}

// This model lists every total that the other activities could come to.
fn plain_effect(part: Part, findings: [Finding], at: Int) -> Effect {
  activity = part.activities()[at]
  (lost, won) = (activity.points(findings[at].awarded), activity.points(findings[at].told))
  if won <= lost {
    return if won == lost { :agreed } else { :at_risk }
  }

  hearings: List<(Effect, Bool, Bool)> = [
    (:could_raise, false, false),
    (:could_protect, true, false),
    (:could_matter, false, true),
    (:could_matter, true, true),
  ]
  for (label, is_at_worst, has_fallbacks) in hearings {
    var totals: List<Int> = [0]
    for i, other in part.activities() {
      if i == at { continue }
      Finding { awarded, told, documented } = findings[i]
      var levels: List<Level> = [
        if is_at_worst and awarded.is_above(told) { told } else { awarded },
      ]
      if told.is_above(awarded) { levels.push(told) }
      if has_fallbacks and Int(awarded) < Int(documented) < Int(told) { levels.push(documented) }
      totals = totals.flat_map(total => levels.map(level => total + other.points(level)))
    }

    thresholds = if part == :living { [10, 16] } else { [8, 14] }
    if totals.any(rest => thresholds.any(points => rest + lost < points <= rest + won)) {
      return label
    }
  }

  :cannot_raise
}

test "each finding matches a plain search" (findings: [Finding; 7], part: Part, agreed: [Bool; 7]) {
  // With many disputes, almost any of them could raise the award.
  few = List.filled_by(7, i => {
    if i > 2 and agreed[i] {
      Finding { awarded: :a, told: :a, documented: :a }
    } else {
      findings[i]
    }
  })

  case = case_of(part, few)
  for at, activity in part.activities() {
    expect effect(case, activity) == plain_effect(part, few, at)
  }
}

test "so does a small dispute over stairs, beside every finding on walking" {
  walking = Finding {
    awarded: each(Level.all),
    told: each(Level.d, Level.e),
    documented: each(Level.all),
  }

  stairs = Finding { awarded: :a, told: :c, documented: :b }
  journeys = Finding { awarded: each(Level.a, Level.b), told: :a, documented: :a }
  findings = [walking, stairs, journeys]
  expect effect(case_of(:mobility, findings), :stairs) == plain_effect(:mobility, findings, 1)
}
