// A made-up case, which shows what the form does.
import time
import ./account { Account }
import ./case { Case, Entry }
import ./evidence { Document, Evidence, Source, Statement, When }
import ./scheme { Activity, Level }

pub fn example_case(decided_on: time.Date? = none) -> Case {
  Case {
    claimant: "Rosa Whitlock",
    reference: "ESP-2041-77",
    decided_on,
    entries: Map.of(Activity.all, activity => (activity, example_entry(activity))),
    evidence: example_evidence() catch _ { panic("the example cites a missing document") },
    is_example: true,
  }
}

fn example_entry(activity: Activity) -> Entry {
  (awarded, account) = match activity {
    :cooking => (Level.b, Account { bad_days: 5, good_day: :b, bad_day: :d })
    :eating => (Level.a, Account { bad_days: 5, good_day: :a, bad_day: :b })
    :washing => (Level.b, Account { bad_days: 3, good_day: :b, bad_day: :d, is_risky: true })
    :dressing => (Level.a, Account { bad_days: 5, good_day: :b, bad_day: :d })
    :medicines => (Level.b, Account { bad_days: 4, good_day: :b, bad_day: :c })
    :talking => (Level.a, Account { bad_days: 0, good_day: :a })
    :money => (Level.b, Account { bad_days: 1, good_day: :a, bad_day: :b })
    :walking => (Level.b, Account { bad_days: 5, good_day: :b, bad_day: :c })
    :stairs => (Level.b, Account { bad_days: 4, good_day: :b, bad_day: :d })
    :journeys => (Level.a, Account { bad_days: 2, good_day: :a, bad_day: :c })
  }

  Entry { awarded, account }
}

const letter = 1
const diary = 2
const report = 3

fn example_evidence() -> Evidence {
  var evidence = Evidence()
  evidence.put_document(Document {
    id: letter,
    title: "Rheumatology clinic letter",
    author: "Dr Anand",
    date: time.Date.of(2026, 9, 14),
  })

  evidence.put_document(Document {
    id: diary,
    title: "Care diary",
    author: "Nina Whitlock, daughter",
    date: time.Date.of(2026, 10, 30),
  })

  evidence.put_document(Document {
    id: report,
    title: "Home visit report",
    author: "J. Okoro, occupational therapist",
    date: time.Date.of(2026, 8, 3),
  })

  for statement in example_statements() {
    evidence.put_statement(Statement { ..statement, id: evidence.statements.size + 1 })
  }

  evidence
}

fn example_statements() -> List<Statement> {
  [
    said(
      :cooking,
      :claimant,
      :d,
      :bad_days,
      "I can’t hold a knife or lift a pan, so Nina chops and drains everything.",
    ),
    said(
      :cooking,
      :document(letter),
      :d,
      :most_days,
      "Grip is much reduced in both hands. She needs help with kitchen tasks on most days.",
      page: "2",
    ),
    said(:cooking, :assessor, :b, :most_days, "Could prepare food using a perching stool."),
    said(:eating, :claimant, :b, :bad_days, "I use the forks with fat handles, or I drop my food."),
    said(
      :washing,
      :claimant,
      :d,
      :bad_days,
      "My knees give way. I fell getting out of the bath in July.",
    ),
    said(
      :washing,
      :document(report),
      :d,
      :bad_days,
      "During a flare she is at high risk of falling, and must not get out of the bath alone.",
      page: "4",
      tells_of_risk: true,
    ),
    said(
      :dressing,
      :document(diary),
      :d,
      :most_days,
      "Did Mum’s buttons and socks again. That’s five mornings this week.",
      page: "3",
    ),
    said(:dressing, :assessor, :b, :most_days, "Was seen to use a button hook to fasten her coat."),
    said(:medicines, :adviser, :c, :most_days, "Seemed unsure which tablets she had taken today."),
    said(
      :walking,
      :claimant,
      :c,
      :bad_days,
      "I get as far as the postbox, four doors down, and have to stop.",
    ),
    said(
      :walking,
      :document(letter),
      :c,
      :most_days,
      "Pain limits her walking to about 40 metres.",
      page: "1",
    ),
    said(
      :stairs,
      :document(report),
      :c,
      :most_days,
      "Usually manages the stairs with the rail, resting halfway.",
      page: "2",
    ),
  ]
}

fn said(
  activity: Activity,
  source: Source,
  level: Level,
  when: When,
  words: Str,
  page: Str = "",
  tells_of_risk: Bool = false,
) -> Statement {
  Statement { id: 0, activity, source, words, page, level, when, tells_of_risk }
}
