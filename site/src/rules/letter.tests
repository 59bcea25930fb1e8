import time
import ./case { Entry }
import ./evidence { Document, Statement }
import ./example { example_case }
import ./scheme { Activity, Level }

fn paragraphs(case: Case) -> List<Text> {
  letter(case).filter_map(block => if block is :paragraph(text) { text } else { none })
}

test "a short appeal reads as it should, from top to bottom" {
  var case = Case { claimant: " Ivo Marsh ", decided_on: time.Date.of(2026, 12, 3) }
  for activity in Part.mobility.activities() { case.entries[activity] = Entry { awarded: :b } }
  case.change_entry(:stairs, entry => entry.account = Account { bad_days: 7, bad_day: :c })
  case.change_entry(:journeys, entry => entry.account = Account {
    bad_days: 2,
    good_day: :a,
    bad_day: :c,
    is_risky: true,
  })

  case.evidence.put_document(Document { id: 8, title: "Unused note" })
  case.evidence.put_document(Document { id: 9, title: "Nurse’s letter", author: "T. Reyes" })
  case.evidence.put_statement(Statement {
    id: 1,
    activity: :journeys,
    source: :document(9),
    words: "Gets lost.",
    page: "2",
    level: :c,
    when: :bad_days,
  })

  expect as_text(letter(case))
      .lines()
      .filter(line => not line.is_empty() and not line.starts_with("--"))
    == [
      "Grounds of appeal",
      "Claimant: Ivo Marsh",
      "Reference: [not given]",
      "Date of decision: 3 December 2026",
      "I appeal against the decision on my claim for Everyday Support Payment.",
      "What I ask for",
      "Getting around: the decision gave me 6 points, which means no award. On grounds 1 and 2, with the other findings unchanged, I should have 10 points, which means the lower rate. The 8 points for the lower rate are reached by ground 2 alone.",
      "Ground 1: Using stairs",
      "The decision found (b) “Needs a rail or a stick on stairs”, for 1 point. It should have found (c) “Needs to rest partway up a flight of stairs”, for 2 points.",
      "Every day, I need to rest partway up a flight of stairs. Description (c) counts because it is true on most days.",
      "[No supporting evidence. This ground rests on my own account alone.]",
      "Ground 2: Making journeys",
      "The decision found (b) “Needs prompting to leave home”, for 2 points. It should have found (c) “Needs company on unfamiliar journeys”, for 5 points.",
      "On my 2 bad days a week, I need company on unfamiliar journeys. On a bad day I would risk harm if I tried alone. On my 5 good days a week, I can plan and make a journey unaided. Description (c) counts because of that risk.",
      "    “Gets lost.”",
      "    (E2, Nurse’s letter, page 2)",
      "Evidence relied on",
      "E2: Nurse’s letter, T. Reyes. Cited in ground 2.",
      "Signed: ____________________    Date: ____________",
    ]
}

test "the letter calls grounds enough only if they're all in it" {
  var case = example_case()
  expect paragraphs(case)[1].ends_with(
    "The 10 points for the lower rate are reached by ground 4 alone. The 16 points for the higher rate are reached by grounds 1, 2, 3 and 4 together."
  )

  case.change_entry(:dressing, entry => entry.is_left_out = true)
  case.change_entry(:stairs, entry => entry.is_left_out = true)
  expect paragraphs(case)[1].ends_with(
    "14 points, which means the lower rate. The 10 points for the lower rate are reached by grounds 1 and 3 together."
  )
  expect paragraphs(case)[2].ends_with("7 points, which would not change the award.")
}

test "an answer about a kind of day that the week doesn't have is never stated" {
  var case = example_case()
  case.change_entry(:cooking, entry => entry.account = Account {
    bad_days: 0,
    good_day: :c,
    bad_day: :e,
    is_risky: true,
  })

  expect paragraphs(case)[4]
    == "Every day, I need prompting to cook a simple meal. Description (c) counts because it is true on most days."

  case.change_entry(:cooking, entry => entry.account = Account {
    bad_days: 7,
    good_day: :a,
    bad_day: :e,
  })

  expect paragraphs(case)[4]
    == "Every day, I cannot cook at all. Description (e) counts because it is true on most days."
}

test "there's no letter without a ground" { expect letter(Case {}).is_empty() }

test "nothing that the assessor or the adviser says changes the letter" (
  notes: List<(Activity, Level, Bool, Text)>,
) {
  var case = example_case()
  for i, (activity, level, is_assessor, words) in notes {
    case.evidence.put_statement(Statement {
      id: 100 + i,
      activity,
      source: if is_assessor { :assessor } else { :adviser },
      words,
      level,
      when: :most_days,
    })
  }

  expect letter(case) == letter(example_case())
}
