import time
import ./case { Entry }
import ./account { Days }
import ./checklist
import ./evidence { Document, Source, Statement, When }
import ./example { example_case }
import ./scheme { Activity, Level }

fn paragraphs(case: Case) -> List<Text> {
  letter(case).filter_map(block => if block is :paragraph(text) { text } else { none })
}

test "a short appeal reads as it should, from top to bottom" {
  var case = Case { claimant: " Ivo Marsh ", decided_on: time.Date.of(2026, 12, 3) }
  for activity in Part.mobility.activities() { case.entries[activity] = Entry { awarded: :b } }
  case.change_entry(:stairs, entry => entry.account = Account { bad_days: 7, bad_day: :c })
  case.change_entry(:journeys, entry => entry.account = Account {
    bad_days: 2,
    good_day: :a,
    bad_day: :c,
    is_risky: true,
  })

  case.evidence.put_document(Document { id: 8, title: "Unused note" })
  case.evidence.put_document(Document { id: 9, title: "Nurse’s letter", author: "T. Reyes" })
  case.evidence.put_statement(Statement {
    id: 1,
    activity: :journeys,
    source: :document(9),
    words: "Gets lost.",
    page: "2",
    level: :c,
    when: :bad_days,
    tells_of_risk: true,
  })

  expect as_text(letter(case))
      .lines()
      .filter(line => not line.is_empty() and not line.starts_with("--"))
    == [
      "Grounds of appeal",
      "Claimant: Ivo Marsh",
      "Reference: [not given]",
      "Date of decision: 3 December 2026",
      "I appeal against the decision on my claim for Everyday Support Payment.",
      "What I ask for",
      "Getting around: the decision gave me 6 points, which means no award. On grounds 1 and 2, with the other findings unchanged, I should have 10 points, which means the lower rate. The 8 points for the lower rate are reached by ground 2 alone.",
      "Ground 1: Using stairs",
      "The decision found (b) “Needs a rail or a stick on stairs”, for 1 point. It should have found (c) “Needs to rest partway up a flight of stairs”, for 2 points.",
      "Every day, I need to rest partway up a flight of stairs. Description (c) counts because it is true on most days.",
      "[No supporting evidence. This ground rests on my own account alone.]",
      "Ground 2: Making journeys",
      "The decision found (b) “Needs prompting to leave home”, for 2 points. It should have found (c) “Needs company on unfamiliar journeys”, for 5 points.",
      "On my 2 bad days a week, I need company on unfamiliar journeys. On a bad day I would risk harm if I tried alone. On my 5 good days a week, I can plan and make a journey unaided. Description (c) counts because of that risk.",
      "    “Gets lost.”",
      "    (E2, Nurse’s letter, page 2)",
      "Evidence relied on",
      "E2: Nurse’s letter, T. Reyes. Cited in ground 2.",
      "Signed: ____________________    Date: ____________",
    ]
}

test "the letter calls grounds enough only if they're all in it" {
  var case = example_case()
  expect paragraphs(case)[1].ends_with(
    "The 10 points for the lower rate are reached by ground 4 alone. The 16 points for the higher rate are reached by grounds 1, 2, 3 and 4 together."
  )

  case.change_entry(:dressing, entry => entry.is_left_out = true)
  case.change_entry(:stairs, entry => entry.is_left_out = true)
  expect paragraphs(case)[1].ends_with(
    "14 points, which means the lower rate. The 10 points for the lower rate are reached by grounds 1 and 3 together."
  )
  expect paragraphs(case)[2].ends_with("7 points, which would not change the award.")
}

test "an answer about a kind of day that the week doesn't have is never stated" {
  var case = example_case()
  case.change_entry(:cooking, entry => entry.account = Account {
    bad_days: 0,
    good_day: :c,
    bad_day: :e,
    is_risky: true,
  })

  expect paragraphs(case)[4]
    == "Every day, I need prompting to cook a simple meal. Description (c) counts because it is true on most days."

  case.change_entry(:cooking, entry => entry.account = Account {
    bad_days: 7,
    good_day: :a,
    bad_day: :e,
  })

  expect paragraphs(case)[4]
    == "Every day, I cannot cook at all. Description (e) counts because it is true on most days."
}

test "there's no letter without a ground" { expect letter(Case {}).is_empty() }

test "nothing that the assessor or the adviser says changes the letter" (
  notes: List<(Activity, Level, When, Bool, Bool, Text)>,
) {
  var case = example_case()
  for i, (activity, level, when, tells_of_risk, is_assessor, words) in notes {
    case.evidence.put_statement(Statement {
      id: 100 + i,
      activity,
      source: if is_assessor { :assessor } else { :adviser },
      words,
      level,
      when,
      tells_of_risk,
    })
  }

  expect letter(case) == letter(example_case())
}

type Field = claimant | reference | title | author | words | page

// The example, with one field written over, in its first document or in a statement from that.
fn example_with(field: Field, text: Str) -> Case {
  var case = example_case(decided_on: time.Date.of(2026, 12, 1))
  (document, statement) = (copy case.evidence.documents[0], copy case.evidence.statements[1])
  match field {
    :claimant => case.claimant = text
    :reference => case.reference = text
    :title => case.evidence.put_document(Document { ..document, title: text })
    :author => case.evidence.put_document(Document { ..document, author: text })
    :words => case.evidence.put_statement(Statement { ..statement, words: text })
    :page => case.evidence.put_statement(Statement { ..statement, page: text })
  }

  case
}

test "in every field, text that can't be seen counts the same as none" {
  field = each(Field.all)
  unseen = example_with(field, each(" ", "\u{200b}", "\u{ad}", "\u{200f} \u{3164}\u{7}"))
  empty = example_with(field, "")
  expect letter(unseen) == letter(empty)
  today = time.Date.of(2026, 12, 14)
  expect checklist.reminders(unseen, today) == checklist.reminders(empty, today)
  expect letter(example_with(field, "7")) != letter(empty)
}

data Answers {
  awarded: u8,
  bad_days: Days,
  one_day: Level,
  other_day: Level,
  is_risky: Bool,
  tick: u8,
}

data Said {
  activity: Activity,
  source: u8,
  level: Level,
  when: When,
  is_blank: Bool,
  tells_of_risk: Bool,
}

// Every part is scored and the awards are low, since a plain generated Case seldom has a ground.
fn busy_case(answers: [Answers; 10], statements: [Said]) -> Case {
  var case = Case {}
  for i, it in answers {
    days = [it.one_day, it.other_day].sorted_by(level => Int(level))
    case.entries[Activity.all[i]] = Entry {
      awarded: Level.all[[0, 0, 1, 0, 0, 1, 0, 2][it.awarded % 8]],
      account: Account {
        bad_days: it.bad_days,
        good_day: days[0],
        bad_day: days[1],
        is_risky: it.is_risky,
      },
      is_left_out: it.tick % 8 == 5,
      is_fallback_ticked: it.tick % 3 != 1,
    }
  }

  case.evidence.put_document(Document { id: 30, title: "Report", is_kept_back: true })
  case.evidence.put_document(Document { id: 20, title: "Diary" })
  case.evidence.put_document(Document { id: 10, title: "" })
  sources: List<Source> = [
    :document(20), :claimant, :document(10), :document(20), :assessor, :adviser, :document(30),
  ]
  for id, said in statements {
    case.evidence.put_statement(Statement {
      id,
      activity: said.activity,
      source: sources[said.source % 7],
      words: if said.is_blank and id % 3 == 0 { " " } else { "Statement {id}" },
      level: said.level,
      when: said.when,
      tells_of_risk: said.tells_of_risk,
    })
  }

  case
}

fn numbers_in(text: Str) -> List<Int> {
  text.replace(",", "").split(' ').list().filter_map(word => word.to_int())
}

// Each ground's text, from its heading to the next.
fn ground_texts(text: Str) -> List<Text> {
  (body, _) = text.cut_text("\nEvidence relied on\n")
  body.split_text("\nGround ").list()[1..].map(ground => "{ground}")
}

test "a reader who adds up the letter's own figures gets the totals and rates that it names" (
  answers: [Answers; 10],
) {
  text = as_text(letter(busy_case(answers, [])))
  gains = ground_texts(text).map(ground => {
    (found, some(should)) = ground.lines()[3].cut_text("It should") else panic("no finding")
    (numbers_in(should).last() else 0) - (numbers_in(found).last() else 0)
  })

  for (title, thresholds) in [("Daily living: ", [10, 16]), ("Getting around: ", [8, 14])] {
    request = text.lines().first_where(line => line.starts_with(title)) else continue
    sentences =
      request.split_text(". ").list().map(sentence => numbers_in(sentence.replace(".", "")))
    (before, after) = (sentences[0][0], sentences[1].last() else 0)
    expect before + sentences[1][..sentences[1].size - 1].sum(number => gains[number - 1]) == after
    expect sentences[2..].map(figures => figures[0])
      == thresholds.filter(points => before < points <= after)
    for figures in sentences[2..] {
      needed = figures[1..].map(number => gains[number - 1])
      spare = before + needed.sum() - figures[0]
      expect spare >= 0 and needed.all(gain => gain > spare)
    }
  }
}

fn quotes_in(text: Str) -> List<Text> {
  text.lines().filter(line => line.starts_with("    “")).map(line => copy line)
}

fn evidence_in(case: Case, activity: Activity) -> List<Statement> {
  account = case.entry(activity).account
  case.evidence.about(activity).filter(it => {
    days_needed = if account.is_risky and it.tells_of_risk { 2 } else { 4 }
    it.source == :document(20)
      and it.words != " "
      and (it.when != :bad_days or (account.bad_days else 0) >= days_needed)
  })
}

fn argued_fallback(evidence: [Statement], entry: Entry, claimed: Level) -> Level? {
  best = (try evidence.max_by(it => Int(it.level))).level
  is_between = Int(entry.awarded else :a) < Int(best) < Int(claimed)
  if is_between and entry.is_fallback_ticked { best } else { none }
}

test "each ground quotes and is marked as the README's rules say" (
  answers: [Answers; 10],
  statements: [Said; 24],
) {
  case = busy_case(answers, statements)
  grounds = ground_texts(as_text(letter(case)))
  var number = 0
  for activity, entry in case.entries {
    account = entry.account
    bad_days_count = (account.bad_days else 0) >= if account.is_risky { 2 } else { 4 }
    claimed = (if bad_days_count { account.bad_day } else { account.good_day }) else :a
    if entry.is_left_out or Int(claimed) <= Int(entry.awarded else :a) { continue }

    quoted = case.evidence.statements.filter(it => {
      it.activity == activity
        and it.source is :claimant | :document(20)
        and it.words != " "
        and Int(it.level) >= Int(claimed)
        and (it.when != :bad_days or bad_days_count)
    })

    lesser = evidence_in(case, activity)
    fallback = argued_fallback(lesser, entry, claimed)
    (ground, alternative) = grounds[number].cut_text("If that is not accepted, it should at least")
    number += 1
    expect ground.starts_with("{number}: {activity.title}\n")
    expect ground.contains("It should have found ({claimed.name})")
    expect quotes_in(ground) == quoted.map(it => "    “{it.words}”")
    expect alternative.map(text => Text(text.first_bytes(15)))
      == fallback.map(level => " have found ({level.name})")
    expect quotes_in(alternative else "")
      == lesser.filter(it => it.level == fallback).map(it => "    “{it.words}”")
    from_documents = quoted.filter(it => it.source != :claimant)
    needs_risk = account.bad_days is some(2 | 3) and account.is_risky
    expect ground.contains("[No supporting evidence.")
      == (from_documents.is_empty() and fallback is none)
    expect ground.contains("[No supporting evidence for ({claimed.name}).")
      == (from_documents.is_empty() and fallback is not none)
    expect ground.contains("[No supporting evidence of the risk of harm.")
      == (needs_risk
        and not from_documents.is_empty()
        and from_documents.all(it => it.when == :bad_days and not it.tells_of_risk))
    expect ground.contains("bad day")
      == (account.bad_days != 0 and (account.bad_days != 7 or account.is_risky))
  }

  expect number == grounds.size
}

// The points that follow "found (x) “…”, for" in this text.
fn points_found(text: Str) -> Int {
  (_, some(rest)) = text.cut_text("”, for ") else panic("no finding")
  numbers_in(rest)[0]
}

// What a ground's own text shows that the documents add to the decision.
fn documented_gain(ground: Str) -> Int {
  (_, some(claimed)) = ground.cut_text("It should have found") else panic("no finding")
  (main, fallback) = claimed.cut_text("it should at least have found")
  if fallback is none and main.contains("[No supporting evidence") { return 0 }

  argument = fallback else main
  expect argument.contains("    (E1, Diary)")
  points_found(argument) - points_found(ground)
}

test "a reader who adds up just what the quoted documents support gets the letter's alternative" (
  answers: [Answers; 10],
  statements: [Said; 24],
) {
  text = as_text(letter(busy_case(answers, statements)))
  grounds = ground_texts(text)
  for (title, thresholds) in [("Daily living: ", [10, 16]), ("Getting around: ", [8, 14])] {
    request = text.lines().first_where(line => line.starts_with(title)) else continue
    sentences = request.split_text(". ").list()
    (before, figures) = (numbers_in(sentences[0])[0], numbers_in(sentences[1]))
    in_part = figures[..figures.size - 1].map(number => grounds[number - 1])
    total = before + in_part.sum(ground => documented_gain(ground))
    rate = thresholds.count(points => total >= points)
    ending = if rate == thresholds.count(points => before >= points) {
      "would not change the award"
    } else {
      ["", "means the lower rate", "means the higher rate"][rate]
    }

    (_, alternative) =
      request.cut_text(" In the alternative, changing only what the documents support, ")
    if in_part.any(ground => ground.contains("If that is not accepted")) {
      expect alternative == "I should have {total.with_noun("point", "points")}, which {ending}."
    } else {
      expect alternative is none
    }
  }
}

// The busy case, with its documents' statements shared among four that aren't kept back.
fn case_of_four_documents(answers: [Answers; 10], statements: [Said]) -> Case {
  var case = busy_case(answers, statements)
  for id in [30, 20, 10, 0] {
    case.evidence.put_document(Document { id, title: "Letter {id}" })
  }

  for statement in copy case.evidence.statements {
    if statement.source is not :document(_) { continue }
    case.evidence.put_statement(Statement { ..statement, source: :document(statement.id % 4 * 10) })
  }

  case
}

fn headings(case: Case) -> List<Block> { letter(case).filter(block => block is :heading(_)) }

test "the letter reads as if what's kept back had never been there, until it's unticked" (
  answers: [Answers; 10],
  statements: [Said; 24],
  is_kept_back: [Bool; 4],
) {
  case = case_of_four_documents(answers, statements)
  var kept_back = copy case, removed = copy case
  for i, document in case.evidence.documents {
    if not is_kept_back[i] { continue }
    kept_back.evidence.put_document(Document { ..document, is_kept_back: true })
    removed.evidence.remove_document(document.id)
  }

  expect letter(kept_back) == letter(removed)
  expect headings(kept_back) == headings(case)

  for document in copy kept_back.evidence.documents {
    kept_back.evidence.put_document(Document { ..document, is_kept_back: false })
  }

  expect letter(kept_back) == letter(case)
}
