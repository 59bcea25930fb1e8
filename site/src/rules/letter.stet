// Writes the appeal as blocks of text, which the page draws and the download joins.
import unicode
import ./account { Account, days_in_week }
import ./appeal { Ground, Quote }
import ./blanks { shows_nothing }
import ./case { Case }
import ./descriptions { in_first_person }
import ./evidence { Exhibit }
import ./fallbacks
import ./letter_spec { lines }
import ./phrases { description, points, the_rate }
import ./routes
import ./scheme { Activity, Level, Part, Rate, scheme_name }
import ./scoring

// A value or a citation is in pieces, so that the page can give each text that was entered its own
// direction.
pub type Block =
  | title(Text)
  | detail(name: Text, value: List<Text>)
  | heading(Text)
  | paragraph(Text)
  | quote(words: Text, citation: List<Text>)
  | warning(Text)
  | signature

const no_evidence = "No supporting evidence. This ground rests on my own account alone."

const no_evidence_of_risk =
  "No supporting evidence of the risk of harm. That rests on my own account alone."

pub fn letter(case: Case) -> List<Block> {
  claim lines(result) == letter_spec.whole(case, appeal.grounds(case))
  claim never panics

  grounds = appeal.grounds(case)
  if grounds.is_empty() { return [] }

  var blocks = opening(case)
  for part in Part.all { blocks.append(request(case, part, grounds)) }
  spec start = lines(blocks)
  prove start
    == letter_spec.opening(case)
      + Part.all.flat_map(part => letter_spec.request(case, part, grounds))
  for at, ground in grounds {
    invariant lines(blocks) == start + letter_spec.arguments(case, grounds[..at])

    blocks.append(argue(ground))
  }

  blocks.append(enclosures(case, grounds))
  blocks.push(:signature)
  blocks
}

pub fn as_text(blocks: [Block]) -> Text {
  claim result == blocks.map(letter_spec.written).join("\n\n") + "\n"

  blocks.map(block_text).join("\n\n") + "\n"
}

fn block_text(block: Block) -> Text {
  claim result == letter_spec.written(block)

  match block {
    :title(text) | :heading(text) => "{text}\n{"-".repeat(text.char_count())}"
    :detail(name, value) => "{name}: {value.join("")}"
    :paragraph(text) => text
    :quote(words, citation) => "    “{words}”\n    ({citation.join("")})"
    :warning(text) => "[{text}]"
    :signature => "Signed: ____________________    Date: ____________"
  }
}

// A detail that nobody has given is left as a visible gap.
fn opening(case: Case) -> List<Block> {
  claim lines(result) == letter_spec.opening(case)

  var blocks: List<Block> = [
    :title("Grounds of appeal"),
    :detail("Claimant", [or_gap(case.claimant)]),
    :detail("Reference", [or_gap(case.reference)]),
    :detail("Date of decision", [or_gap(case.decided_on.map(phrases.long_date) else "")]),
    :paragraph("I appeal against the decision on my claim for {scheme_name}."),
    :heading("What I ask for"),
  ]
  if case.is_example {
    blocks.insert(0, :warning("This is a made-up example. Do not send it."))
  }

  blocks
}

fn or_gap(text: Str) -> Text {
  if shows_nothing(text) { "[not given]" } else { unicode.trim(text) }
}

fn request(case: Case, part: Part, grounds: [Ground]) -> List<Block> {
  claim lines(result) == letter_spec.request(case, part, grounds)

  in_part = grounds.filter(ground => ground.activity.part == part)
  if in_part.is_empty() { return [] }

  before = scoring.awarded_total(case, part)
  after = scoring.total_if_won(case, part, scoring.chosen(case, part))
  (was, would_be) = (part.rate_for(before), part.rate_for(after))
  var sentences: List<Text> = [
    "{part.title}: the decision gave me {points(before)}, which means {the_rate(was)}.",
    "On {numbered(in_part)}, with the other findings unchanged, I should have {points(after)}, {outcome(was, would_be)}.",
  ]
  prove sentences == letter_spec.totals(case, part, in_part)
  sentences.append(Rate.all.filter_map(rate => enough_for(case, part, rate, in_part)))
  prove sentences
    == letter_spec.totals(case, part, in_part)
      + letter_spec.enough(case, part, :lower, in_part)
      + letter_spec.enough(case, part, :higher, in_part)
  sentences.append(in_the_alternative(case, part, in_part))
  [:paragraph(sentences.join(" "))]
}

fn outcome(was: Rate, would_be: Rate) -> Text {
  if was == would_be {
    "which would not change the award"
  } else {
    "which means {the_rate(would_be)}"
  }
}

fn in_the_alternative(case: Case, part: Part, grounds: [Ground]) -> List<Text> {
  claim result == letter_spec.alternative(case, part, grounds)

  if grounds.all(ground => ground.fallback is none) { return [] }
  total =
    fallbacks.total_on_documents(case, part, scoring.chosen(case, part), fallbacks.ticked(case))
  (was, would_be) = (part.rate_for(scoring.awarded_total(case, part)), part.rate_for(total))
  [
    "In the alternative, changing only what the documents support, I should have {points(total)}, {outcome(was, would_be)}.",
  ]
}

fn enough_for(case: Case, part: Part, rate: Rate, grounds: [Ground]) -> Text? {
  claim if result is some(text) {
    rate != :nothing and letter_spec.enough(case, part, rate, grounds) == [text]
  } else {
    letter_spec.enough(case, part, rate, grounds).is_empty()
  }

  route = try routes.route_in_appeal(case, part, rate)
  needed = grounds.filter(ground => route.has(ground.activity))
  how = if needed.size == 1 { "alone" } else { "together" }
  threshold = points(part.threshold(rate))
  prove rate != :nothing and the_rate(rate) == "the {rate.name} rate"
  prove needed == letter_spec.grounds_in(route, grounds)
  prove threshold == letter_spec.in_points(part.threshold(rate))
  "The {threshold} for {the_rate(rate)} are reached by {numbered(needed)} {how}."
}

fn numbered(grounds: [Ground]) -> Text {
  claim result == letter_spec.named(grounds)

  phrases.ground_numbers(grounds.map(ground => ground.number))
}

fn argue(ground: Ground) -> List<Block> {
  proved require ground.account.counted() == ground.claimed
  proved require ground.is_supported or appeal.documents_omit_the_risk(ground)
  claim lines(result) == letter_spec.argument(ground, ground.is_supported)

  activity = ground.activity
  (awarded, claimed) = (finding(activity, ground.awarded), finding(activity, ground.claimed))
  var blocks: List<Block> = [
    :heading("Ground {ground.number}: {activity.title}"),
    :paragraph("The decision found {awarded}. It should have found {claimed}."),
    :paragraph(my_week(ground)),
  ]
  blocks.append(quoted(ground.quotes))
  if not ground.is_supported { blocks.push(:warning(mark(ground))) }
  if ground.fallback is some(fallback) {
    lesser = finding(activity, fallback.level)
    blocks.push(:paragraph("If that is not accepted, it should at least have found {lesser}."))
    blocks.append(quoted(fallback.quotes))
  }

  blocks
}

fn quoted(quotes: [Quote]) -> List<Block> {
  claim lines(result) == quotes.map(letter_spec.quoted)
  claim every block in result { block is :quote(_, _) }

  quotes.map(quote => Block.quote(quote.statement.words, citation(quote)))
}

// A document that's quoted before the mark falls short only by omitting the risk.
fn mark(ground: Ground) -> Text {
  if ground.quotes.any(quote => quote.exhibit is not none) {
    no_evidence_of_risk
  } else if ground.fallback is not none {
    "No supporting evidence for ({ground.claimed.name}). That rests on my own account alone."
  } else {
    no_evidence
  }
}

fn finding(activity: Activity, level: Level) -> Text {
  claim result == letter_spec.scored(activity, level)

  "{description(activity, level)}, for {points(activity.points(level))}"
}

fn my_week(ground: Ground) -> Text {
  proved require ground.account.counted() == ground.claimed
  claim result == letter_spec.week(ground).join(" ")

  (activity, account) = (ground.activity, ground.account)
  bad_days = account.bad_days else panic("a ground's account is complete")
  var sentences = List<Text>()
  if account.on_bad_days() is some(level) {
    sentences.push("{on_days(bad_days, "bad")}, {in_first_person(activity, level)}.")
    if account.is_risky {
      sentences.push("On a bad day I would risk harm if I tried alone.")
    }
  }

  if account.on_good_days() is some(level) {
    sentences.push(
      "{on_days(days_in_week - bad_days, "good")}, {in_first_person(activity, level)}."
    )
  }

  sentences.push("Description ({ground.claimed.name}) counts because {reason(account)}.")
  prove sentences == letter_spec.week(ground)
  sentences.join(" ")
}

fn on_days(count: Int, kind: Str) -> Text {
  claim if 1 <= count <= 7 { result == letter_spec.days(count, kind) }

  if count == days_in_week { return "Every day" }
  "On my {count.with_noun("{kind} day", "{kind} days")} a week"
}

fn reason(account: Account) -> Str {
  if account.rests_on_risk() { "of that risk" } else { "it is true on most days" }
}

fn citation(quote: Quote) -> List<Text> {
  exhibit = quote.exhibit else return ["My own words"]
  (label, title, page) = ("{exhibit.label()}, ", exhibit.document.title, quote.statement.page)
  if shows_nothing(page) { [label, title] } else { [label, title, ", page ", page] }
}

// Only the documents that a ground cites are listed.
fn enclosures(case: Case, grounds: [Ground]) -> List<Block> {
  claim lines(result) == letter_spec.enclosures(case, grounds)

  var blocks: List<Block> = [:heading("Evidence relied on")]
  exhibits = case.evidence.exhibits()
  for at, exhibit in exhibits {
    invariant lines(blocks)
      == [letter_spec.Line.heading("Evidence relied on")]
        + exhibits[..at].flat_map(done => letter_spec.enclosure(done, grounds))

    citing = grounds.filter(ground => ground.cites(exhibit))
    if citing.is_empty() { continue }
    blocks.push(:detail(exhibit.label(), full_title(exhibit) + [". Cited in {numbered(citing)}."]))
  }

  if blocks.size == 1 { blocks.push(:paragraph("No documents are cited.")) }
  blocks
}

fn full_title(exhibit: Exhibit) -> List<Text> {
  claim result.join("") == letter_spec.full_title(exhibit)

  document = exhibit.document
  date = document.date.map(phrases.long_date) else ""
  phrases.separated([document.title, document.author, date], ", ")
}
