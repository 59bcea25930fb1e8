// What the letter has to say about a case, word for word. letter.stet is proved to write just this.
// Nothing here runs, and it mustn't share that file's code, or one slip would change both.
import unicode
import ./activity_set { ActivitySet, no_activities }
import ./appeal { Fallback, Ground, Quote }
import ./blanks { shows_nothing }
import ./case { Case }
import ./descriptions { describe, in_first_person }
import ./evidence { Document, Exhibit }
import ./fallbacks
import ./letter { Block }
import ./phrases { long_date }
import ./routes
import ./scheme { Activity, Level, Part, Rate }
import ./scoring
import ./support

// What follows from these words. No code imports those proofs, so they're parts of this module to
// keep them in the program, where a release has to prove them.
part letter_promises, letter_lemmas

// A Block as a proof sees it, with no limit on the length of its text.
pub spec type Line =
  | title([u8])
  | detail([u8], [u8])
  | heading([u8])
  | paragraph([u8])
  | quote([u8], [u8])
  | warning([u8])
  | signature

pub spec fn lines(blocks: [Block]) -> [Line] { blocks.map(line) }

spec fn line(block: Block) -> Line {
  match block {
    :title(text) => :title(text)
    :detail(name, value) => :detail(name, value.join(""))
    :heading(text) => :heading(text)
    :paragraph(text) => :paragraph(text)
    :quote(words, citation) => :quote(words, citation.join(""))
    :warning(text) => :warning(text)
    :signature => :signature
  }
}

pub spec fn whole(case: Case, grounds: [Ground]) -> [Line] {
  if grounds.is_empty() { return [] }
  opening(case)
    + Part.all.flat_map(part => request(case, part, grounds))
    + arguments(case, grounds)
    + enclosures(case, grounds)
    + [:signature]
}

pub spec fn opening(case: Case) -> [Line] {
  opaque

  date = if case.decided_on is some(day) { given(long_date(day)) } else { "[not given]" }
  (if case.is_example { [Line.warning("This is a made-up example. Do not send it.")] } else { [] })
    + [
      Line.title("Grounds of appeal"),
      :detail("Claimant", given(case.claimant)),
      :detail("Reference", given(case.reference)),
      :detail("Date of decision", date),
      :paragraph("I appeal against the decision on my claim for Everyday Support Payment."),
      :heading("What I ask for"),
    ]
}

spec fn given(text: Str) -> [u8] {
  if shows_nothing(text) { "[not given]" } else { unicode.trim(text) }
}

// Both totals are a tribunal's fresh scoring: of the decision as it stands, and with these grounds.
pub spec fn request(case: Case, part: Part, grounds: [Ground]) -> List<Line> {
  opaque

  in_part = grounds.filter(ground => ground.activity.part == part)
  if in_part.is_empty() { return [] }
  sentences = totals(case, part, in_part)
    + enough(case, part, :lower, in_part)
    + enough(case, part, :higher, in_part)
    + alternative(case, part, in_part)
  [:paragraph(sentences.join(" "))]
}

pub spec fn totals(case: Case, part: Part, grounds: [Ground]) -> [[u8]] {
  before = scoring.rescored(case, part, no_activities)
  after = scoring.rescored(case, part, scoring.chosen(case, part))
  (was, would_be) = (award(part, before), award(part, after))
  outcome = if was == would_be { "would not change the award" } else { "means " + would_be }
  [
    "{part.title}: the decision gave me " + in_points(before) + ", which means " + was + ".",
    "On "
      + named(grounds)
      + ", with the other findings unchanged, I should have "
      + in_points(after)
      + ", which "
      + outcome
      + ".",
  ]
}

// Only a part that argues a fallback has an alternative, which is a fresh scoring of the documents.
pub spec fn alternative(case: Case, part: Part, grounds: [Ground]) -> [[u8]] {
  opaque

  if not any ground in grounds { ground.fallback is not none } { return [] }
  total =
    fallbacks.rescored_on_documents(case, part, scoring.chosen(case, part), fallbacks.ticked(case))
  (was, would_be) = (award(part, scoring.rescored(case, part, no_activities)), award(part, total))
  outcome = if was == would_be { "would not change the award" } else { "means " + would_be }
  [
    "In the alternative, changing only what the documents support, I should have "
      + in_points(total)
      + ", which "
      + outcome
      + ".",
  ]
}

spec fn award(part: Part, points: Int) -> [u8] {
  if points >= part.higher_at { return "the higher rate" }
  if points >= part.lower_at { "the lower rate" } else { "no award" }
}

// The grounds that are called enough are those of the route that routes.stet proves to be.
pub spec fn enough(case: Case, part: Part, rate: Rate, grounds: [Ground]) -> [[u8]] {
  route = routes.route_in_appeal(case, part, rate) else return []
  needed = grounds_in(route, grounds)
  how = if needed.size == 1 { " alone." } else { " together." }
  [
    "The "
      + in_points(part.threshold(rate))
      + " for the {rate.name} rate are reached by "
      + named(needed)
      + how,
  ]
}

pub spec fn grounds_in(route: ActivitySet, grounds: [Ground]) -> [Ground] {
  grounds.filter(ground => route.has(ground.activity))
}

pub spec fn named(grounds: [Ground]) -> [u8] {
  opaque

  numbers = grounds.map(ground => signed_decimal(ground.number))
  last = numbers.last() else return "grounds "
  if numbers.size == 1 { return "ground " + last }
  "grounds " + numbers[..numbers.size - 1].join(", ") + " and " + last
}

pub spec fn in_points(count: Int) -> [u8] {
  decimal_with_commas(count) + if count == 1 { " point" } else { " points" }
}

spec fn plain_mark() -> Line {
  :warning("No supporting evidence. This ground rests on my own account alone.")
}

spec fn risk_mark() -> Line {
  :warning("No supporting evidence of the risk of harm. That rests on my own account alone.")
}

spec fn mark_for(claimed: Level) -> Line {
  :warning("No supporting evidence for ({claimed.name}). That rests on my own account alone.")
}

// The risk's mark is for a ground that quotes a document, and whose bad days count only by a risk.
spec fn mark(ground: Ground) -> Line {
  needs_risk = ground.account.is_risky and ground.account.bad_days is some(2 | 3)
  quotes_a_document = any quote in ground.quotes { quote.exhibit is not none }
  if needs_risk and quotes_a_document { return risk_mark() }
  if ground.fallback is none { plain_mark() } else { mark_for(ground.claimed) }
}

pub spec fn arguments(case: Case, grounds: [Ground]) -> [Line] {
  grounds.flat_map(ground => argument(ground, support.is_supported(case, ground.activity)))
}

pub spec fn argument(ground: Ground, is_supported: Bool) -> List<Line> {
  opaque

  (activity, awarded, claimed) = (ground.activity, ground.awarded, ground.claimed)
  [
    Line.heading("Ground {ground.number}: {activity.title}"),
    :paragraph(
      "The decision found "
        + scored(activity, awarded)
        + ". It should have found "
        + scored(activity, claimed)
        + "."
    ),
    :paragraph(week(ground).join(" ")),
  ]
    + ground.quotes.map(quoted)
    + (if is_supported { [] } else { [mark(ground)] })
    + if ground.fallback is some(fallback) { falling_back(activity, fallback) } else { [] }
}

spec fn falling_back(activity: Activity, fallback: Fallback) -> [Line] {
  lesser = scored(activity, fallback.level)
  [Line.paragraph("If that is not accepted, it should at least have found " + lesser + ".")]
    + fallback.quotes.map(quoted)
}

spec fn all_quotes(ground: Ground) -> [Quote] {
  ground.quotes + if ground.fallback is some(fallback) { fallback.quotes } else { [] }
}

pub spec fn scored(activity: Activity, level: Level) -> [u8] {
  "({level.name}) “{describe(activity, level)}”, for " + in_points(activity.points(level))
}

// An answer about a kind of day that the week doesn't have is never stated, and nor is its risk.
pub spec fn week(ground: Ground) -> [[u8]] {
  opaque

  (activity, account, claimed) = (ground.activity, ground.account, ground.claimed)
  bad_days = account.bad_days else 0
  var sentences = List<[u8]>()
  if bad_days > 0 and account.bad_day is some(level) {
    sentences += [days(bad_days, "bad") + ", {in_first_person(activity, level)}."]
  }

  if bad_days > 0 and account.is_risky {
    sentences += ["On a bad day I would risk harm if I tried alone."]
  }

  if bad_days < 7 and account.good_day is some(level) {
    sentences += [days(7 - bad_days, "good") + ", {in_first_person(activity, level)}."]
  }

  reason = if account.days_at(claimed) >= 4 { "it is true on most days" } else { "of that risk" }
  sentences + ["Description ({claimed.name}) counts because {reason}."]
}

pub spec fn days(count: Int, kind: Str) -> [u8] {
  match count {
    1 => "On my 1 {kind} day a week"
    7 => "Every day"
    else => "On my {count} {kind} days a week"
  }
}

pub spec fn quoted(quote: Quote) -> Line {
  (words, page) = (quote.statement.words, quote.statement.page)
  match quote.exhibit {
    none => :quote(words, "My own words")
    some(exhibit) if shows_nothing(page) =>
      :quote(words, "E{exhibit.number}, {exhibit.document.title}")
    some(exhibit) => :quote(words, "E{exhibit.number}, {exhibit.document.title}, page {page}")
  }
}

pub spec fn enclosures(case: Case, grounds: [Ground]) -> [Line] {
  opaque

  listed = case.evidence.exhibits().flat_map(exhibit => enclosure(exhibit, grounds))
  [Line.heading("Evidence relied on")]
    + if listed.is_empty() { [Line.paragraph("No documents are cited.")] } else { listed }
}

pub spec fn enclosure(exhibit: Exhibit, grounds: [Ground]) -> List<Line> {
  citing = grounds.filter(ground => all_quotes(ground).any(quote => quote.exhibit == exhibit))
  if citing.is_empty() { return [] }
  [:detail("E{exhibit.number}", full_title(exhibit) + ". Cited in " + named(citing) + ".")]
}

pub spec fn full_title(exhibit: Exhibit) -> [u8] {
  opaque

  document = exhibit.document
  date = if document.date is some(day) { long_date(day) } else { "" }
  [document.title, document.author, date].filter(piece => not shows_nothing(piece)).join(", ")
}

// How a block reads in the copy and the download.
pub spec fn written(block: Block) -> [u8] {
  match block {
    :title(text) | :heading(text) => text + "\n" + "-".repeat(text.char_count())
    :detail(name, value) => name + ": " + value.join("")
    :paragraph(text) => text
    :quote(words, citation) => "    “" + words + "”\n    (" + citation.join("") + ")"
    :warning(text) => "[" + text + "]"
    :signature => "Signed: ____________________    Date: ____________"
  }
}
