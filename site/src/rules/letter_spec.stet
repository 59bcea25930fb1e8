// What the letter has to say about a case, word for word. letter.stet is proved to write just this.
// Nothing here runs, and it mustn't share that file's code, or one slip would change both.
import unicode
import ./activity_set { ActivitySet, no_activities }
import ./appeal { Fallback, Ground, Quote }
import ./blanks { shows_nothing }
import ./case { Case }
import ./descriptions { describe, in_first_person }
import ./evidence { Exhibit }
import ./fallbacks
import ./letter { Block }
import ./phrases { long_date }
import ./routes
import ./scheme { Activity, Level, Part, Rate }
import ./scoring
import ./support

// A Block as a proof sees it, with no limit on the length of its text.
pub spec type Line =
  | title([u8])
  | detail([u8], [u8])
  | heading([u8])
  | paragraph([u8])
  | quote([u8], [u8])
  | warning([u8])
  | signature

pub spec fn lines(blocks: [Block]) -> [Line] { blocks.map(line) }

spec fn line(block: Block) -> Line {
  match block {
    :title(text) => :title(text)
    :detail(name, value) => :detail(name, value.join(""))
    :heading(text) => :heading(text)
    :paragraph(text) => :paragraph(text)
    :quote(words, citation) => :quote(words, citation.join(""))
    :warning(text) => :warning(text)
    :signature => :signature
  }
}

pub spec fn whole(case: Case, grounds: [Ground]) -> [Line] {
  if grounds.is_empty() { return [] }
  opening(case)
    + Part.all.flat_map(part => request(case, part, grounds))
    + arguments(case, grounds)
    + enclosures(case, grounds)
    + [:signature]
}

pub spec fn opening(case: Case) -> [Line] {
  opaque

  date = if case.decided_on is some(day) { given(long_date(day)) } else { "[not given]" }
  (if case.is_example { [Line.warning("This is a made-up example. Do not send it.")] } else { [] })
    + [
      Line.title("Grounds of appeal"),
      :detail("Claimant", given(case.claimant)),
      :detail("Reference", given(case.reference)),
      :detail("Date of decision", date),
      :paragraph("I appeal against the decision on my claim for Everyday Support Payment."),
      :heading("What I ask for"),
    ]
}

spec fn given(text: Str) -> [u8] {
  if shows_nothing(text) { "[not given]" } else { unicode.trim(text) }
}

// Both totals are a tribunal's fresh scoring: of the decision as it stands, and with these grounds.
pub spec fn request(case: Case, part: Part, grounds: [Ground]) -> List<Line> {
  opaque

  in_part = grounds.filter(ground => ground.activity.part == part)
  if in_part.is_empty() { return [] }
  sentences = totals(case, part, in_part)
    + enough(case, part, :lower, in_part)
    + enough(case, part, :higher, in_part)
    + alternative(case, part, in_part)
  [:paragraph(sentences.join(" "))]
}

pub spec fn totals(case: Case, part: Part, grounds: [Ground]) -> [[u8]] {
  before = scoring.rescored(case, part, no_activities)
  after = scoring.rescored(case, part, scoring.chosen(case, part))
  (was, would_be) = (award(part, before), award(part, after))
  outcome = if was == would_be { "would not change the award" } else { "means " + would_be }
  [
    "{part.title}: the decision gave me " + in_points(before) + ", which means " + was + ".",
    "On "
      + named(grounds)
      + ", with the other findings unchanged, I should have "
      + in_points(after)
      + ", which "
      + outcome
      + ".",
  ]
}

// Only a part that argues a fallback has an alternative, which is a fresh scoring of the documents.
pub spec fn alternative(case: Case, part: Part, grounds: [Ground]) -> [[u8]] {
  opaque

  if not any ground in grounds { ground.fallback is not none } { return [] }
  total =
    fallbacks.rescored_on_documents(case, part, scoring.chosen(case, part), fallbacks.ticked(case))
  (was, would_be) = (award(part, scoring.rescored(case, part, no_activities)), award(part, total))
  outcome = if was == would_be { "would not change the award" } else { "means " + would_be }
  [
    "In the alternative, changing only what the documents support, I should have "
      + in_points(total)
      + ", which "
      + outcome
      + ".",
  ]
}

spec fn award(part: Part, points: Int) -> [u8] {
  if points >= part.higher_at { return "the higher rate" }
  if points >= part.lower_at { "the lower rate" } else { "no award" }
}

// The grounds that are called enough are those of the route that routes.stet proves to be.
pub spec fn enough(case: Case, part: Part, rate: Rate, grounds: [Ground]) -> [[u8]] {
  route = routes.route_in_appeal(case, part, rate) else return []
  needed = grounds_in(route, grounds)
  how = if needed.size == 1 { " alone." } else { " together." }
  [
    "The "
      + in_points(part.threshold(rate))
      + " for the {rate.name} rate are reached by "
      + named(needed)
      + how,
  ]
}

pub spec fn grounds_in(route: ActivitySet, grounds: [Ground]) -> [Ground] {
  grounds.filter(ground => route.has(ground.activity))
}

pub spec fn named(grounds: [Ground]) -> [u8] {
  opaque

  numbers = grounds.map(ground => signed_decimal(ground.number))
  last = numbers.last() else return "grounds "
  if numbers.size == 1 { return "ground " + last }
  "grounds " + numbers[..numbers.size - 1].join(", ") + " and " + last
}

pub spec fn in_points(count: Int) -> [u8] {
  decimal_with_commas(count) + if count == 1 { " point" } else { " points" }
}

spec fn plain_mark() -> Line {
  :warning("No supporting evidence. This ground rests on my own account alone.")
}

spec fn risk_mark() -> Line {
  :warning("No supporting evidence of the risk of harm. That rests on my own account alone.")
}

spec fn mark_for(claimed: Level) -> Line {
  :warning("No supporting evidence for ({claimed.name}). That rests on my own account alone.")
}

spec fn is_mark(line: Line) -> Bool {
  line == plain_mark() or line == risk_mark() or any claimed: Level { line == mark_for(claimed) }
}

// The risk's mark is for a ground that quotes a document, and whose bad days count only by a risk.
spec fn mark(ground: Ground) -> Line {
  needs_risk = ground.account.is_risky and ground.account.bad_days is some(2 | 3)
  quotes_a_document = any quote in ground.quotes { quote.exhibit is not none }
  if needs_risk and quotes_a_document { return risk_mark() }
  if ground.fallback is none { plain_mark() } else { mark_for(ground.claimed) }
}

pub spec fn arguments(case: Case, grounds: [Ground]) -> [Line] {
  grounds.flat_map(ground => argument(ground, support.is_supported(case, ground.activity)))
}

pub spec fn argument(ground: Ground, is_supported: Bool) -> List<Line> {
  opaque

  (activity, awarded, claimed) = (ground.activity, ground.awarded, ground.claimed)
  [
    Line.heading("Ground {ground.number}: {activity.title}"),
    :paragraph(
      "The decision found "
        + scored(activity, awarded)
        + ". It should have found "
        + scored(activity, claimed)
        + "."
    ),
    :paragraph(week(ground).join(" ")),
  ]
    + ground.quotes.map(quoted)
    + (if is_supported { [] } else { [mark(ground)] })
    + if ground.fallback is some(fallback) { falling_back(activity, fallback) } else { [] }
}

spec fn falling_back(activity: Activity, fallback: Fallback) -> [Line] {
  lesser = scored(activity, fallback.level)
  [Line.paragraph("If that is not accepted, it should at least have found " + lesser + ".")]
    + fallback.quotes.map(quoted)
}

spec fn all_quotes(ground: Ground) -> [Quote] {
  ground.quotes + if ground.fallback is some(fallback) { fallback.quotes } else { [] }
}

pub spec fn scored(activity: Activity, level: Level) -> [u8] {
  "({level.name}) “{describe(activity, level)}”, for " + in_points(activity.points(level))
}

// An answer about a kind of day that the week doesn't have is never stated, and nor is its risk.
pub spec fn week(ground: Ground) -> [[u8]] {
  opaque

  (activity, account, claimed) = (ground.activity, ground.account, ground.claimed)
  bad_days = account.bad_days else 0
  var sentences = List<[u8]>()
  if bad_days > 0 and account.bad_day is some(level) {
    sentences += [days(bad_days, "bad") + ", {in_first_person(activity, level)}."]
  }

  if bad_days > 0 and account.is_risky {
    sentences += ["On a bad day I would risk harm if I tried alone."]
  }

  if bad_days < 7 and account.good_day is some(level) {
    sentences += [days(7 - bad_days, "good") + ", {in_first_person(activity, level)}."]
  }

  reason = if account.days_at(claimed) >= 4 { "it is true on most days" } else { "of that risk" }
  sentences + ["Description ({claimed.name}) counts because {reason}."]
}

pub spec fn days(count: Int, kind: Str) -> [u8] {
  match count {
    1 => "On my 1 {kind} day a week"
    7 => "Every day"
    else => "On my {count} {kind} days a week"
  }
}

pub spec fn quoted(quote: Quote) -> Line {
  (words, page) = (quote.statement.words, quote.statement.page)
  match quote.exhibit {
    none => :quote(words, "My own words")
    some(exhibit) if shows_nothing(page) =>
      :quote(words, "E{exhibit.number}, {exhibit.document.title}")
    some(exhibit) => :quote(words, "E{exhibit.number}, {exhibit.document.title}, page {page}")
  }
}

pub spec fn enclosures(case: Case, grounds: [Ground]) -> [Line] {
  opaque

  listed = case.evidence.exhibits().flat_map(exhibit => enclosure(exhibit, grounds))
  [Line.heading("Evidence relied on")]
    + if listed.is_empty() { [Line.paragraph("No documents are cited.")] } else { listed }
}

pub spec fn enclosure(exhibit: Exhibit, grounds: [Ground]) -> List<Line> {
  citing = grounds.filter(ground => all_quotes(ground).any(quote => quote.exhibit == exhibit))
  if citing.is_empty() { return [] }
  [:detail("E{exhibit.number}", full_title(exhibit) + ". Cited in " + named(citing) + ".")]
}

pub spec fn full_title(exhibit: Exhibit) -> [u8] {
  opaque

  document = exhibit.document
  date = if document.date is some(day) { long_date(day) } else { "" }
  [document.title, document.author, date].filter(piece => not shows_nothing(piece)).join(", ")
}

// How a block reads in the copy and the download.
pub spec fn written(block: Block) -> [u8] {
  match block {
    :title(text) | :heading(text) => text + "\n" + "-".repeat(text.char_count())
    :detail(name, value) => name + ": " + value.join("")
    :paragraph(text) => text
    :quote(words, citation) => "    “" + words + "”\n    (" + citation.join("") + ")"
    :warning(text) => "[" + text + "]"
    :signature => "Signed: ____________________    Date: ____________"
  }
}

// However many grounds there are, none that lacks evidence goes unmarked.
pub proof fn every_mark_is_there(case: Case, grounds: [Ground]) {
  claim whole(case, grounds).count(is_mark)
    == grounds.count(ground => not support.is_supported(case, ground.activity))

  only_grounds_quote_and_mark(case, grounds)
  count_marks(case, grounds)
}

proof fn count_marks(case: Case, grounds: [Ground]) {
  claim arguments(case, grounds).count(is_mark)
    == grounds.count(ground => not support.is_supported(case, ground.activity))

  if grounds.last() is some(last) {
    count_marks(case, grounds[..grounds.size - 1])
    prove last.quotes.map(quoted).count(is_mark) == 0
    if last.fallback is some(fallback) {
      prove fallback.quotes.map(quoted).count(is_mark) == 0
      prove falling_back(last.activity, fallback).count(is_mark) == 0
    }

    prove is_mark(mark(last))
  }
}

// Nothing is quoted that's blank, that the claimant didn't supply, or that's kept back. Each quote
// cites its own source, under the number that the screens show.
pub proof fn every_quote_was_supplied(case: Case, grounds: [Ground]) {
  require appeal.are_grounds_of(case, grounds)
  claim every line in whole(case, grounds) { is_fair_quote(case, line) }

  only_grounds_quote_and_mark(case, grounds)
  prove every ground in grounds {
    every line in argument(ground, support.is_supported(case, ground.activity)) {
      is_fair_quote(case, line)
    }
  } by {
    ground_quotes_fairly(case, grounds, ground)
  }
}

proof fn ground_quotes_fairly(case: Case, grounds: [Ground], ground: Ground) {
  require appeal.are_grounds_of(case, grounds), grounds.has(ground)
  claim every line in argument(ground, support.is_supported(case, ground.activity)) {
    is_fair_quote(case, line)
  }

  appeal.quotes_are_sound(case, grounds, ground)
  prove every line in ground.quotes.map(quoted) { is_fair_quote(case, line) }
  if ground.fallback is some(fallback) {
    prove every quote in fallback.quotes {
      case.evidence.statements.has(quote.statement) and support.is_evidence(case, quote.statement)
    }

    prove every quote in fallback.quotes { is_fair_quote(case, quoted(quote)) }
    prove every line in falling_back(ground.activity, fallback) { is_fair_quote(case, line) }
  }
}

spec fn is_fair_quote(case: Case, line: Line) -> Bool {
  :quote(words, _) = line else return true
  any statement in case.evidence.statements {
    statement.words == words
      and not shows_nothing(statement.words)
      and statement.source is :claimant | :document(_)
      and line == quoted(Quote { statement, exhibit: case.evidence.exhibit_for(statement.source) })
      and every document in case.evidence.documents {
        not document.is_kept_back or statement.source != :document(document.id)
      }
  }
}

// Nor is a document listed that's kept back, or under another number than the screens show.
pub proof fn nothing_kept_back_is_listed(case: Case, grounds: [Ground]) {
  claim every line in enclosures(case, grounds) {
    line is not :detail(_, _) or any document in case.evidence.documents {
      not document.is_kept_back
        and case.evidence.exhibit_for(:document(document.id)) is some(exhibit)
        and exhibit.document == document
        and enclosure(exhibit, grounds).has(line)
    }
  }
}

// Whether the letter quotes a document that's evidence of at least this much difficulty.
spec fn quotes_evidence(case: Case, grounds: [Ground], activity: Activity, level: Level) -> Bool {
  any ground in grounds {
    any quote in all_quotes(ground) {
      is_evidence_of(case, quote, activity, level) and whole(case, grounds).has(quoted(quote))
    }
  }
}

spec fn is_evidence_of(case: Case, quote: Quote, activity: Activity, level: Level) -> Bool {
  case.evidence.statements.has(quote.statement)
    and quote.exhibit is not none
    and quote.statement.activity == activity
    and Int(quote.statement.level) >= Int(level)
    and support.is_evidence(case, quote.statement)
}

// No fallback is argued without quoting a document that supports it, and none takes a mark away.
pub proof fn every_fallback_has_a_document(case: Case, grounds: [Ground], ground: Ground) {
  require appeal.are_grounds_of(case, grounds), grounds.has(ground)
  claim if ground.fallback is some(fallback) {
    quotes_evidence(case, grounds, ground.activity, fallback.level)
      and not support.is_supported(case, ground.activity)
      and whole(case, grounds).has(mark(ground))
  }

  ground_is_written(case, grounds, ground)
  if ground.fallback is some(fallback) {
    prove is_evidence_of(case, fallback.quotes[0], ground.activity, fallback.level)
    prove all_quotes(ground).has(fallback.quotes[0])
  }
}

// The total on the documents alone changes a finding only as far as a quoted document supports.
pub proof fn every_point_has_a_document(case: Case, grounds: [Ground], activity: Activity) {
  require appeal.are_grounds_of(case, grounds), scoring.is_scored(case, activity.part)

  spec chosen = scoring.chosen(case, activity.part)
  spec level = fallbacks.level_on_documents(case, activity, chosen, fallbacks.ticked(case))
  claim case.entry(activity).awarded == level or quotes_evidence(case, grounds, activity, level)

  if chosen.has(activity) {
    prove grounds.map(ground => ground.activity).has(activity)
    if grounds.first_where(ground => ground.activity == activity) is some(ground) {
      if support.is_supported(case, activity) {
        prove level == ground.claimed
        supported_ground_has_a_document(case, grounds, ground)
      } else {
        prove appeal.is_fallback_of(case, activity, ground.fallback)

        // An unsupported ground counts only the fallback that it argues.
        prove level
          == if ground.fallback is some(fallback) { fallback.level } else { ground.awarded }
        every_fallback_has_a_document(case, grounds, ground)
      }
    }
  }
}

proof fn supported_ground_has_a_document(case: Case, grounds: [Ground], ground: Ground) {
  require appeal.are_grounds_of(case, grounds), grounds.has(ground)
  require support.is_supported(case, ground.activity)
  claim quotes_evidence(case, grounds, ground.activity, ground.claimed)

  ground_is_written(case, grounds, ground)
  appeal.quotes_are_sound(case, grounds, ground)
  prove ground.quotes.any(quote => support.is_evidence(case, quote.statement))
  if ground.quotes.first_where(quote => support.is_evidence(case, quote.statement)) is some(quote) {
    prove is_evidence_of(case, quote, ground.activity, ground.claimed)
  }
}

proof fn ground_is_written(case: Case, grounds: [Ground], ground: Ground) {
  require grounds.has(ground)
  claim every quote in all_quotes(ground) { whole(case, grounds).has(quoted(quote)) }
  claim support.is_supported(case, ground.activity) or whole(case, grounds).has(mark(ground))

  spec written = argument(ground, support.is_supported(case, ground.activity))
  prove every line in written { arguments(case, grounds).has(line) }
  prove every line in written { whole(case, grounds).has(line) }
  prove every quote in all_quotes(ground) { written.has(quoted(quote)) }
}

proof fn only_grounds_quote_and_mark(case: Case, grounds: [Ground]) {
  claim every line in opening(case) { line is not :quote(_, _) and not is_mark(line) }
  claim every line in Part.all.flat_map(part => request(case, part, grounds)) {
    line is :paragraph(_)
  }

  claim every line in enclosures(case, grounds) { line is not :quote(_, _) | :warning(_) }
}

// Whoever adds up the letter's own figures gets the total that it asks for. The grounds that it
// calls enough do reach their threshold, and wouldn't without any one of them.
pub proof fn the_figures_add_up(case: Case, part: Part, rate: Rate, grounds: [Ground]) {
  require appeal.are_grounds_of(case, grounds), grounds.any(ground => ground.activity.part == part)

  spec in_part = grounds.filter(ground => ground.activity.part == part)
  spec before = scoring.rescored(case, part, no_activities)
  claim before + in_part.sum(gained) == scoring.rescored(case, part, scoring.chosen(case, part))
  claim if routes.route_in_appeal(case, part, rate) is some(route) {
    needed = grounds_in(route, in_part)
    spare = before + needed.sum(gained) - part.threshold(rate)
    spare >= 0 and every ground in needed { gained(ground) > spare }
  }

  prove every i in 0..grounds.size {
    Activity.all.filter(activity => appeal.is_argued(case, activity))[i] == grounds[i].activity
      and appeal.is_argued(case, grounds[i].activity)
  }

  gains_add_up(case, part, grounds, scoring.chosen(case, part))
  prove grounds_in(scoring.chosen(case, part), in_part) == in_part

  if routes.route_in_appeal(case, part, rate) is some(route) {
    gains_add_up(case, part, grounds, route)
    prove every ground in grounds { gained(ground) == scoring.gain(case, ground.activity) }

    // A route falls short without any one dispute, so each gain is more than it has to spare.
    prove every activity: Activity {
      if route.has(activity) {
        scoring.rescored(case, part, route.without(activity)) < part.threshold(rate)
      }
    }

    prove every ground in grounds_in(route, in_part) {
      gained(ground) > scoring.rescored(case, part, route) - part.threshold(rate)
    } by {
      scoring.dropping(case, part, route, ground.activity)
    }
  }
}

spec fn gained(ground: Ground) -> Int {
  ground.activity.points(ground.claimed) - ground.activity.points(ground.awarded)
}

proof fn gains_add_up(case: Case, part: Part, grounds: [Ground], won: ActivitySet) {
  require appeal.are_grounds_of(case, grounds), scoring.is_scored(case, part)
  require won.is_within(scoring.chosen(case, part))
  claim scoring.rescored(case, part, won)
    == scoring.rescored(case, part, no_activities)
      + grounds_in(won, grounds.filter(ground => ground.activity.part == part)).sum(gained)

  prove every ground in grounds { gained(ground) == scoring.gain(case, ground.activity) }
  prove grounds_in(won, grounds.filter(ground => ground.activity.part == part)).sum(gained)
    == grounds.sum(ground => scoring.gain_in(case, part, won, ground.activity))
  prove grounds.sum(ground => scoring.gain_in(case, part, won, ground.activity))
    == grounds
      .map(ground => ground.activity)
      .sum(activity => scoring.gain_in(case, part, won, activity))
  prove Activity.all
      .filter(activity => appeal.is_argued(case, activity))
      .sum(activity => scoring.gain_in(case, part, won, activity))
    == Activity.all.sum(activity => scoring.gain_in(case, part, won, activity))

  scoring.winning(case, part, won)
}
