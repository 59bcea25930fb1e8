// The lemmas that the proofs in letter_promises.stet use. None of them is a promise in itself.
part of letter_spec

// Outside the grounds, the letter has no quote and no mark.
proof fn only_grounds_quote_and_mark(case: Case, grounds: [Ground]) {
  claim every line in opening(case) { line is not :quote(_, _) and not is_mark(line) }
  claim every line in Part.all.flat_map(part => request(case, part, grounds)) {
    line is :paragraph(_)
  }

  claim every line in enclosures(case, grounds) { line is not :quote(_, _) | :warning(_) }
}

// Each unsupported ground has one mark, and a supported one has none.
proof fn count_marks(case: Case, grounds: [Ground]) {
  claim arguments(case, grounds).count(is_mark)
    == grounds.count(ground => not support.is_supported(case, ground.activity))

  if grounds.last() is some(last) {
    count_marks(case, grounds[..grounds.size - 1])
    prove last.quotes.map(quoted).count(is_mark) == 0
    if last.fallback is some(fallback) {
      prove fallback.quotes.map(quoted).count(is_mark) == 0
      prove falling_back(last.activity, fallback).count(is_mark) == 0
    }

    prove is_mark(mark(last))
  }
}

// One ground quotes fairly, including for its fallback.
proof fn ground_quotes_fairly(case: Case, grounds: [Ground], ground: Ground) {
  require appeal.are_grounds_of(case, grounds), grounds.has(ground)
  claim every line in argument(ground, support.is_supported(case, ground.activity)) {
    is_fair_quote(case, line)
  }

  appeal.quotes_are_sound(case, grounds, ground)
  prove every line in ground.quotes.map(quoted) { is_fair_quote(case, line) }
  if ground.fallback is some(fallback) {
    prove every quote in fallback.quotes {
      case.evidence.statements.has(quote.statement) and support.is_evidence(case, quote.statement)
    }

    prove every quote in fallback.quotes { is_fair_quote(case, quoted(quote)) }
    prove every line in falling_back(ground.activity, fallback) { is_fair_quote(case, line) }
  }
}

// A ground's quotes and its mark are lines of the whole letter.
proof fn ground_is_written(case: Case, grounds: [Ground], ground: Ground) {
  require grounds.has(ground)
  claim every quote in all_quotes(ground) { whole(case, grounds).has(quoted(quote)) }
  claim support.is_supported(case, ground.activity) or whole(case, grounds).has(mark(ground))

  spec written = argument(ground, support.is_supported(case, ground.activity))
  prove every line in written { arguments(case, grounds).has(line) }
  prove every line in written { whole(case, grounds).has(line) }
  prove every quote in all_quotes(ground) { written.has(quoted(quote)) }
}

// A supported ground quotes evidence of all that it claims.
proof fn supported_ground_has_a_document(case: Case, grounds: [Ground], ground: Ground) {
  require appeal.are_grounds_of(case, grounds), grounds.has(ground)
  require support.is_supported(case, ground.activity)
  claim quotes_evidence(case, grounds, ground.activity, ground.claimed)

  ground_is_written(case, grounds, ground)
  appeal.quotes_are_sound(case, grounds, ground)
  prove ground.quotes.any(quote => support.is_evidence(case, quote.statement))
  if ground.quotes.first_where(quote => support.is_evidence(case, quote.statement)) is some(quote) {
    prove is_evidence_of(case, quote, ground.activity, ground.claimed)
  }
}

// The points that the grounds say they'd gain are what a fresh scoring adds.
proof fn gains_add_up(case: Case, part: Part, grounds: [Ground], won: ActivitySet) {
  require appeal.are_grounds_of(case, grounds), scoring.is_scored(case, part)
  require won.is_within(scoring.chosen(case, part))
  claim scoring.rescored(case, part, won)
    == scoring.rescored(case, part, no_activities)
      + grounds_in(won, grounds.filter(ground => ground.activity.part == part)).sum(gained)

  prove every ground in grounds { gained(ground) == scoring.gain(case, ground.activity) }
  prove grounds_in(won, grounds.filter(ground => ground.activity.part == part)).sum(gained)
    == grounds.sum(ground => scoring.gain_in(case, part, won, ground.activity))
  prove grounds.sum(ground => scoring.gain_in(case, part, won, ground.activity))
    == grounds
      .map(ground => ground.activity)
      .sum(activity => scoring.gain_in(case, part, won, activity))
  prove Activity.all
      .filter(activity => appeal.is_argued(case, activity))
      .sum(activity => scoring.gain_in(case, part, won, activity))
    == Activity.all.sum(activity => scoring.gain_in(case, part, won, activity))

  scoring.winning(case, part, won)
}
