// What holds of every letter. Each `pub proof fn` is one promise, and each spec function is a word
// that they use. Most are about letter_spec.stet's words, which letter.stet is proved to write.
part of letter_spec

// However many grounds there are, none that lacks evidence goes unmarked.
pub proof fn every_mark_is_there(case: Case, grounds: [Ground]) {
  claim whole(case, grounds).count(is_mark)
    == grounds.count(ground => not support.is_supported(case, ground.activity))

  only_grounds_quote_and_mark(case, grounds)
  count_marks(case, grounds)
}

spec fn is_mark(line: Line) -> Bool {
  line == plain_mark() or line == risk_mark() or any claimed: Level { line == mark_for(claimed) }
}

// Nothing is quoted that's blank, that the claimant didn't supply, or that's kept back. Each quote
// cites its own source, under the number that the screens show.
pub proof fn every_quote_was_supplied(case: Case, grounds: [Ground]) {
  require appeal.are_grounds_of(case, grounds)
  claim every line in whole(case, grounds) { is_fair_quote(case, line) }

  only_grounds_quote_and_mark(case, grounds)
  prove every ground in grounds {
    every line in argument(ground, support.is_supported(case, ground.activity)) {
      is_fair_quote(case, line)
    }
  } by {
    ground_quotes_fairly(case, grounds, ground)
  }
}

spec fn is_fair_quote(case: Case, line: Line) -> Bool {
  :quote(words, _) = line else return true
  any statement in case.evidence.statements {
    statement.words == words
      and not shows_nothing(statement.words)
      and statement.source is :claimant | :document(_)
      and line == quoted(Quote { statement, exhibit: case.evidence.exhibit_for(statement.source) })
      and every document in case.evidence.documents {
        not document.is_kept_back or statement.source != :document(document.id)
      }
  }
}

// Nor is a document listed that's kept back, or under another number than the screens show.
pub proof fn nothing_kept_back_is_listed(case: Case, grounds: [Ground]) {
  claim every line in enclosures(case, grounds) {
    line is not :detail(_, _) or any document in case.evidence.documents {
      not document.is_kept_back
        and case.evidence.exhibit_for(:document(document.id)) is some(exhibit)
        and exhibit.document == document
        and enclosure(exhibit, grounds).has(line)
    }
  }
}

// Keeping a document back loses nothing: untick it, and the letter is word for word what it was.
pub proof fn unticking_restores_the_letter(case: Case, document: Document) {
  require case.evidence.documents.has(document), not document.is_kept_back
  claim letter.letter(ticked_and_unticked(case, document)) == letter.letter(case)

  // The whole case is as it was, down to the order of its documents.
  prove identical(ticked_and_unticked(case, document), case)
}

spec fn ticked_and_unticked(case: Case, document: Document) -> Case {
  var changed = case
  changed.evidence.put_document(Document { ..document, is_kept_back: true })
  changed.evidence.put_document(Document { ..document, is_kept_back: false })
  changed
}

// No fallback is argued without quoting a document that supports it, and none takes a mark away.
pub proof fn every_fallback_has_a_document(case: Case, grounds: [Ground], ground: Ground) {
  require appeal.are_grounds_of(case, grounds), grounds.has(ground)
  claim if ground.fallback is some(fallback) {
    quotes_evidence(case, grounds, ground.activity, fallback.level)
      and not support.is_supported(case, ground.activity)
      and whole(case, grounds).has(mark(ground))
  }

  ground_is_written(case, grounds, ground)
  if ground.fallback is some(fallback) {
    prove is_evidence_of(case, fallback.quotes[0], ground.activity, fallback.level)
    prove all_quotes(ground).has(fallback.quotes[0])
  }
}

// The total on the documents alone changes a finding only as far as a quoted document supports.
pub proof fn every_point_has_a_document(case: Case, grounds: [Ground], activity: Activity) {
  require appeal.are_grounds_of(case, grounds), scoring.is_scored(case, activity.part)

  spec chosen = scoring.chosen(case, activity.part)
  spec level = fallbacks.level_on_documents(case, activity, chosen, fallbacks.ticked(case))
  claim case.entry(activity).awarded == level or quotes_evidence(case, grounds, activity, level)

  if chosen.has(activity) {
    prove grounds.map(ground => ground.activity).has(activity)
    if grounds.first_where(ground => ground.activity == activity) is some(ground) {
      if support.is_supported(case, activity) {
        prove level == ground.claimed
        supported_ground_has_a_document(case, grounds, ground)
      } else {
        prove appeal.is_fallback_of(case, activity, ground.fallback)

        // An unsupported ground counts only the fallback that it argues.
        prove level
          == if ground.fallback is some(fallback) { fallback.level } else { ground.awarded }
        every_fallback_has_a_document(case, grounds, ground)
      }
    }
  }
}

// Whether the letter quotes a document that's evidence of at least this much difficulty.
spec fn quotes_evidence(case: Case, grounds: [Ground], activity: Activity, level: Level) -> Bool {
  any ground in grounds {
    any quote in all_quotes(ground) {
      is_evidence_of(case, quote, activity, level) and whole(case, grounds).has(quoted(quote))
    }
  }
}

spec fn is_evidence_of(case: Case, quote: Quote, activity: Activity, level: Level) -> Bool {
  case.evidence.statements.has(quote.statement)
    and quote.exhibit is not none
    and quote.statement.activity == activity
    and Int(quote.statement.level) >= Int(level)
    and support.is_evidence(case, quote.statement)
}

// Whoever adds up the letter's own figures gets the total that it asks for. The grounds that it
// calls enough do reach their threshold, and wouldn't without any one of them.
pub proof fn the_figures_add_up(case: Case, part: Part, rate: Rate, grounds: [Ground]) {
  require appeal.are_grounds_of(case, grounds), grounds.any(ground => ground.activity.part == part)

  spec in_part = grounds.filter(ground => ground.activity.part == part)
  spec before = scoring.rescored(case, part, no_activities)
  claim before + in_part.sum(gained) == scoring.rescored(case, part, scoring.chosen(case, part))
  claim if routes.route_in_appeal(case, part, rate) is some(route) {
    needed = grounds_in(route, in_part)
    spare = before + needed.sum(gained) - part.threshold(rate)
    spare >= 0 and every ground in needed { gained(ground) > spare }
  }

  prove every i in 0..grounds.size {
    Activity.all.filter(activity => appeal.is_argued(case, activity))[i] == grounds[i].activity
      and appeal.is_argued(case, grounds[i].activity)
  }

  gains_add_up(case, part, grounds, scoring.chosen(case, part))
  prove grounds_in(scoring.chosen(case, part), in_part) == in_part

  if routes.route_in_appeal(case, part, rate) is some(route) {
    gains_add_up(case, part, grounds, route)
    prove every ground in grounds { gained(ground) == scoring.gain(case, ground.activity) }

    // A route falls short without any one dispute, so each gain is more than it has to spare.
    prove every activity: Activity {
      if route.has(activity) {
        scoring.rescored(case, part, route.without(activity)) < part.threshold(rate)
      }
    }

    prove every activity: Activity {
      if route.has(activity) {
        scoring.gain(case, activity) > scoring.rescored(case, part, route) - part.threshold(rate)
      }
    } by {
      scoring.dropping(case, part, route, activity)
    }

    prove every ground in grounds_in(route, in_part) {
      gained(ground) > scoring.rescored(case, part, route) - part.threshold(rate)
    }
  }
}

spec fn gained(ground: Ground) -> Int {
  ground.activity.points(ground.claimed) - ground.activity.points(ground.awarded)
}
