// Assembles the numbered grounds of appeal. The letter is written from these.
import ./account { Account }
import ./case { Case }
import ./evidence { Exhibit, Statement }
import ./fallbacks
import ./scheme { Activity, Level }
import ./scoring
import ./support

// A quote with no exhibit is in the claimant's own words.
pub data Quote { statement: Statement, exhibit: Exhibit? }

// A lesser description that a ground also argues, and the evidence that fits it.
pub data Fallback { level: Level, quotes: List<Quote> }

pub data Ground {
  number: Int,
  activity: Activity,
  awarded: Level,
  claimed: Level,
  account: Account,
  quotes: List<Quote>,
  is_supported: Bool,
  fallback: Fallback?,
}

pub fn Ground.cites(self, exhibit: Exhibit) -> Bool {
  @quotes.any(quote => quote.exhibit == exhibit)
    or (@fallback is some(fallback) and fallback.quotes.any(quote => quote.exhibit == exhibit))
}

pub fn grounds(case: Case) -> List<Ground> {
  claim every i in 0..result.size { result[i].number == i + 1 }
  claim are_grounds_of(case, result)

  var found = List<Ground>()
  for at, activity in Activity.all {
    invariant found.map(ground => ground.activity)
      == Activity.all[..at].filter(done => is_argued(case, done))

    if is_argued(case, activity) { found.push(ground_for(case, activity, found.size + 1)) }
  }

  found
}

pub fn is_argued(case: Case, activity: Activity) -> Bool {
  // The letter's totals count the chosen disputes, so each of those has to be one of its grounds.
  claim result
    == (scoring.is_scored(case, activity.part)
      and scoring.chosen(case, activity.part).has(activity))

  scoring.is_scored(case, activity.part)
    and scoring.gain(case, activity) > 0
    and not case.entry(activity).is_left_out
}

fn ground_for(case: Case, activity: Activity, number: Int) -> Ground {
  require is_argued(case, activity)
  claim result.number == number and result.activity == activity and is_faithful(case, result)

  dispute = scoring.dispute_over(case, activity) else panic("only a dispute is argued")
  Ground {
    number,
    activity,
    awarded: dispute.awarded,
    claimed: dispute.claimed,
    account: case.entry(activity).account,
    quotes: quotes_for(case, activity),
    is_supported: support.is_supported(case, activity),
    fallback: argued_fallback(case, activity),
  }
}

fn quotes_for(case: Case, activity: Activity) -> List<Quote> {
  claim every quote in result {
    quote.statement.activity == activity and is_supplied(case, quote)
  }

  claim result.map(quote => quote.statement) == backing(case, activity)
  claim result.any(quote => support.is_evidence(case, quote.statement))
    == support.is_supported(case, activity)

  var quotes = List<Quote>()
  for statement in case.evidence.statements {
    if statement.activity == activity and support.is_quotable(case, statement) {
      quotes.push(Quote { statement, exhibit: case.evidence.exhibit_for(statement.source) })
    }
  }

  quotes
}

spec fn backing(case: Case, activity: Activity) -> [Statement] {
  case.evidence.statements.filter(
    statement => statement.activity == activity and support.is_quotable(case, statement)
  )
}

fn argued_fallback(case: Case, activity: Activity) -> Fallback? {
  claim is_fallback_of(case, activity, result)

  if not case.entry(activity).is_fallback_ticked { return none }
  level = try fallbacks.fallback_for(case, activity)
  var quotes = List<Quote>()
  for statement in case.evidence.statements {
    if fallbacks.fits(case, statement, activity, level) {
      quotes.push(Quote { statement, exhibit: case.evidence.exhibit_for(statement.source) })
    }
  }

  Fallback { level, quotes }
}

// A fallback is argued just when it's ticked. It quotes all the evidence that fits it, in the order
// entered, and there's always some.
pub spec fn is_fallback_of(case: Case, activity: Activity, argued: Fallback?) -> Bool {
  is_ticked = case.entry(activity).is_fallback_ticked
  fallback = argued else return not is_ticked or fallbacks.fallback_for(case, activity) is none
  is_ticked
    and fallbacks.fallback_for(case, activity) == fallback.level
    and not fallback.quotes.is_empty()
    and fallback.quotes.map(quote => quote.statement) == case.evidence.statements.filter(
      statement => fallbacks.fits(case, statement, activity, fallback.level)
    )
    and every quote in fallback.quotes {
      quote.statement.activity == activity
        and quote.statement.level == fallback.level
        and support.is_evidence(case, quote.statement)
        and is_supplied(case, quote)
    }
}

// Each dispute that the adviser kept has one ground, and nothing else has any.
pub spec fn are_grounds_of(case: Case, grounds: [Ground]) -> Bool {
  grounds.map(ground => ground.activity)
      == Activity.all.filter(activity => is_argued(case, activity))
    and every ground in grounds { is_faithful(case, ground) }
}

// A ground says only what the case does, and quotes evidence just when it's supported.
spec fn is_faithful(case: Case, ground: Ground) -> Bool {
  entry = case.entry(ground.activity)
  entry.awarded == ground.awarded
    and entry.account == ground.account
    and entry.account.counted() == ground.claimed
    and Int(ground.claimed) > Int(ground.awarded)
    and ground.is_supported == support.is_supported(case, ground.activity)
    and ground.is_supported
      == ground.quotes.any(quote => support.is_evidence(case, quote.statement))
    and (ground.is_supported or documents_omit_the_risk(ground))
    and ground.quotes.map(quote => quote.statement) == backing(case, ground.activity)
    and is_fallback_of(case, ground.activity, ground.fallback)
    and every quote in ground.quotes {
      quote.statement.activity == ground.activity and is_supplied(case, quote)
    }
}

// This is the only way that a ground can quote a document and still be unsupported.
pub spec fn documents_omit_the_risk(ground: Ground) -> Bool {
  every quote in ground.quotes {
    quote.exhibit is none or support.omits_the_risk(quote.statement, ground.account)
  }
}

// A quote is a statement in the case, unchanged, from the claimant or from the document that it
// cites, under the number that the screens show.
spec fn is_supplied(case: Case, quote: Quote) -> Bool {
  case.evidence.statements.has(quote.statement)
    and quote.exhibit == case.evidence.exhibit_for(quote.statement.source)
    and match quote.exhibit {
      none => quote.statement.source == :claimant
      some(exhibit) => quote.statement.source == :document(exhibit.document.id)
        and case.evidence.not_kept_back().get(exhibit.number - 1) == exhibit.document
    }
}

pub proof fn quotes_are_sound(case: Case, grounds: [Ground], ground: Ground) {
  require are_grounds_of(case, grounds), grounds.has(ground)
  claim every quote in ground.quotes {
    case.evidence.statements.has(quote.statement) and support.is_quotable(case, quote.statement)
  }

  prove every i in 0..ground.quotes.size {
    ground.quotes.map(quote => quote.statement)[i] == ground.quotes[i].statement
      and support.is_quotable(case, ground.quotes[i].statement)
  }
}

// Whatever is kept back, the same grounds are argued, under the same numbers.
pub proof fn evidence_changes_no_ground(case: Case, other: Case) {
  require identical(case.entries, other.entries)
  claim grounds(case).map(ground => ground.activity)
    == grounds(other).map(ground => ground.activity)

  filter_same(Activity.all, it => is_argued(case, it), it => is_argued(other, it))
}
