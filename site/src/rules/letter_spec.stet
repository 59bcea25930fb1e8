// What the letter has to say about a case, word for word. letter.stet is proved to write just this.
// Nothing here runs, and it mustn't share that file's code, or one slip would change both.
import ./appeal { Ground, Quote }
import ./descriptions { describe, in_first_person }
import ./letter { Block }
import ./phrases { points }
import ./scheme { Activity, Level }

// A Block as a proof sees it, with no limit on the length of its text.
pub spec type Line =
  | title([u8])
  | detail([u8], [u8])
  | heading([u8])
  | paragraph([u8])
  | quote([u8], [u8])
  | warning([u8])
  | signature

pub spec fn lines(blocks: [Block]) -> [Line] { blocks.map(line) }

spec fn line(block: Block) -> Line {
  match block {
    :title(text) => :title(text)
    :detail(name, value) => :detail(name, value)
    :heading(text) => :heading(text)
    :paragraph(text) => :paragraph(text)
    :quote(words, citation) => :quote(words, citation)
    :warning(text) => :warning(text)
    :signature => :signature
  }
}

pub spec fn argument(ground: Ground, is_supported: Bool) -> List<Line> {
  (activity, awarded, claimed) = (ground.activity, ground.awarded, ground.claimed)
  [
    Line.heading("Ground {ground.number}: {activity.title}"),
    :paragraph(
      "The decision found "
        + scored(activity, awarded)
        + ". It should have found "
        + scored(activity, claimed)
        + "."
    ),
    :paragraph(week(ground).join(" ")),
  ]
    + ground.quotes.map(quoted)
    + if is_supported {
      []
    } else {
      [Line.warning("No supporting evidence. This ground rests on my own account alone.")]
    }
}

pub spec fn scored(activity: Activity, level: Level) -> [u8] {
  "({level.name}) “{describe(activity, level)}”, for {points(activity.points(level))}"
}

// An answer about a kind of day that the week doesn't have is never stated, and nor is its risk.
pub spec fn week(ground: Ground) -> [[u8]] {
  opaque

  (activity, account, claimed) = (ground.activity, ground.account, ground.claimed)
  bad_days = account.bad_days else 0
  var sentences = List<[u8]>()
  if bad_days > 0 and account.bad_day is some(level) {
    sentences += [days(bad_days, "bad") + ", {in_first_person(activity, level)}."]
  }

  if bad_days > 0 and account.is_risky {
    sentences += ["On a bad day I would risk harm if I tried alone."]
  }

  if bad_days < 7 and account.good_day is some(level) {
    sentences += [days(7 - bad_days, "good") + ", {in_first_person(activity, level)}."]
  }

  reason = if account.days_at(claimed) >= 4 { "it is true on most days" } else { "of that risk" }
  sentences + ["Description ({claimed.name}) counts because {reason}."]
}

pub spec fn days(count: Int, kind: Str) -> [u8] {
  match count {
    1 => "On my 1 {kind} day a week"
    7 => "Every day"
    else => "On my {count} {kind} days a week"
  }
}

pub spec fn quoted(quote: Quote) -> Line {
  (words, page) = (quote.statement.words, quote.statement.page)
  match quote.exhibit {
    none => :quote(words, "My own words")
    some(exhibit) if page == "" => :quote(words, "E{exhibit.number}, {exhibit.document.title}")
    some(exhibit) => :quote(words, "E{exhibit.number}, {exhibit.document.title}, page {page}")
  }
}
