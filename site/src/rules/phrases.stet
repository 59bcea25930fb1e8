// Pieces of English that the letter and the page's screens use.
import time
import zone
import ./blanks { shows_nothing }
import ./descriptions { describe }
import ./evidence { Evidence, Source }
import ./scheme { Activity, Level, Part, Rate }

pub fn points(count: Int) -> Text { count.with_noun("point", "points") }

pub fn long_date(date: time.Date) -> Text { zone.format("%-d %B %Y", date.start_of_day()) }

pub fn description(activity: Activity, level: Level) -> Text {
  "({level.name}) “{describe(activity, level)}”"
}

pub table the_rate(rate: Rate) -> Str {
  :nothing => "no award"
  :lower   => "the lower rate"
  :higher  => "the higher rate"
}

pub fn could_lose(part: Part, pounds: Int) -> Text {
  "Appealing could lose £{pounds} a week for {part.title}"
}

// It's in pieces, so that a title can be drawn in its own direction.
pub fn source_name(evidence: Evidence, source: Source) -> List<Text> {
  match source {
    :claimant => ["The claimant"]
    :assessor => ["The assessor"]
    :adviser => ["Adviser’s note"]
    :document(id) => match evidence.exhibit_for(source) {
      some(exhibit) => ["{exhibit.label()}, ", exhibit.document.title]
      none => [evidence.documents.first_where(it => it.id == id)?.title else "A removed document"]
    }
  }
}

// The texts that aren't blank, with a separator between each and the next.
pub fn separated(texts: [Text], separator: Str) -> List<Text> {
  claim result.join("") == texts.filter(text => not shows_nothing(text)).join(separator)

  var pieces = List<Text>()
  for at, text in texts.filter(text => not shows_nothing(text)) {
    if at > 0 { pieces.push(separator) }
    pieces.push(text)
  }

  pieces
}

// Gives "1", "1 and 2" or "1, 2 and 3".
pub fn and_list(items: [Text]) -> Text {
  last = items.last() else return ""
  if items.size == 1 { last } else { "{items[..items.size - 1].join(", ")} and {last}" }
}

pub fn activity_titles(activities: [Activity]) -> Text {
  and_list(activities.map(activity => "“{activity.title}”"))
}

pub fn ground_numbers(numbers: [Int]) -> Text {
  listed = and_list(numbers.map(number => "{number}"))
  if numbers.size == 1 { "ground {listed}" } else { "grounds {listed}" }
}
