import clock { FakeClock }
import json
import test_tabs { BrowserTab, css, open_blank_tab, open_tab, wait }
import time
import ../helpers {
  all_clear, blank_case, case_at, case_with, example_at, plain_mark, reminders, risky_washing,
  store_case, store_json,
}
import ../rules/account { Account }
import ../rules/case { Case, Entry }
import ../rules/evidence { Document, Statement }
import ../rules/scheme { Activity }

with test_tabs

test "the letter numbers its grounds, cites the evidence and marks what has none" {
  tab = example_at("Appeal")
  expect tab.texts(css(".letter :is(h3, cite, .marked)")) == [
    "This is a made-up example. Do not send it.",
    "What I ask for",
    "Ground 1: Cooking",
    "My own words",
    "E1, Rheumatology clinic letter, page 2",
    "Ground 2: Eating and drinking",
    "My own words",
    plain_mark,
    "Ground 3: Washing",
    "My own words",
    "E3, Home visit report, page 4",
    "Ground 4: Dressing",
    "E2, Care diary, page 3",
    "Ground 5: Taking medicines",
    plain_mark,
    "Ground 6: Walking",
    "My own words",
    "E1, Rheumatology clinic letter, page 1",
    "Ground 7: Using stairs",
    plain_mark,
    "Evidence relied on",
  ]
  expect tab.is_visible(
    "Rheumatology clinic letter, Dr Anand, 14 September 2026. Cited in grounds 1 and 6."
  )
  expect reminders(tab) == [
    "No evidence supports grounds 2, 5 and 7",
    "Fallbacks could secure the lower rate for Getting around",
    "3 contradictions to look at",
  ]
}

test "the letter follows the chosen route" {
  tab = example_at("Routes")
  tab.click("Argue only Cooking + Washing, for the lower rate")
  tab.click("Appeal")
  expect tab.texts(css(".letter h3"))[1..5]
    == ["Ground 1: Cooking", "Ground 2: Washing", "Ground 3: Walking", "Ground 4: Using stairs"]
  expect tab.has_text(css(".letter"), "I should have 11 points, which means the lower rate.")
  expect not tab.has_text(css(".letter"), "Care diary")
  expect tab.is_visible("You’ve left out 3 disputes")
}

test "the copy and the download have the same letter, with its marks" {
  tab = example_at("Appeal")
  tab.click("Copy")
  tab.click("Download")
  text = tab.downloads()[0].text()
  expect tab.copied() == text
  expect text.lines().count(line => line == "[{plain_mark}]") == 3
}

test "a printout has the letter and its marks, but not the adviser's reminders" {
  tab = example_at("Appeal")
  expect tab.is_visible("Before you send it") and tab.is_visible("The appeal")
  tab.set_printing(true)
  expect not tab.is_visible("Before you send it") and not tab.is_visible("The appeal")
  expect tab.count(css(".marked")) == 4
}

test "a blank case has no letter, and says what it needs" {
  tab = blank_case()
  tab.click("Appeal")
  expect tab.count(css(".letter")) == 0 and not tab.is_visible("Download")
  expect reminders(tab) == [
    "The name, reference or date is missing",
    "Daily living is left out until all its points are entered",
    "Getting around is left out until all its points are entered",
    "The account of 10 activities is unfinished",
  ]
}

// Every activity goes from (a) to (c), and a diary backs only the first and the ninth.
fn longest_appeal() -> (BrowserTab, Case) {
  var case = Case {}
  for activity in Activity.all {
    case.entries[activity] = Entry { awarded: :a, account: Account { bad_days: 7, bad_day: :c } }
  }

  case.evidence.put_document(Document { id: 1, title: "Diary" })
  for id, activity in [Activity.cooking, :stairs] {
    case.evidence.put_statement(Statement {
      id,
      activity,
      source: :document(1),
      words: "Entry {id}",
      level: :c,
      when: :most_days,
    })
  }

  tab = open_tab("/?step=appeal")
  store_case(tab, case)
  (tab, case)
}

test "all ten grounds keep their quotes and marks, on the screen and on paper" {
  (tab, _) = longest_appeal()
  tab.set_printing(each(false, true))
  expect tab.texts(css(".letter :is(h3, blockquote > *, .marked)")) == [
    "What I ask for",
    "Ground 1: Cooking", "“Entry 0”", "E1, Diary",
    "Ground 2: Eating and drinking", plain_mark,
    "Ground 3: Washing", plain_mark,
    "Ground 4: Dressing", plain_mark,
    "Ground 5: Taking medicines", plain_mark,
    "Ground 6: Talking with others", plain_mark,
    "Ground 7: Managing money", plain_mark,
    "Ground 8: Walking", plain_mark,
    "Ground 9: Using stairs", "“Entry 1”", "E1, Diary",
    "Ground 10: Making journeys", plain_mark,
    "Evidence relied on",
  ]
}

test "the longest appeal asks for the totals and grounds worked out by hand" {
  (tab, _) = longest_appeal()
  expect tab.texts(css(".letter > p:not([class])"))[1..3] == [
    "Daily living: the decision gave me 0 points, which means no award. On grounds 1, 2, 3, 4, 5, 6 and 7, with the other findings unchanged, I should have 21 points, which means the higher rate. The 10 points for the lower rate are reached by grounds 1, 2 and 3 together. The 16 points for the higher rate are reached by grounds 1, 2, 3, 4 and 6 together.",
    "Getting around: the decision gave me 0 points, which means no award. On grounds 8, 9 and 10, with the other findings unchanged, I should have 13 points, which means the lower rate. The 8 points for the lower rate are reached by grounds 8 and 9 together.",
  ]
  expect tab.is_visible("No evidence supports grounds 2, 3, 4, 5, 6, 7, 8 and 10")
}

test "the screen, the copy and the download have all of the letter that's proved" {
  (tab, case) = longest_appeal()
  blocks = letter.letter(case)
  tab.click("Copy")
  tab.click("Download")
  expect tab.copied() == letter.as_text(blocks)
    and tab.downloads()[0].text() == letter.as_text(blocks)
  expect tab.texts(css(".letter :is(h2, h3, p:not(.signature, .detail), .detail > *, cite)"))
    == blocks.flat_map(shown)
}

fn shown(block: Block) -> List<Text> {
  match block {
    :title(text) | :heading(text) | :paragraph(text) | :warning(text) => [text]
    :detail(name, value) => [name, value.join("")]
    :quote(words, citation) => ["“{words}”", citation.join("")]
    :signature => []
  }
}

test "a quote that can't be seen doesn't take a ground's mark away" {
  (tab, case) = longest_appeal()
  store_json(tab, json.encode(case).replace("Entry 0", "\u{ad}"))
  expect tab.texts(css(".letter :is(h3, blockquote > *, .marked)"))[1..3]
    == ["Ground 1: Cooking", plain_mark]
}

test "a name that can't be seen is shown as not given, and pointed out" {
  tab = example_at("Decision")
  tab.type("Claimant’s name", "\u{200b}")
  tab.click("Appeal")
  expect tab.texts(css(".letter .detail span"))[0] == "[not given]"
  expect tab.is_visible("The name, reference or date is missing")
}

fn clock_at(moment: Str) -> FakeClock {
  FakeClock { ms: (time.parse(moment) else panic("that isn't a moment")).ms() }
}

// What the adviser reads under "Before you send it".
fn checks(tab: BrowserTab) -> List<Text> { tab.texts(css("aside :is(.reminders li, .success)")) }

test "an appeal that's late, or against a decision that's yet to come, is pointed out"
    with Clock = clock_at("2027-01-09T12:00:00Z") {
  (date, said) = each(
    ("2026-10-01", "The appeal was due by 31 October 2026"),
    ("2026-12-09", "The appeal was due by 8 January 2027"),
    ("2026-12-10", all_clear),
    ("2027-01-09", all_clear),
    ("2027-01-10", "The date of decision is in the future"),
    ("9999-12-31", "The date of decision is in the future"),
  )
  tab = case_at("Appeal", Case { ..case_with([]), decided_on: time.Date.parse(date) })
  expect checks(tab) == [said]
  if said != all_clear {
    tab.click(said)
    expect tab.texts(css("h1")) == ["The decision"]
  }
}

test "a page that's left open past midnight gains the reminder that the appeal is late"
    with Clock = clock_at("2027-01-09T23:57:30Z") {
  tab = case_at("Appeal", Case { ..risky_washing(), decided_on: time.Date.of(2026, 12, 10) })
  written = tab.texts(css(".letter"))
  wait(2m)
  expect checks(tab) == ["No evidence supports ground 1"]
  wait(31s)
  expect checks(tab) == ["The appeal was due by 9 January 2027", "No evidence supports ground 1"]
  expect tab.texts(css(".letter")) == written
}

// Each zone's name, and how many minutes it's ahead of UTC in January.
const zones: List<(Text, Int)> = [
  ("Europe/London", 0), ("Pacific/Honolulu", -600), ("Asia/Kathmandu", 345),
]

test "an open page gives the all-clear just from the day of the decision to the thirtieth after"
    with Clock = clock_at("2027-01-09T00:02:00Z") {
  set_time_limit(120s)
  (name, minutes_ahead) = each(zones)
  decided_on = time.Date.parse(each("2026-12-10", "2027-01-10")) else panic("that isn't a date")
  tab = open_blank_tab()
  tab.set_time_zone(name)
  tab.visit("/?step=appeal")
  store_case(tab, Case { ..case_with([]), decided_on })
  for _ in 0..42 {
    age = time.days_between(decided_on, time.date(Clock.now() + 1m * minutes_ahead))
    expect checks(tab) == [
      match age {
        0..=30 => all_clear
        31.. => "The appeal was due by 9 January 2027"
        else => "The date of decision is in the future"
      },
    ]
    wait(1h)
  }
}

test "what an appeal could lose comes after the date and before the rest, and isn't in the letter" {
  var case = case_with([(:eating, :e, :a), (:walking, :d, :b), (:stairs, :a, :b)])
  (case.claimant, case.decided_on) = ("", time.Date.of(2026, 10, 1))
  tab = case_at("Appeal", case)
  expect checks(tab) == [
    "The appeal was due by 31 October 2026",
    "Appealing could lose £70 a week for Daily living",
    "Appealing could lose £30 a week for Getting around",
    "The name, reference or date is missing",
    "No evidence supports ground 1",
    "2 contradictions to look at",
  ]

  tab.click("Download")
  for text in [tab.texts(css(".letter"))[0], tab.downloads()[0].text()] {
    expect text.contains("Ground 1: Using stairs")
    expect ["£", "lose", "lost", "risk", "due by"].filter(words => text.contains(words)) == []
  }

  tab.click("Appealing could lose £30 a week for Getting around")
  expect tab.texts(css("h1")) == ["Routes to a higher award"]
}

test "there's no reminder of a document from the future, or of an appeal that changes nothing" {
  var case = case_with([(:cooking, :a, :b)])
  case.evidence.put_document(Document { id: 1, title: "GP letter", date: time.Date.of(2062, 6, 3) })
  case.evidence.put_statement(Statement {
    id: 1,
    activity: :cooking,
    source: :document(1),
    words: "Uses a stool.",
    level: :b,
    when: :most_days,
  })

  tab = case_at("Appeal", case)
  expect tab.has_text(css(".letter"), "I should have 2 points, which would not change the award.")
  expect tab.is_visible("GP letter, 3 June 2062. Cited in ground 1.")
  expect checks(tab) == [all_clear]
}
