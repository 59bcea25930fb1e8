// Follows a fallback through every screen that it touches.
import test_tabs { BrowserTab, css, open_tab }
import ./helpers {
  add_document, add_statement, backing, case_at, case_with, correct_description, downloaded_letter,
  example_at, go, labels, mark_for_e, open_file, plain_mark, read, reminders, risk_mark, saved_copy,
  tick_risk, toggle_kept_back,
}
import ./rules/account { Account }
import ./rules/case { Case }
import ./rules/evidence { Document, Evidence, Statement, When }
import ./rules/scheme { Activity, Level }

with test_tabs

const diary = 1

fn said(activity: Activity, level: Level, words: Str, when: When = :most_days) -> Statement {
  Statement { id: 0, activity, source: :document(diary), words, level, when }
}

fn with_diary(take case: Case, statements: [Statement]) -> Case {
  case.evidence.put_document(Document { id: diary, title: "Diary" })
  for id, statement in statements { case.evidence.put_statement(Statement { ..statement, id }) }

  case
}

const helped = "I helped her cook."

// The decision gives 8 points, and she can't cook at all, which would make 14.
fn cannot_cook(statement: Statement = said(:cooking, :d, helped)) -> Case {
  with_diary(case_with([(:cooking, :b, :e), (:washing, :b, :b), (:dressing, :d, :d)]), [statement])
}

// Washing counts as (e) only because its 2 bad days are risky. The diary also has entries that fit
// (d) and (b), and none tells of the risk.
fn washing_with_milder_entries() -> Case {
  var case = case_with([])
  case.change_entry(:washing, entry => {
    entry.account = Account { bad_days: 2, good_day: :b, bad_day: :e, is_risky: true }
  })

  with_diary(case, [
    said(:washing, :e, "I washed her.", when: :bad_days),
    said(:washing, :d, "I helped her in.", when: :bad_days),
    said(:washing, :b, "She used the seat.", when: :good_days),
  ])
}

test "a milder document backs a fallback, and its dispute is still unsupported" {
  tab = case_at("Findings", cannot_cook())
  expect backing(tab) == ["Backs only (d)"] and tab.count(css("td .badge.warning")) == 1
  expect labels(tab) == ["Backs a fallback", "Contradiction"]
  expect tab.texts(css(".gaps")) == ["No document yet backs the account of “Cooking”."]
  expect read(tab, "Routes", "[data-rate=lower] small") == ["14 points · 1 without evidence"]
  expect tab.texts(css(".large .unsupported")) == ["+6"]
}

test "there's no fallback at the decision's description, or without a document" {
  statement = said(:cooking, :d, helped)
  tab = case_at(
    "Findings",
    cannot_cook(
      statement: each(
        Statement { ..statement, level: :b },
        Statement { ..statement, source: :claimant },
        Statement { ..statement, source: :assessor },
        Statement { ..statement, source: :adviser },
      )
    ),
  )
  expect backing(tab) == ["No evidence"]
  expect not read(tab, "Account", ".statement .badge").has("Backs a fallback")
}

test "only the evidence that fits the fallback is labelled as backing it" {
  tab = case_at("Findings", washing_with_milder_entries())
  expect backing(tab) == ["Backs only (b)"]
  expect labels(tab) == ["Doesn’t mention the risk", "Contradiction", "Backs a fallback"]
  tick_risk(tab, "I helped her in.")
  expect labels(tab) == ["Doesn’t mention the risk", "Backs a fallback", "Contradiction"]
  expect tab.count(css(".statement:nth-child(2) .badge")) == 2
  expect backing(tab) == ["Backs only (d)"]
}

fn argue(tab: BrowserTab, box: Str) {
  go(tab, "Routes")
  tab.click("Also argue {box}")
}

// The totals on the documents alone, and the boxes that are offered with them.
fn on_documents(tab: BrowserTab) -> List<Text> {
  read(tab, "Routes", ".on-documents :is(p, label)")
}

const cooking_box = "Also argue Cooking (d), +3"

test "a fallback counts on the documents alone once it's ticked, and changes no other total" {
  tab = case_at("Routes", cannot_cook())
  others = read(tab, "Routes", "dd, .bar, h3, li strong")
  expect on_documents(tab) == ["On the documents alone: 8 points, no award.", cooking_box]
  expect not tab.is_checked(cooking_box)
  tab.click(cooking_box)
  expect on_documents(tab) == ["On the documents alone: 11 points, the lower rate.", cooking_box]
  expect read(tab, "Routes", "dd, .bar, h3, li strong") == others
  expect backing(tab) == ["Backs only (d)"]

  argue(tab, "Cooking (d), +3")
  expect on_documents(tab) == ["On the documents alone: 8 points, no award.", cooking_box]
}

test "choosing disputes leaves a fallback's tick alone" {
  tab = case_at("Routes", cannot_cook())
  is_ticked = each(false, true)
  if is_ticked { tab.click(cooking_box) }
  before = on_documents(tab)
  tab.click("Dispute Cooking")
  expect on_documents(tab) == []
  tab.click(each("Tick all in Daily living", "Argue only Cooking, for the lower rate"))
  expect on_documents(tab) == before and tab.is_checked(cooking_box) == is_ticked
}

test "a fallback's tick outlasts clearing the points or the account" {
  tab = case_at("Routes", cannot_cook())
  tab.click(cooking_box)
  go(tab, "Decision")
  tab.click("Clear Daily living")
  for points in ["Cooking, 2 points", "Washing, 2 points", "Dressing, 4 points"] {
    tab.click(points)
  }

  tab.click("The rest scored 0 in Daily living")
  go(tab, "Account")
  tab.click("Clear answers")
  expect on_documents(tab) == []
  go(tab, "Account")
  tab.click("0 bad days")
  tab.click("Good days: Cannot cook at all")
  expect on_documents(tab) == ["On the documents alone: 11 points, the lower rate.", cooking_box]
}

test "two tabs can each tick a fallback" {
  case = with_diary(case_with([(:cooking, :a, :e), (:eating, :a, :e)]), [
    said(:cooking, :d, helped),
    said(:eating, :d, "I cut up her food."),
  ])
  tab = case_at("Routes", case)
  other = open_tab("/?step=routes")
  tab.click("Also argue Cooking (d), +5")
  other.click("Also argue Eating and drinking (d), +6")
  expect on_documents(tab)[0] == "On the documents alone: 11 points, the lower rate."
}

const walked = "She stops at the corner."

// Only Walking has a document, and the 2 points for Making journeys are at risk.
fn cannot_walk() -> Case {
  case = case_with([(:walking, :a, :e), (:stairs, :a, :c), (:journeys, :b, :a)])
  with_diary(case, [said(:walking, :c, walked)])
}

test "the total on the documents alone is also given without the points at risk" {
  tab = case_at("Routes", cannot_walk())
  argue(tab, "Walking (c), +6")
  expect tab.texts(css("[data-part=mobility] dd"))[3] == "16 points"
  expect on_documents(tab) == [
    "On the documents alone: 8 points, the lower rate. Without the points at risk: 6 points, no award.",
    "Also argue Walking (c), +6",
  ]

  correct_description(tab, walked, "(d) Can walk 20 metres at most")
  expect on_documents(tab) == [
    "On the documents alone: 11 points, the lower rate. Without the points at risk: 9 points, the lower rate.",
    "Also argue Walking (d), +9",
  ]
}

test "the example's documents reach the totals worked out by hand" {
  tab = example_at("Routes")
  expect on_documents(tab) == [
    "On the documents alone: 15 points, the lower rate. Without the points at risk: 14 points, the lower rate.",
    "On the documents alone: 7 points, no award.",
    "Also argue Using stairs (c), +1",
  ]
  expect tab.count(css(".on-documents [role=group]")) == 1
  argue(tab, "Using stairs (c), +1")
  tab.click("Dispute Dressing")
  expect on_documents(tab)[..2] == [
    "On the documents alone: 11 points, the lower rate. Without the points at risk: 10 points, the lower rate.",
    "On the documents alone: 8 points, the lower rate.",
  ]

  tab.click("Argue only Cooking + Washing, for the lower rate")
  expect tab.count(css("[data-part=living] .on-documents")) == 0
}

fn route_notes(tab: BrowserTab) -> List<Text> { read(tab, "Routes", ".routes small") }

test "a route is enough on its fallbacks only while they're ticked, and reach its threshold" {
  tab = case_at("Routes", cannot_cook())
  expect route_notes(tab) == ["14 points · 1 without evidence"]
  tab.click(cooking_box)
  expect route_notes(tab) == ["14 points · 1 without evidence · enough on its fallbacks"]
  correct_description(tab, helped, "(c) Needs prompting to cook a simple meal")
  expect route_notes(tab) == ["14 points · 1 without evidence"]
  correct_description(tab, helped, "(e) Cannot cook at all")
  expect route_notes(tab) == ["14 points · fully backed"]
}

test "a route's fallbacks have to be enough without the points at risk" {
  tab = case_at("Routes", cannot_walk())
  argue(tab, "Walking (c), +6")
  higher = "14 points · 1 without evidence · falls short without the 2 points at risk"
  expect route_notes(tab) == ["14 points · 1 without evidence", higher]
  correct_description(tab, walked, "(d) Can walk 20 metres at most")
  expect route_notes(tab) == ["14 points · 1 without evidence · enough on its fallbacks", higher]
}

test "a route's fallbacks are counted with its own disputes, whichever are ticked" {
  tab = case_at("Routes", with_diary(case_with([(:walking, :a, :e), (:journeys, :a, :e)]), [
    said(:walking, :c, walked),
    said(:journeys, :d, "I go everywhere with her."),
  ]))
  argue(tab, "Walking (c), +6")
  argue(tab, "Making journeys (d), +8")
  notes: List<Text> = [
    "12 points · 1 without evidence",
    "11 points · 1 without evidence · enough on its fallbacks",
    "23 points · 2 without evidence · enough on its fallbacks",
  ]
  expect route_notes(tab) == notes
  tab.click("Argue only Walking, for the lower rate")
  expect route_notes(tab) == notes
}

const could_secure = "Fallbacks could secure the lower rate for Daily living"

test "a reminder leads to the fallbacks that could secure a rate, until they're ticked" {
  tab = case_at("Appeal", cannot_cook())
  expect reminders(tab)
    == ["No evidence supports ground 1", could_secure, "1 contradiction to look at"]
  tab.click(could_secure)
  tab.click(cooking_box)
  expect reminders(tab) == ["No evidence supports ground 1", "1 contradiction to look at"]
}

fn secured(case: Case) -> List<Text> {
  reminders(case_at("Appeal", case)).filter(text => text.starts_with("Fallbacks"))
}

test "there's no such reminder for too few points, an unticked dispute or a half-entered part" {
  expect secured(cannot_cook(statement: said(:cooking, :c, helped))) == []

  var case = cannot_cook()
  case.change_entry(:cooking, entry => entry.is_left_out = true)
  expect secured(case) == []

  case = cannot_cook()
  case.change_entry(:money, entry => entry.awarded = none)
  expect secured(case) == []
}

test "each part's reminder names the rate that all of its fallbacks would reach" {
  case = case_with([(:eating, :a, :e), (:talking, :a, :e), (:walking, :a, :e), (:journeys, :a, :e)])
  statements = [Activity.eating, :talking, :walking, :journeys].map(it => said(it, :d, it.title))
  expect secured(with_diary(case, statements))
    == [could_secure, "Fallbacks could secure the higher rate for Getting around"]
}

test "the reminder counts the points at risk as kept, and the route's note doesn't" {
  case = case_with([(:walking, :b, :b), (:stairs, :a, :e), (:journeys, :b, :a)])
  tab = case_at("Appeal", with_diary(case, [said(:stairs, :d, "I help her upstairs.")]))
  reminder = "Fallbacks could secure the lower rate for Getting around"
  expect reminders(tab).has(reminder)
  argue(tab, "Using stairs (d), +4")
  expect not reminders(tab).has(reminder)
  expect read(tab, "Routes", ".at-worst, .on-documents p") == [
    "If the 2 points at risk are lost as well: 9 points, the lower rate.",
    "On the documents alone: 9 points, the lower rate. Without the points at risk: 7 points, no award.",
  ]
  expect route_notes(tab) == ["11 points · 1 without evidence"]
}

// The quotes, marks, fallbacks and enclosures of the letter, in order.
fn argued(tab: BrowserTab) -> List<Text> {
  texts = read(
    tab,
    "Appeal",
    ".letter :is(h3, h3 ~ p:not(.signature, .detail), h3 ~ .detail > *, blockquote > *)",
  )
  start = texts.find_where(text => text.starts_with("Ground 1:")) else return []
  texts[start + 3..].filter(text => text != "Evidence relied on")
}

const at_least = "If that is not accepted, it should at least have found"
const at_least_d = "{at_least} (d) “Needs someone’s help to cook a simple meal”, for 5 points."
const at_least_c = "{at_least} (c) “Needs prompting to cook a simple meal”, for 3 points."
const diary_cited = "Diary. Cited in ground 1."

test "a fallback that isn't ticked leaves the letter as it would be without its document" {
  tab = case_at("Appeal", cannot_cook())
  expect argued(tab) == [plain_mark, "No documents are cited."]
  written = tab.texts(css(".letter"))
  expect case_at("Appeal", Case { ..cannot_cook(), evidence: Evidence() }).texts(css(".letter"))
    == written
}

test "a fallback is argued only while its dispute is ticked too" {
  tab = case_at("Routes", cannot_cook())
  tab.click(cooking_box)
  written = read(tab, "Appeal", ".letter, .reminders")
  go(tab, "Routes")
  tab.click("Dispute Cooking")
  expect read(tab, "Appeal", ".letter") == []
  go(tab, "Routes")
  tab.click("Tick all in Daily living")
  expect read(tab, "Appeal", ".letter, .reminders") == written
}

test "a ticked fallback follows the evidence as it changes, goes and comes back" {
  tab = case_at("Routes", cannot_cook())
  tab.click(cooking_box)
  expect argued(tab) == [mark_for_e, at_least_d, "“{helped}”", "E1, Diary", "E1", diary_cited]

  correct_description(tab, helped, "(c) Needs prompting to cook a simple meal")
  offered: List<Text> = [
    "On the documents alone: 9 points, no award.",
    "Also argue Cooking (c), +1",
  ]
  expect on_documents(tab) == offered and tab.is_checked(offered[1])
  from_diary = argued(tab)
  expect from_diary == [mark_for_e, at_least_c, "“{helped}”", "E1, Diary", "E1", diary_cited]

  go(tab, "Evidence")
  add_document(tab, "Clinic letter")
  for words in ["Weak grip.", "Drops pans."] {
    add_statement(
      tab,
      "Clinic letter",
      words,
      "Cooking",
      "(d) Needs someone’s help to cook a simple meal",
    )
  }

  (clinic, clinic_cited) = ("E2, Clinic letter", "Clinic letter. Cited in ground 1.")
  expect on_documents(tab) == ["On the documents alone: 11 points, the lower rate.", cooking_box]
  expect argued(tab)
    == [mark_for_e, at_least_d, "“Weak grip.”", clinic, "“Drops pans.”", clinic, "E2", clinic_cited]

  correct_description(tab, "Drops pans.", "(e) Cannot cook at all")
  expect backing(tab) == ["Backed"] and on_documents(tab) == []
  expect argued(tab) == ["“Drops pans.”", clinic, "E2", clinic_cited]

  go(tab, "Evidence")
  tab.click("Remove Clinic letter")
  tab.click("Remove")
  expect on_documents(tab) == offered and tab.is_checked(offered[1])
  expect argued(tab) == from_diary
}

test "keeping a document back moves a ticked fallback to a milder one, without asking" {
  var case = case_with([(:cooking, :b, :e)])
  case.evidence.put_document(Document { id: 2, title: "Clinic letter" })
  tab = case_at("Routes", with_diary(case, [
    Statement { ..said(:cooking, :d, "Weak grip."), source: :document(2) },
    said(:cooking, :c, "I remind her."),
  ]))
  tab.click(cooking_box)
  toggle_kept_back(tab, "Clinic letter")
  expect backing(tab) == ["Backs only (c)"]
  milder_box = "Also argue Cooking (c), +1"
  expect on_documents(tab) == ["On the documents alone: 3 points, no award.", milder_box]
  expect tab.is_checked(milder_box)
  expect argued(tab) == [mark_for_e, at_least_c, "“I remind her.”", "E1, Diary", "E1", diary_cited]
}

test "a ground that lacks evidence of a risk keeps its quote and its mark before its fallback" {
  tab = case_at("Routes", washing_with_milder_entries())
  argue(tab, "Washing (b), +2")
  ground: List<Text> = ["“I washed her.”", "E1, Diary", risk_mark]
  listed: List<Text> = ["E1, Diary", "E1", diary_cited]
  seat = "{at_least} (b) “Needs a seat, a rail or another aid to wash”, for 2 points."
  expect argued(tab) == ground + [seat, "“She used the seat.”"] + listed

  tick_risk(tab, "I helped her in.")
  help = "{at_least} (d) “Needs someone’s help to wash or to get in and out”, for 4 points."
  expect argued(tab) == ground + [help, "“I helped her in.”"] + listed

  tab.visit("/?step=account&activity=washing")
  tab.click("4 bad days")
  expect backing(tab) == ["Backed"] and on_documents(tab) == []
  expect argued(tab) == ["“I washed her.”", "E1, Diary", "E1", diary_cited]
}

test "the claimant's own words stay before the mark, and aren't quoted for a fallback" {
  tab = case_at("Routes", with_diary(case_with([(:cooking, :b, :e)]), [
    said(:cooking, :d, helped),
    Statement { ..said(:cooking, :d, "I need help."), source: :claimant },
    Statement { ..said(:cooking, :e, "I can’t cook."), source: :claimant },
  ]))
  tab.click(cooking_box)
  expect argued(tab)[..6]
    == ["“I can’t cook.”", "My own words", mark_for_e, at_least_d, "“{helped}”", "E1, Diary"]
  expect tab.count(css("blockquote")) == 2
}

const alternative = "In the alternative, changing only what the documents support, I should have"

// Each part's paragraph under "What I ask for".
fn requests(tab: BrowserTab) -> List<Text> {
  read(tab, "Appeal", ".letter > p").filter(text => text.contains("the decision gave me"))
}

fn expect_fallback_in_letter(tab: BrowserTab) {
  request = "Daily living: the decision gave me 8 points, which means no award. On ground 1, with the other findings unchanged, I should have 14 points, which means the lower rate. The 10 points for the lower rate are reached by ground 1 alone. {alternative} 11 points, which means the lower rate."
  expect requests(tab) == [request]
  expect argued(tab) == [mark_for_e, at_least_d, "“{helped}”", "E1, Diary", "E1", diary_cited]

  tab.click("Copy")
  text = downloaded_letter(tab)
  expect tab.copied() == text
  expect text.lines().filter(line => not line.is_empty() and not line.starts_with("--"))[6..15] == [
    request,
    "Ground 1: Cooking",
    "The decision found (b) “Needs an aid to cook a simple meal”, for 2 points. It should have found (e) “Cannot cook at all”, for 8 points.",
    "Every day, I cannot cook at all. Description (e) counts because it is true on most days.",
    "[{mark_for_e}]",
    at_least_d,
    "    “{helped}”",
    "    (E1, Diary)",
    "Evidence relied on",
  ]
  expect text.contains("E1: {diary_cited}")
}

test "the letter argues a fallback wherever it's read, after a reload and from a saved copy" {
  tab = case_at("Routes", cannot_cook())
  tab.click(cooking_box)
  expect_fallback_in_letter(tab)
  tab.reload()
  expect_fallback_in_letter(tab)
  expect_fallback_in_letter(open_file(saved_copy(tab)))
}

test "a printout has the fallback too" {
  tab = case_at("Routes", cannot_cook())
  tab.click(cooking_box)
  go(tab, "Appeal")
  tab.set_printing(true)
  for text in [mark_for_e, at_least_d, "“{helped}”", diary_cited] { expect tab.is_visible(text) }
  expect tab.has_text(css(".letter"), "{alternative} 11 points, which means the lower rate.")
}

test "the alternative says when it wouldn't change the award, and goes with its fallback" {
  tab = case_at("Routes", cannot_cook(statement: said(:cooking, :c, helped)))
  argue(tab, "Cooking (c), +1")
  expect requests(tab)[0].ends_with(" {alternative} 9 points, which would not change the award.")
  correct_description(tab, helped, "(e) Cannot cook at all")
  expect requests(tab)[0].ends_with("reached by ground 1 alone.")
}

test "the alternative says nothing of points at risk" {
  tab = case_at("Routes", cannot_walk())
  argue(tab, "Walking (c), +6")
  expect requests(tab)[0].ends_with(" {alternative} 8 points, which means the lower rate.")
  expect not tab.has_text(css(".letter"), "risk")
}

test "in the example, only the paragraph on Getting around gains an alternative" {
  tab = example_at("Appeal")
  before = requests(tab)
  expect tab.has_text(css(".letter"), "3 August 2026. Cited in ground 3.")
  argue(tab, "Using stairs (c), +1")
  expect requests(tab)
    == [before[0], "{before[1]} {alternative} 8 points, which means the lower rate."]
  expect tab.has_text(css(".letter"), "3 August 2026. Cited in grounds 3 and 7.")
}

// The decision gives 6 points. Cooking would make 12, or 9 on its fallback, and medicines 1 more.
fn one_point_short(fits: Level = :d, talking: Level = :a) -> Case {
  with_diary(
    case_with([
      (:cooking, :b, :e),
      (:washing, :d, :d),
      (:medicines, :a, :b),
      (:talking, talking, :a),
    ]),
    [said(:cooking, fits, helped), said(:medicines, :b, "She needs her alarm.")],
  )
}

// What Findings says of Cooking and of Taking medicines.
fn effects(tab: BrowserTab) -> List<Text> {
  all = read(tab, "Findings", ".effect")
  [all[0], all[4]]
}

const needs_a_fallback: List<Text> = ["Could raise the award", "Could matter with a fallback"]

test "a dispute that a fallback needs isn't ruled out, whatever is ticked" {
  tab = case_at("Findings", one_point_short())
  expect effects(tab) == needs_a_fallback
  for box in [cooking_box, "Dispute Cooking", "Dispute Taking medicines"] {
    go(tab, "Routes")
    tab.click(box)
    expect effects(tab) == needs_a_fallback
  }

  expect read(tab, "Routes", ".routes small") == ["12 points · 1 without evidence"]
}

test "it's still ruled out if the fallback is too small, or its document is kept back" {
  var kept_back = one_point_short()
  kept_back.evidence.put_document(Document { id: diary, title: "Diary", is_kept_back: true })
  tab = case_at("Findings", each(one_point_short(fits: :c), kept_back))
  expect effects(tab) == ["Could raise the award", "Can’t raise the award"]
}

test "nor is a dispute ruled out that a fallback needs once the points at risk are lost" {
  expect effects(case_at("Findings", one_point_short(talking: :c))) == needs_a_fallback
}
