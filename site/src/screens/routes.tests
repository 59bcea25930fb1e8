import test_tabs { BrowserTab, css }
import ../helpers { blank_case, case_at, case_with, example_at, read, reminders }

with test_tabs

const living = "[data-part=living]"

test "each route is listed with its points, its evidence and its risk" {
  tab = example_at("Routes")
  expect tab.texts(css("h3")) == [
    "5 routes to the lower rate",
    "3 routes to the higher rate",
    "1 route to the lower rate",
    "No route to the higher rate",
  ]
  expect tab.texts(css("{living} [data-rate=lower] li > div:first-child > *")) == [
    "Dressing",
    "10 points · fully backed · falls short without the 1 point at risk",
    "Cooking + Washing",
    "11 points · fully backed",
    "Cooking + Eating and drinking",
    "11 points · 1 without evidence",
    "Eating and drinking + Washing",
    "10 points · 1 without evidence · falls short without the 1 point at risk",
    "Cooking + Taking medicines",
    "10 points · 1 without evidence · falls short without the 1 point at risk",
  ]
  expect tab.texts(css("{living} hgroup p"))[1].starts_with("It takes 10 more.")
  expect tab.is_visible("It takes 14 points, and the account reaches 10 at most.")
}

test "the outcome follows the ticked disputes" {
  tab = example_at("Routes")
  expect tab.texts(css("{living} dd"))
    == ["No award", "6 points", "Higher rate", "18 points", "£105 a week", "£5,460 a year"]
  tab.click("Dispute Dressing")
  expect tab.texts(css("{living} dd"))[2..]
    == ["Lower rate", "14 points", "£70 a week", "£3,640 a year"]
  tab.click("Dispute Walking")
  expect tab.texts(css("[data-part=mobility] dd"))[2..]
    == ["No award", "7 points", "£0 a week", "£0 a year"]
}

test "the difference is from the rate that's already paid" {
  tab = example_at("Decision")
  tab.click("Dressing, 4 points")
  tab.click("Routes")
  expect tab.texts(css("{living} dd"))
    == ["Lower rate", "10 points", "Higher rate", "18 points", "£35 a week", "£1,820 a year"]
  expect tab.texts(css("{living} h3")) == ["3 routes to the higher rate"]
}

test "choosing a route ticks just its disputes, and leaves the other part alone" {
  tab = example_at("Routes")
  tab.click("Argue only Cooking + Washing, for the lower rate")
  expect tab.texts(css("{living} label:has(:checked)")) == ["Cooking +3", "Washing +2"]
  expect tab.texts(css("{living} .chosen strong")) == ["Cooking + Washing"]
  expect tab.is_checked("Dispute Walking")
  tab.click("Tick all in Daily living")
  expect tab.count(css("{living} :checked")) == 5
}

test "a dispute that arises after a route was chosen starts out ticked" {
  tab = example_at("Routes")
  tab.click("Argue only Dressing, for the lower rate")
  tab.visit("/?step=account&activity=talking")
  tab.click("Good days: Needs an aid to speak or hear")
  tab.click("Routes")
  expect tab.is_checked("Dispute Talking with others")
}

test "the bar draws each block and threshold to scale" {
  tab = example_at("Routes")
  bar = tab.bounding_box(css("{living} .large"))
  blocks = tab.bounding_boxes(css("{living} .large .block"))
  marks = tab.bounding_boxes(css("{living} .large .mark"))
  expect blocks.map(box => (box.width / bar.width * 18.0).round()) == [6.0, 3.0, 2.0, 2.0, 4.0, 1.0]
  expect marks.map(box => ((box.x - bar.x) / bar.width * 18.0).round()) == [10.0, 16.0]
  expect tab.texts(css("{living} .large .unsupported")) == ["+2", "+1"]
}

test "a long list of routes is cut short until it's asked for" {
  tab = example_at("Account")
  tab.visit("/?step=account&activity=talking")
  tab.click("Good days: Needs an aid to speak or hear")
  tab.click("Routes")
  expect tab.count(css("{living} [data-rate=lower] li")) == 6
  tab.click(css("[data-rate=lower] button", text: "Show all 8"))
  expect tab.count(css("{living} [data-rate=lower] li")) == 8
}

test "a part has no routes until its points are entered" {
  tab = blank_case()
  tab.click("The rest scored 0 in Getting around")
  tab.click("Routes")
  expect tab.texts(css("{living} p")) == ["First enter all of its points from the decision."]
  expect tab.is_visible("Nothing in the account so far scores more than the decision did.")
}

test "a route's bar has its own disputes, and the threshold of its own rate" {
  tab = example_at("Routes")
  first = "{living} [data-rate=higher] li:first-child"
  (bar, mark) = (tab.bounding_box(css("{first} .bar")), tab.bounding_box(css("{first} .mark")))
  expect ((mark.x - bar.x) / bar.width * 18.0).round() == 16.0
  expect tab.texts(css("{first} .block:not(.awarded)")) == ["+3", "+2", "+2", "+4"]
}

test "a route is at risk only from its own part's points, and only if it can't spare them" {
  tab = example_at("Decision")
  tab.click("Making journeys, 2 points")
  tab.click("Routes")
  notes = css("[data-part=mobility] [data-rate=lower] li > div:first-child > *")
  expect tab.texts(notes) == [
    "Walking",
    "9 points · fully backed · falls short without the 2 points at risk",
    "Using stairs",
    "9 points · 1 without evidence · falls short without the 2 points at risk",
  ]

  tab.visit("/?step=account&activity=walking")
  tab.click("Bad days: Can walk 20 metres at most")
  tab.click("Routes")
  expect tab.texts(notes) == [
    "Walking",
    "12 points · 1 without evidence",
    "Using stairs",
    "9 points · 1 without evidence · falls short without the 2 points at risk",
  ]
}

test "choosing a route for getting around leaves daily living alone" {
  tab = example_at("Decision")
  tab.click("Making journeys, 2 points")
  tab.click("Routes")
  tab.click("Argue only Walking, for the lower rate")
  expect tab.texts(css("[data-part=mobility] label:has(:checked)")) == ["Walking +3"]
  expect tab.count(css("{living} :checked")) == 5
}

test "a rate isn't ruled out while some of the account is still to be taken" {
  tab = blank_case()
  tab.click("The rest scored 0 in Getting around")
  tab.visit("/?step=account&activity=walking")
  tab.click("7 bad days")
  tab.click("Bad days: Can walk 50 metres at most")
  tab.click("Routes")
  expect tab.texts(css("[data-part=mobility] [data-rate=lower] hgroup > *"))
    == ["No route yet to the lower rate", "It takes 8 points, and the account reaches 6 so far."]
  expect tab.texts(css("[data-part=mobility] .alert")) == [
    "No description counts yet for “Using stairs” and “Making journeys”, so there may be more routes, or more points at risk.",
  ]
}

// What Routes says could be lost.
fn losses(tab: BrowserTab) -> List<Text> {
  tab.click("Routes")
  tab.texts(css(".at-worst, .alert.danger"))
}

fn loss_reminders(tab: BrowserTab) -> List<Text> {
  reminders(tab).filter(text => text.contains("Appealing could lose"))
}

test "the total without the points at risk follows the ticks" {
  tab = case_at("Routes", case_with([(:walking, :b, :c), (:stairs, :b, :c), (:journeys, :b, :a)]))
  expect tab.texts(css("[data-part=mobility] dd"))[3] == "10 points"
  expect losses(tab) == ["If the 2 points at risk are lost as well: 8 points, the lower rate."]
  tab.click("Dispute Using stairs")
  expect tab.texts(css("[data-part=mobility] dd"))[3] == "9 points"
  expect losses(tab) == ["If the 2 points at risk are lost as well: 7 points, no award."]
  expect loss_reminders(tab) == []
}

test "one point at risk is spoken of as one, and a part with none says nothing" {
  expect losses(example_at("Routes"))
    == ["If the 1 point at risk is lost as well: 17 points, the higher rate."]
}

const mobility_loss = "Appealing could lose £30 a week for Getting around"

test "an appeal that could lose the award says so" {
  tab = case_at("Routes", case_with([(:walking, :d, :b), (:stairs, :a, :b)]))
  expect losses(tab)
    == ["If the 6 points at risk are lost as well: 4 points, no award.", mobility_loss]
  expect loss_reminders(tab) == [mobility_loss]
}

test "the warning stays whatever is ticked, even if a dispute would save the award" {
  tab = case_at("Routes", case_with([(:walking, :d, :c), (:stairs, :a, :c)]))
  expect losses(tab)
    == ["If the 3 points at risk are lost as well: 8 points, the lower rate.", mobility_loss]
  expect loss_reminders(tab) == [mobility_loss]
  tab.click(mobility_loss)
  tab.click("Dispute Using stairs")
  expect losses(tab)
    == ["If the 3 points at risk are lost as well: 6 points, no award.", mobility_loss]
  expect loss_reminders(tab) == [mobility_loss]
}

test "a part with no disputes is warned about once it would drop a rate" {
  tab = case_at("Routes", case_with([(:eating, :e, :e), (:medicines, :e, :e), (:washing, :b, :a)]))
  expect losses(tab) == ["If the 2 points at risk are lost as well: 16 points, the higher rate."]
  expect loss_reminders(tab) == []

  tab.visit("/?step=account&activity=medicines")
  tab.click("Good days: Needs someone’s help to take medicines")
  warning = "Appealing could lose £35 a week for Daily living"
  expect losses(tab)
    == ["If the 4 points at risk are lost as well: 14 points, the lower rate.", warning]
  expect loss_reminders(tab) == [warning]
}

test "the warning waits for all of a part's points, but not for the rest of its account" {
  var case = case_with([(:walking, :d, :b)])
  case.change_entry(:stairs, entry => entry.account.bad_days = none)
  tab = case_at("Routes", case)
  expect losses(tab).has(mobility_loss) and loss_reminders(tab) == [mobility_loss]

  case.change_entry(:stairs, entry => entry.awarded = none)
  other = case_at("Routes", case)
  expect losses(other) == [] and loss_reminders(other) == []
}

test "the points at risk are taken as all kept or all lost, on every screen" {
  tab = case_at("Findings", case_with([(:walking, :c, :a), (:stairs, :a, :c), (:journeys, :c, :a)]))
  expect tab.texts(css(".effect"))[7..] == ["At risk", "Can’t raise the award", "At risk"]
  expect read(tab, "Routes", ".at-worst, .on-documents p") == [
    "If the 11 points at risk are lost as well: 2 points, no award.",
    "On the documents alone: 11 points, the lower rate. Without the points at risk: 0 points, no award.",
  ]
  expect reminders(tab)[0] == mobility_loss
}
