import test_tabs { BrowserTab, css, open_tab }
import ./helpers { blank_case, example_at }

with test_tabs

fn close_case(tab: BrowserTab) {
  tab.click("Case")
  tab.click("Close this case…")
  tab.click("Close and erase")
}

fn choose_file(tab: BrowserTab, contents: [u8]) {
  tab.add_file("case.json", "application/json", contents)
  tab.type(css("input[type=file]"), "case.json")
}

test "a saved copy opens as the same appeal, in another browser" {
  tab = example_at("Routes")
  tab.click("Dispute Cooking")
  tab.click("Appeal")
  tab.click("Case")
  tab.click("Save a copy")

  other = open_tab("/", browser: "colleague")
  choose_file(other, tab.downloads()[0].body)
  other.click("Appeal")
  expect other.texts(css(".letter h3"))[1] == "Ground 1: Eating and drinking"
  expect other.texts(css(".letter")) == tab.texts(css(".letter"))
}

test "a file that isn't a sound case is refused" {
  tab = open_tab("/")
  choose_file(
    tab,
    each(
      `{}`,
      `not JSON`,
      `{"appeal_case":{"entries":[["cooking",{"account":{"bad_days":8}}]]}}`,
    ).bytes,
  )
  expect tab.is_visible("That file isn’t a case saved from this form, or it’s damaged.")
  expect tab.is_visible("Start a case")
}

test "closing a case asks first, and leaves nothing of it in the browser" {
  tab = example_at("Decision")
  tab.click("Close the example")
  tab.click("Cancel")
  expect (tab.stored(:local, "appeal") else "").contains("Rosa")
  tab.store(:local, "appeal.unread", "Rosa's older case")

  close_case(tab)
  expect tab.stored_keys(:local).all(key => not (tab.stored(:local, key) else "").contains("Rosa"))
  tab.click("Start a case")
  expect tab.value("Claimant’s name") == "" and not tab.is_visible("Close the example")
}

test "a half-written statement can't slip into the next claimant's case" {
  tab = example_at("Account")
  tab.click("Add a statement")
  tab.type("Exact words", "Rosa’s words")

  other = open_tab("/")
  close_case(other)
  other.click("Start a case")
  expect not tab.is_visible("Save statement")
}

test "a question about closing one case can't erase the next" {
  tab = blank_case()
  tab.click("Case")
  tab.click("Close this case…")

  other = open_tab("/")
  close_case(other)
  other.click("Explore an example")
  tab.click("Close and erase")
  expect other.value("Claimant’s name") == "Rosa Whitlock"
}

test "two tabs can work on the same case" {
  tab = blank_case()
  other = open_tab("/")
  tab.click("Walking, 6 points")
  other.click("Using stairs, 1 point")
  tab.click("Making journeys, 2 points")
  expect other.texts(css(".part-total"))[1] == "9 points: the lower rate"
}

test "a saved case that can't be read is reported" {
  tab = open_tab("/")
  tab.store(:local, "appeal", "damaged")
  tab.reload()
  expect tab.is_visible(
    "The case that was saved in this browser couldn’t be read. Open a copy if you have one."
  )
}
