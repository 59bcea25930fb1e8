// Follows a case that an earlier release left in the browser. test/crash.mjs adds crashes.
import json
import test_tabs { BrowserTab, TabStorageArea, css, open_blank_tab, open_tab }
import ./helpers { case_at, close_case, downloaded_letter, read, saved_copy, stored_text }
import ./rules/case { Case }
import ./rules/evidence { Document }
import ./rules/example { example_case }

with test_tabs

// The example, with its diary kept back.
fn rosa() -> Case {
  var case = example_case()
  case.evidence.put_document(Document { ..case.evidence.documents[1], is_kept_back: true })
  case
}

fn as_saved(case: Case, opening: Int = 7) -> Text {
  stored_text(json.encode(case), opening: opening)
}

fn open_after_earlier_release(text: Str, is_full: Bool = false) -> BrowserTab {
  tab = open_blank_tab()
  tab.store(:local, "appeal", text)
  tab.store(:local, "appeal.unread", "Rosa Whitlock's older case")
  tab.store(:local, "appeal.replaced", "Rosa Whitlock's newer case")
  tab.set_storage_full(is_full)
  tab.visit("/")
  tab
}

fn stores_rosa(tab: BrowserTab) -> Bool {
  TabStorageArea.all.any(area => {
    tab.stored_keys(area).any(key => (tab.stored(area, key) else "").contains("Rosa Whitlock"))
  })
}

fn expect_erasing_to_last(tab: BrowserTab) {
  expect stores_rosa(tab)
  close_case(tab)
  expect not stores_rosa(tab)
  tab.reload()
  expect tab.is_visible("Start a case") and not stores_rosa(tab)
}

test "an earlier release's case opens with the same letter, and can be changed and erased" {
  tab = open_after_earlier_release(as_saved(rosa()))
  expect tab.stored_keys(:local) == []
  expect read(tab, "Evidence", ".stamp") == ["E1", "Kept back", "E2"]
  letter = read(tab, "Appeal", ".letter")
  tab.click("Decision")
  tab.type("Reference", "R-2")
  tab.reload()
  expect tab.value("Reference") == "R-2"
  expect_erasing_to_last(tab)
  expect case_at("Appeal", rosa()).texts(css(".letter")) == letter
}

test "it stays where it is while there's no room to move it" {
  tab = open_after_earlier_release(as_saved(rosa()), is_full: true)
  expect tab.value("Claimant’s name") == "Rosa Whitlock"
  tab.set_storage_full(false)
  tab.type("Reference", "R-2")
  if each(true, false) {
    tab.reload()
    expect tab.value("Reference") == "R-2" and tab.stored_keys(:local) == []
  }

  expect_erasing_to_last(tab)
}

test "a tab that had no room goes on saving after an erasing, and the next load moves its case" {
  tab = open_after_earlier_release(as_saved(rosa()), is_full: true)
  tab.set_storage_full(false)
  close_case(tab)
  tab.click("Start a case")
  tab.type("Reference", "R-2")
  expect tab.stored_keys(:local) == ["appeal"]
  tab.reload()
  expect tab.value("Reference") == "R-2" and tab.stored_keys(:local) == []
}

test "an earlier case that can't be read is reported, and goes with the next erasing" {
  tab = open_after_earlier_release("Rosa Whitlock, damaged")
  expect tab.texts(css(".alert"))
    == ["The case that was saved in this browser couldn’t be read. Open a copy if you have one."]
  tab.click("Start a case")
  expect_erasing_to_last(tab)
}

test "a stale copy of the open case doesn't replace it, and is erased with it" {
  tab = open_after_earlier_release(as_saved(rosa()))
  tab.type("Reference", "R-2")
  tab.store(:local, "appeal", as_saved(rosa()))
  tab.store(:local, "appeal.unread", "Rosa Whitlock's older case")
  tab.reload()
  expect tab.value("Reference") == "R-2"
  expect_erasing_to_last(tab)
}

test "another case that an earlier release has since saved opens once this one is closed" {
  tab = open_after_earlier_release(as_saved(rosa()))
  tab.store(:local, "appeal", as_saved(Case { claimant: "Ivo Marsh" }, opening: 8))
  other = open_tab("/")
  expect other.value("Claimant’s name") == "Rosa Whitlock"
  close_case(tab)
  expect [tab, other].map(it => it.value("Claimant’s name")) == ["Ivo Marsh", "Ivo Marsh"]
  expect not stores_rosa(tab)
}

// The release at commit 1ea5852 wrote these in Chromium. They're the example, with "Care diary"
// kept back and the fallback for the stairs ticked.
const stored_then: Str = embed "golden/stored.json"
const copy_then: Str = embed "golden/appeal-case.json"
const letter_then: Str = embed "golden/grounds-of-appeal.txt"

test "a case that an earlier release stored gives the same copy and download, byte for byte" {
  tab = open_tab("/")
  tab.store(:unsent, "appeal", stored_then)
  tab.reload()
  expect saved_copy(tab) == copy_then
  expect downloaded_letter(tab) == letter_then
}
