// Steps that many of the page's tests begin with.
import json
import test_tabs { BrowserTab, css, open_tab }
import time
import ./rules/account { Account }
import ./rules/case { Case, Entry }
import ./rules/scheme { Activity, Level }

pub fn blank_case() -> BrowserTab {
  tab = open_tab("/")
  tab.click("Start a case")
  tab
}

pub fn example_at(step: Str) -> BrowserTab {
  tab = open_tab("/")
  tab.click("Explore an example")
  tab.click(step)
  tab
}

pub fn case_at(step: Str, case: Case) -> BrowserTab {
  tab = open_tab("/")
  tab.store(:unsent, "appeal", "\{\"case\":{json.encode(case)}}")
  tab.click(step)
  tab
}

pub fn go(tab: BrowserTab, step: Str) { tab.click(css(".steps span", text: step)) }

pub fn read(tab: BrowserTab, step: Str, selector: Str) -> List<Text> {
  go(tab, step)
  tab.texts(css(selector))
}

// Each finding is an activity, what was awarded, and what the account has on every day. The rest
// have (a) in both. A test's clock starts on 1 March 2027, so the appeal is in time.
pub fn case_with(findings: [(Activity, Level, Level)]) -> Case {
  var case = Case { claimant: "Ivo Marsh", reference: "R-7", decided_on: time.Date.of(2027, 2, 20) }
  for (activity, awarded, told) in Activity.all.map(it => (it, Level.a, Level.a)) + findings {
    case.entries[activity] = Entry { awarded, account: Account { bad_days: 0, good_day: told } }
  }

  case
}
