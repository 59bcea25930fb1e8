// Steps that many of the page's tests begin with.
import test_tabs { BrowserTab, open_tab }

pub fn blank_case() -> BrowserTab {
  tab = open_tab("/")
  tab.click("Start a case")
  tab
}

pub fn example_at(step: Str) -> BrowserTab {
  tab = open_tab("/")
  tab.click("Explore an example")
  tab.click(step)
  tab
}
