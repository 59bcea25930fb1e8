// Checks that right-to-left text is set apart wherever it's drawn, so that it has its own
// direction. test/direction.mjs measures the result.
import test_tabs { css }
import ./helpers { case_at }
import ./rules/case { Case }
import ./rules/evidence { Document, Statement }
import ./rules/example { example_case }
import ./rules/scheme { Activity }
import ./steps { Step }

with test_tabs

const name = "ليلى منصور"
const reference = "ملف 77-A"
const title = "تقرير MRI طبي"
const author = "أحمد حسن"
const words = "لا أستطيع بعد Methotrexate يومين."
const page = "ב-12"

// The example in Arabic and Hebrew, with a fallback, a document that's kept back, and a statement
// for each contradiction that quotes one.
fn right_to_left_case() -> Case {
  var case = Case { ..example_case(), claimant: name, reference }
  for at, document in copy case.evidence.documents {
    case.evidence.put_document(Document { ..document, title, author, is_kept_back: at == 1 })
  }

  for statement in copy case.evidence.statements {
    case.evidence.put_statement(Statement { ..statement, words, page, tells_of_risk: true })
  }

  case.change_entry(:stairs, entry => entry.is_fallback_ticked = true)
  case.change_entry(:walking, entry => entry.account.bad_days = 3)
  case
}

test "on every screen, each right-to-left text is alone in its own <bdi>" {
  tab = case_at("Decision", right_to_left_case())
  addresses = Step.all.map(step => "/?step={step.name}")
    + Activity.all.map(activity => "/?step=account&activity={activity.name}")
  var seen = Set<Text>()
  for address in addresses {
    tab.visit(address)
    shown = tab.texts(css("main"))[0]
    for text in [name, reference, title, author, words, page] {
      times = shown.split_text(text).list().size - 1
      expect (address, tab.texts(css("bdi")).count(it => it == text)) == (address, times)
      if times > 0 { seen.add(text) }
    }
  }

  expect seen.size == 6
}
