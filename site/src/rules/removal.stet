// What a change to the open case may lose. desk.stet is proved to keep to this whenever it saves,
// short of erasing the whole case.
import ./case { Case }

// What the adviser has been asked about, and has agreed to lose.
pub type Removal = statement(id: Int) | document(id: Int)

// The case is still there. So is every document and statement, if perhaps corrected, unless it's
// what was removed. A document takes its statements with it.
pub spec fn loses_only(removal: Removal?, before: Case?, after: Case?) -> Bool {
  was = before else return true
  now = after else return false
  (every document in was.evidence.documents {
    removal == :document(document.id) or now.evidence.documents.any(it => it.id == document.id)
  })
    and every statement in was.evidence.statements {
      removal == :statement(statement.id)
        or (statement.source is :document(id) and removal == :document(id))
        or now.evidence.statements.any(it => it.id == statement.id)
    }
}
