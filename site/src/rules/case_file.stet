// Reads and writes the copy of a case that's kept as a file.
import json { Json }
import ./blanks { shows_nothing }
import ./case { Case }

// Every field of a Case has a default, so without this wrapper any JSON object would open as one.
data CaseFile { appeal_case: Case }
CaseFile is Json { is_saved = true }

pub fn read_case(text: Str) -> Case? {
  claim if result is some(case) { is_legible(case) }

  case = (try json.try_decode<CaseFile>(text)).appeal_case
  if case.evidence.has_blanks() { none } else { case }
}

// It's none for a case that wouldn't open again.
pub fn write_case(case: Case) -> Text? {
  claim (result is not none) == is_legible(case)
  claim if result is some(text) { read_case(text) == case }

  if case.evidence.has_blanks() { none } else { json.encode(CaseFile { appeal_case: case }) }
}

spec fn is_legible(case: Case) -> Bool {
  (every document in case.evidence.documents { not shows_nothing(document.title) })
    and every statement in case.evidence.statements { not shows_nothing(statement.words) }
}
