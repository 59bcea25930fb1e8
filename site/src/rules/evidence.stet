// The documents and statements in a case.
import json { Json }
import time
import ./blanks { shows_nothing }
import ./scheme { Activity, Level }

// Something that the claimant brought, such as a doctor's letter or a carer's diary.
pub data Document {
  key id: Int,
  title: Text,
  author: Text = "",
  date: time.Date? = none,
  is_kept_back: Bool = false,
}

pub type Source = claimant | document(id: Int) | assessor | adviser

pub table When | phrase: Str {
  good_days    | "good days"
  bad_days     | "bad days"
  most_days    | "most days"
}

// The last three fields are the adviser's reading of the words: what they describe, on which days,
// and whether they say that trying alone would risk harm.
pub data Statement {
  key id: Int,
  activity: Activity,
  source: Source,
  words: Text,
  page: Text = "",
  level: Level,
  when: When,
  tells_of_risk: Bool = false,
}

pub type NoSuchDocument {}

pub type Evidence {
  pub readonly documents: List<Document>,
  pub readonly statements: List<Statement>,
}
  // No statement cites a document that isn't in the case.
  // allow(slow-guard): A case has a few dozen statements.
  claim every statement in @statements { has_source(@documents, statement.source) }
  // allow(slow-guard): A case has a few documents.
  claim every i in 0..@documents.size {
    every j in 0..i { @documents[i].id != @documents[j].id }
  }
  // allow(slow-guard): A case has a few dozen statements.
  claim every i in 0..@statements.size {
    every j in 0..i { @statements[i].id != @statements[j].id }
  }

pub Evidence is Json

pub fn Evidence.new() -> Evidence { Evidence { documents: [], statements: [] } }

fn has_source(documents: [Document], source: Source) -> Bool {
  :document(id) = source else return true
  documents.any(document => document.id == id)
}

pub table is_from_claimant(source: Source) -> Bool {
  :claimant or :document(_) => true
  :assessor or :adviser     => false
}

// Adds a document, or replaces the one that has its id.
pub fn Evidence.put_document(edit self, take document: Document) {
  claim @documents.has(old document) and @statements == old @statements
  claim every other in old @documents { other.id == (old document).id or @documents.has(other) }

  // A correction, such as keeping a document back, moves no document and changes no other.
  claim every at in 0..(old @documents).size {
    if (old @documents)[at].id == (old document).id {
      @documents.size == (old @documents).size and every i in 0..@documents.size {
        @documents[i] == if i == at { old document } else { (old @documents)[i] }
      }
    }
  }

  match @documents.find_where(other => other.id == document.id) {
    some(position) => @documents[position] = document
    none => @documents.push(document)
  }
}

// Removes a document, and the statements that were taken from it.
pub fn Evidence.remove_document(edit self, id: Int) {
  claim @statements == (old @statements).filter(statement => statement.source != :document(id))
  claim every other in old @documents { @documents.has(other) == (other.id != id) }

  position = @documents.find_where(document => document.id == id) else return
  @statements.retain(statement => statement.source != :document(id))
  _ = @documents.remove(position)
}

// Adds a statement, or replaces the one that has its id.
pub fn Evidence.put_statement(edit self, take statement: Statement) {
  claim succeeds == has_source(old @documents, old statement.source)
  claim if succeeds { @statements.has(old statement) } else { identical(self, old self) }
  claim every other in old @statements { other.id == (old statement).id or @statements.has(other) }
  claim @documents == old @documents

  if not has_source(@documents, statement.source) { fail NoSuchDocument {} }
  match @statements.find_where(other => other.id == statement.id) {
    some(position) => @statements[position] = statement
    none => @statements.push(statement)
  }
}

pub fn Evidence.remove_statement(edit self, id: Int) {
  claim every other in old @statements { @statements.has(other) == (other.id != id) }
  claim @documents == old @documents

  @statements.retain(statement => statement.id != id)
}

pub fn Evidence.about(self, activity: Activity) -> List<Statement> {
  @statements.filter(statement => statement.activity == activity)
}

pub fn Evidence.from_source(self, source: Source) -> List<Statement> {
  @statements.filter(statement => statement.source == source)
}

// The forms never save a blank title or blank words, but a case from a file may have held them.
pub fn Evidence.has_blanks(self) -> Bool {
  @documents.any(document => shows_nothing(document.title))
    or @statements.any(statement => shows_nothing(statement.words))
}

// Whether a source is a document that the claimant doesn't want sent.
pub fn Evidence.is_kept_back(self, source: Source) -> Bool {
  @documents.any(document => document.is_kept_back and source == :document(document.id))
}

// Whether a statement has words to quote, and any document that it's from has a title to cite and
// isn't kept back.
pub fn Evidence.is_citable(self, statement: Statement) -> Bool {
  not shows_nothing(statement.words) and not @documents.any(document => {
    statement.source == :document(document.id)
      and (document.is_kept_back or shows_nothing(document.title))
  })
}

// Documents are cited as E1, E2 and so on, in the order that they were added. One that's kept back
// isn't counted, since a gap would give it away.
pub data Exhibit { key number: Int, document: Document }

pub fn Exhibit.label(self) -> Text { "E{@number}" }

pub spec fn Evidence.not_kept_back(self) -> [Document] {
  @documents.filter(document => not document.is_kept_back)
}

pub fn Evidence.exhibits(self) -> List<Exhibit> {
  claim result.map(exhibit => exhibit.document) == @not_kept_back()
  claim every i in 0..result.size { result[i].number == i + 1 }

  // The letter's list has the numbers that its citations and the screens look up.
  claim every exhibit in result { @exhibit_for(:document(exhibit.document.id)) == exhibit }

  numbered = @documents.filter(document => not document.is_kept_back)
  List.filled_by(numbered.size, i => Exhibit { number: i + 1, document: numbered[i] })
}

// It's none for a source that isn't a document, or is kept back.
pub fn Evidence.exhibit_for(self, source: Source) -> Exhibit? {
  claim if result is some(exhibit) {
    source == :document(exhibit.document.id)
      and @not_kept_back().get(exhibit.number - 1) == exhibit.document
  }

  claim (result is not none)
    == (source is :document(_) and has_source(@documents, source) and not @is_kept_back(source))

  :document(id) = source else return none
  position = try @documents.find_where(document => document.id == id)
  if @documents[position].is_kept_back { return none }
  earlier = @documents[..position].count(document => not document.is_kept_back)
  proof filter_join(@documents[..position], @documents[position..], it => not it.is_kept_back)
  Exhibit { number: earlier + 1, document: @documents[position] }
}
