import json

fn quote(id: Int, source: Source, words: Str = "Words") -> Statement {
  Statement { id, activity: :cooking, source, words, level: :c, when: :most_days }
}

fn two_letters() -> Evidence {
  var evidence = Evidence()
  evidence.put_document(Document { id: 70, title: "Doctor’s letter" })
  evidence.put_document(Document { id: 30, title: "Diary" })
  evidence.put_statement(quote(1, :document(70)))
  evidence.put_statement(quote(2, :document(30)))
  evidence.put_statement(quote(3, :claimant))
  evidence
}

test "removing a document removes its statements, and renumbers the exhibits" {
  var evidence = two_letters()
  expect evidence.exhibit_for(:document(30))?.label() == "E2"
  evidence.remove_document(70)
  expect evidence.statements.map(statement => statement.id) == [2, 3]
  expect evidence.exhibit_for(:document(30))?.label() == "E1"
}

test "a statement can't cite a document that has gone" {
  var evidence = two_letters()
  expect evidence.put_statement(quote(4, :document(99))) fails NoSuchDocument {}
}

test "putting a statement again corrects it where it is" {
  var evidence = two_letters()
  evidence.put_statement(quote(1, :adviser, words: "Corrected"))
  expect evidence.statements.map(statement => statement.words) == ["Corrected", "Words", "Words"]
}

test "saved evidence is refused if a statement's document is missing" {
  saved = json.encode(two_letters())
  expect json.try_decode<Evidence>(saved) == two_letters()
  expect json.try_decode<Evidence>(saved.replace(`"id":70`, `"id":71`)) is none
}

test "a document that's kept back has no number, and leaves no gap" {
  var evidence = two_letters()
  evidence.put_document(Document { ..evidence.documents[0], is_kept_back: true })
  diary = Exhibit { number: 1, document: evidence.documents[1] }
  expect evidence.exhibits() == [diary] and evidence.exhibit_for(:document(30)) == diary
  expect evidence.exhibit_for(:document(70)) is none
  expect evidence.statements.map(it => evidence.is_citable(it)) == [false, true, true]
}
