// The third step: the documents that the claimant brought, and what every source says.
import icons { Icon }
import router
import unicode
import widgets/dialog
import ../desk
import ../parts/pieces { Pieces }
import ../parts/statement_form { Draft, StatementForm }
import ../parts/statements { Statements }
import ../rules/blanks { shows_nothing }
import ../rules/evidence { Document, Source }
import ../rules/phrases
import ../rules/scheme { Activity }
import ../rules/scoring
import ../rules/support

action ask_to_remove(document: Document) {
  skip if running

  opening = desk.opening
  count = desk.case.evidence.from_source(:document(document.id)).size
  detail = if count == 0 {
    ""
  } else {
    "Its {count.with_noun("statement", "statements")} will go too."
  }

  is_sure = await dialog.confirm(
    "Remove “{document.title}”?",
    detail: detail,
    accept: "Remove",
    is_destructive: true,
  )
  if is_sure { desk.remove(opening, :document(document.id)) }
}

// The question names the document, so it goes when its case does.
task drop_question {
  restart on desk.opening

  ask_to_remove.stop()
}

pub view EvidenceScreen() {
  var editing: Document? = none
  var writing: Draft? = none

  <Gaps/>
  <div class="row">
    <h2>"Documents from the claimant"</h2>
    <button class="end" on.click={@editing = Document { id: desk.new_id(), title: "" }}>
      <Icon name={icons.plus}/>"Add a document"
    </button>
  </div>
  if desk.case.evidence.documents.is_empty() {
    <p class="empty">
      "No documents yet. Add a doctor’s letter, a carer’s diary or anything else that the claimant brought."
    </p>
  }
  <div class="parts exhibits" tabindex="-1">
    for document in desk.case.evidence.documents {
      <DocumentCard
        document={document}
        on.correct={@editing = document}
        on.write={@writing = value}
      />
    }
  </div>
  <h2 class="later">"Other sources"</h2>
  <div class="parts">
    <SourceCard
      source={:claimant}
      title="The claimant’s own words"
      note="Quoted where they back a ground, but not supporting evidence."
      on.write={@writing = value}
    />
    <div class="stack">
      <SourceCard
        source={:assessor}
        title="The assessor’s report"
        note="Checked against the decision."
        on.write={@writing = value}
      />
      <SourceCard
        source={:adviser}
        title="Your own notes"
        note="Checked against the account."
        on.write={@writing = value}
      />
    </div>
  </div>
  if @editing is some(document) {
    <DocumentForm key={document.id} start={document} on.close={@editing = none}/>
  }
  if @writing is some(draft) {
    <StatementForm key={draft.id} start={draft} on.close={@writing = none}/>
  }
}

view Gaps() {
  live gaps = Activity.all.filter(
    activity => scoring.gain(desk.case, activity) > 0
      and not support.is_supported(desk.case, activity)
  )

  if @gaps.is_empty() { return }
  <p class="alert warning gaps">
    "No document yet backs the account of {phrases.activity_titles(@gaps)}."
  </p>
}

view DocumentCard(document: Document, on.correct, on.write: Draft) {
  date = document.date.map(phrases.long_date) else ""

  <article class="card stack" aria-label={document.title}>
    <div class="exhibit">
      match desk.case.evidence.exhibit_for(:document(document.id)) {
        some(exhibit) => <span class="stamp">{exhibit.label()}</span>
        none => <span class="stamp kept-back">"Kept back"</span>
      }
      <hgroup>
        <h3><Pieces pieces={[document.title]}/></h3>
        <p><Pieces pieces={phrases.separated([document.author, date], " · ")}/></p>
      </hgroup>
      <button
        class="icon ghost small"
        aria-label="Correct {document.title}"
        on.click={on.correct()}
      >
        <Icon name={icons.pencil}/>
      </button>
      <button
        class="icon ghost small"
        aria-label="Remove {document.title}"
        on.click={ask_to_remove(document)}
      >
        <Icon name={icons.trash_2}/>
      </button>
    </div>
    <Statements
      statements={desk.case.evidence.from_source(:document(document.id))}
      add_label="Add a statement from {document.title}"
      source={Source.document(document.id)}
      on.write={on.write(value)}
    />
  </article>
}

view SourceCard(source: Source, title: Str, note: Str, on.write: Draft) {
  <article class="card stack" aria-label={title}>
    <hgroup><h3>{title}</h3><p>{note}</p></hgroup>
    <Statements
      statements={desk.case.evidence.from_source(source)}
      add_label="Add a statement from {title}"
      source={source}
      on.write={on.write(value)}
    />
  </article>
}

view DocumentForm(start: Document, on.close) {
  var draft = start
  var is_untitled = false

  task keep_typing {
    run while @draft != start

    await router.ask_before_leaving("Leave without saving this document?")
  }

  // If another tab keeps this document back, saving a correction here mustn't quietly undo that.
  task follow_other_tabs {
    run while desk.case.evidence.is_kept_back(:document(start.id))

    @draft.is_kept_back = true
  }

  fn save() {
    document = Document {
      ..@draft,
      title: unicode.trim(@draft.title),
      author: unicode.trim(@draft.author),
    }

    @is_untitled = shows_nothing(document.title)
    if @is_untitled { return }
    desk.change(case => case.evidence.put_document(document))
    on.close()
  }

  <dialog.AlertDialog class="entry" aria-label="Document" on.close={on.close()}>
    <form on.submit={save()} on.input={@is_untitled = false}>
      <h2>"Document"</h2>
      <p class="muted">"Add only what the claimant supplied, since the appeal may quote it."</p>
      <label>"Title" <input dir="auto" value={edit @draft.title}/></label>
      <div class="field-pair">
        <label>"Author, if known" <input dir="auto" value={edit @draft.author}/></label>
        <label>"Date, if known" <input type="date" value={edit @draft.date}/></label>
      </div>
      <label>
        <input type="checkbox" checked={edit @draft.is_kept_back}/>
        "Keep back from the appeal"
      </label>
      if @is_untitled {
        <p class="alert danger" role="alert">"Give the document a title."</p>
      }
      <footer>
        <button type="button" on.click={on.close()}>"Cancel"</button>
        <button class="primary">"Save document"</button>
      </footer>
    </form>
  </dialog.AlertDialog>
}
