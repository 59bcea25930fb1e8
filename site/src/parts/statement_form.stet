// The dialog that adds or corrects a statement.
import router
import unicode
import widgets/dialog
import ../desk
import ../rules/blanks { shows_nothing }
import ../rules/descriptions { describe }
import ../rules/evidence { Evidence, Source, Statement, When, is_from_claimant }
import ../rules/phrases { source_name }
import ../rules/scheme { Activity, Level }

// A new statement starts with nothing chosen, so that a default can't put words in anyone's mouth.
pub data Draft {
  id: Int,
  activity: Activity? = none,
  source: Source? = none,
  words: Text = "",
  page: Text = "",
  level: Level? = none,
  when: When? = none,
  tells_of_risk: Bool = false,
}

pub fn Draft.of(statement: Statement) -> Draft {
  Statement { id, activity, source, words, page, level, when, tells_of_risk } = statement
  Draft { id, activity, source, words, page, level, when, tells_of_risk }
}

type Missing { message: Text }

fn Draft.finish(self) -> Statement {
  source = @source else fail Missing { message: "Choose who said it." }
  words = unicode.trim(@words)
  if shows_nothing(words) { fail Missing { message: "Enter the words that were said." } }
  Statement {
    id: @id,
    source,
    words,
    page: if source is :document(_) { unicode.trim(@page) } else { "" },
    activity: @activity else fail Missing { message: "Choose the activity." },
    when: @when else fail Missing { message: "Choose which days it’s about." },
    level: @level else fail Missing { message: "Choose the description that it fits." },
    tells_of_risk: @tells_of_risk,
  }
}

fn sources(evidence: Evidence) -> List<Source> {
  documents = evidence.documents.map(document => Source.document(document.id))
  [Source.claimant] + documents + [Source.assessor, Source.adviser]
}

fn option_value(source: Source) -> Text {
  match source {
    :claimant => "claimant"
    :assessor => "assessor"
    :adviser => "adviser"
    :document(id) => "document-{id}"
  }
}

pub view StatementForm(start: Draft, on.close) {
  var draft = start
  var problem: Text? = none

  task keep_typing {
    run while @draft != start

    await router.ask_before_leaving("Leave without saving this statement?")
  }

  fn save() {
    statement = @draft.finish() catch missing {
      @problem = missing.message
      return
    }

    desk.change(case => case.evidence.put_statement(statement)) catch _ {
      (@draft.source, @problem) = (none, "That document has been removed. Choose another source.")
      return
    }

    on.close()
  }

  <dialog.AlertDialog class="entry" aria-label="Statement" on.close={on.close()}>
    <form on.submit={save()} on.input={@problem = none}>
      <h2>"Statement"</h2>
      <SourceFields draft={edit @draft}/>
      <label>
        "Exact words" <textarea dir="auto" rows="3" value={edit @draft.words}></textarea>
      </label>
      <MeaningFields draft={edit @draft}/>
      if @problem is some(message) { <p class="alert danger" role="alert">{message}</p> }
      <footer>
        <button type="button" on.click={on.close()}>"Cancel"</button>
        <button class="primary">"Save statement"</button>
      </footer>
    </form>
  </dialog.AlertDialog>
}

view SourceFields(edit draft: Draft) {
  live choices = sources(desk.case.evidence)

  <div class="field-pair">
    <label>
      "Who said it"
      <select
        value={@choices.first_where(source => source == @draft.source).map(option_value) else ""}
        on.change={@draft.source = @choices.first_where(source => option_value(source) == value)}
      >
        <option value="">"Choose…"</option>
        for source in @choices key option_value(source) {
          <option value={option_value(source)}>
            {source_name(desk.case.evidence, source).join("")}
          </option>
        }
      </select>
    </label>
    if @draft.source is some(:document(_)) {
      <label>"Page, if known" <input dir="auto" value={edit @draft.page}/></label>
    }
  </div>
  if @draft.source is some(source) and not is_from_claimant(source) {
    <p class="alert">
      "The claimant didn’t supply this, so it’s checked for contradictions but never goes in the appeal."
    </p>
  }
}

view MeaningFields(edit draft: Draft) {
  <div class="field-pair">
    <label>
      "Activity"
      // A description belongs to its activity, so it has to be chosen again.
      <select value={edit @draft.activity} on.change={@draft.level = none}>
        <option value="">"Choose…"</option>
        for activity in Activity.all { <option value={activity.name}>{activity.title}</option> }
      </select>
    </label>
    <label>
      "Which days"
      <select value={edit @draft.when}>
        <option value="">"Choose…"</option>
        for when in When.all { <option value={when.name}>"On {when.phrase}"</option> }
      </select>
    </label>
  </div>
  <label>
    "Description that it fits"
    <select value={edit @draft.level} disabled={@draft.activity is none}>
      <option value="">"Choose…"</option>
      if @draft.activity is some(activity) {
        for level in Level.all {
          <option value={level.name}>"({level.name}) {describe(activity, level)}"</option>
        }
      }
    </select>
  </label>
  <label>
    <input type="checkbox" checked={edit @draft.tells_of_risk}/>
    "Says that trying alone would risk harm"
  </label>
}
