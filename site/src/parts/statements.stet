// A list of statements, which can be added to, corrected and removed.
import icons { Icon }
import widgets/dialog
import ../desk
import ../rules/blanks { shows_nothing }
import ../rules/case { Case }
import ../rules/contradictions { contradictions_in }
import ../rules/evidence { Source, Statement, is_from_claimant }
import ../rules/fallbacks
import ../rules/phrases { source_name }
import ../rules/scheme { Activity, Level }
import ../rules/support
import ./pieces { Pieces }
import ./statement_form { Draft }

// Finding a fallback reads every statement, so it's done once for all the rows.
live fallback_levels =
  Map.of(Activity.all, activity => (activity, fallbacks.fallback_for(desk.case, activity)))

action ask_to_remove(statement: Statement) {
  skip if running

  opening = desk.opening
  is_sure = await dialog.confirm(
    "Remove this statement?",
    detail: "“{statement.words}”",
    accept: "Remove",
    is_destructive: true,
  )
  if is_sure { desk.remove(opening, :statement(statement.id)) }
}

// The question quotes the statement, so it goes when its case does.
task drop_question {
  restart on desk.opening

  ask_to_remove.stop()
}

// The list is either about one activity or from one source, and a new statement starts with that.
// The screen draws the form for `on.write`, so that it outlasts a list that another tab removes.
pub view Statements(
  statements: [Statement],
  add_label: Str,
  activity: Activity? = none,
  source: Source? = none,
  on.write: Draft,
) {
  <div class="statements" tabindex="-1">
    for statement in statements {
      heading: List<Text> = if activity is none {
        [statement.activity.title]
      } else {
        source_name(desk.case.evidence, statement.source)
      }
      <StatementRow
        statement={statement}
        heading={heading}
        on.correct={on.write(Draft.of(statement))}
      />
    }
    <button
      class="small"
      aria-label={add_label}
      on.click={on.write(Draft { id: desk.new_id(), activity, source })}
    >
      <Icon name={icons.plus}/>"Add a statement"
    </button>
  </div>
}

view StatementRow(statement: Statement, heading: [Text], on.correct) {
  <figure class="statement" class.outside={not is_from_claimant(statement.source)}>
    <blockquote>"“" <Pieces pieces={[statement.words]}/> "”"</blockquote>
    <figcaption>
      <strong>
        <Pieces pieces={heading}/>
        if not shows_nothing(statement.page) { ", page " <Pieces pieces={[statement.page]}/> }
      </strong>
      <span>"Fits ({statement.level.name}) on {statement.when.phrase}"</span>
      if statement.tells_of_risk { <span>"Says that trying alone would risk harm"</span> }
      for tag in tags(desk.case, statement, @fallback_levels[statement.activity]) {
        <span class="badge {tag.tone}">{tag.label}</span>
      }
    </figcaption>
    <div class="buttons">
      <button
        class="icon ghost small"
        aria-label="Correct “{statement.words}”"
        on.click={on.correct()}
      >
        <Icon name={icons.pencil}/>
      </button>
      <button
        class="icon ghost small"
        aria-label="Remove “{statement.words}”"
        on.click={ask_to_remove(statement)}
      >
        <Icon name={icons.trash_2}/>
      </button>
    </div>
  </figure>
}

table Tag       | label: Str                 | tone: Literal {
  backs         | "Backs the account"        | "success"
  fallback      | "Backs a fallback"         | "warning"
  omits_risk    | "Doesn’t mention the risk" | "warning"
  kept_back     | "Kept back"                | ""
  contradiction | "Contradiction"            | "danger"
  outside       | "Never in the appeal"      | ""
}

fn tags(case: Case, statement: Statement, fallback: Level?) -> List<Tag> {
  is_quotable = support.is_quotable(case, statement)
  omits_risk = statement.source is :document(_)
    and support.omits_the_risk(statement, case.entry(statement.activity).account)
  Tag.all.filter(tag => match tag {
    :backs => is_quotable and not omits_risk
    :fallback =>
      fallback is some(level) and fallbacks.fits(case, statement, statement.activity, level)
    :omits_risk => is_quotable and omits_risk
    :kept_back => case.evidence.is_kept_back(statement.source)
    :contradiction => not contradictions_in(case, statement).is_empty()
    :outside => not is_from_claimant(statement.source)
  })
}
