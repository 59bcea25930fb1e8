// The fourth step: the decision beside the account, and whatever doesn't fit together.
import fields
import extra/data_table
import ../desk
import ../parts/flags { Flags }
import ../rules/case { Case }
import ../rules/contradictions
import ../rules/descriptions { describe }
import ../rules/effects { effect }
import ../rules/fallbacks
import ../rules/scheme { Activity, Level }
import ../rules/scoring
import ../rules/support

data Row { activity: Activity, title: Text, change: Int, evidence: Text, effect: Text }
Row is fields.Fields

fn row_for(case: Case, activity: Activity) -> Row {
  gain = scoring.gain(case, activity)
  Row {
    activity,
    title: activity.title,
    change: gain - scoring.at_risk(case, activity),
    evidence: if gain == 0 {
      ""
    } else if support.is_supported(case, activity) {
      "Backed"
    } else if fallbacks.fallback_for(case, activity) is some(level) {
      "Backs only ({level.name})"
    } else {
      "No evidence"
    },
    effect: effect(case, activity).label,
  }
}

pub view FindingsScreen() {
  live flags = contradictions.all_flags(desk.case)
  live unchecked = contradictions.count_unchecked(desk.case)

  <Comparison/>
  <h2 class="later">
    if @flags.is_empty() {
      "No contradictions"
    } else {
      {@flags.size.with_noun("contradiction", "contradictions")}
    }
  </h2>
  if @unchecked > 0 {
    <p class="muted">
      "{@unchecked.with_noun("statement", "statements")} can’t be checked until more of the account or the decision is entered."
    </p>
  } else if @flags.is_empty() {
    <p class="muted">"Nothing that’s been entered so far conflicts with anything else."</p>
  }
  if not @flags.is_empty() { <Flags flags={@flags}/> }
}

view Comparison() {
  live rows = Activity.all.map(activity => row_for(desk.case, activity))
  live columns = [
    data_table.column("title", "Activity"),
    data_table.column("decision", "The decision", sortable: false, has_data: false),
    data_table.column("account", "The account", sortable: false, has_data: false),
    data_table.column("change", "Change", numeric: true),
    data_table.column("evidence", "Evidence"),
    data_table.column("effect", "Finding"),
  ]
  live table = data_table.table(@rows, row => row.activity.name, @columns)

  <div class="card comparison">
    <data_table.Table table={@table} label="The decision and the account">
      view cell(row, field) { <Cell row={row} field={field}/> }
    </data_table.Table>
  </div>
}

view Cell(row: Row, field: Str) {
  entry = desk.case.entry(row.activity)

  match field {
    "title" => <a href="?step=account&activity={row.activity.name}">{row.title}</a>
    "decision" => <Description activity={row.activity} level={entry.awarded}/>
    "account" => <Description activity={row.activity} level={entry.account.counted()}/>
    "change" => if row.change > 0 {
      <b class="gain">"+{row.change}"</b>
    } else if row.change < 0 {
      <b class="danger">"−{-row.change}"</b>
    }
    "evidence" => if not row.evidence.is_empty() {
      <span
        class="badge"
        class.success={support.is_supported(desk.case, row.activity)}
        class.warning={not support.is_supported(desk.case, row.activity)}
      >
        {row.evidence}
      </span>
    }
    else => <span class="effect" class.muted={row.change == 0}>{row.effect}</span>
  }
}

view Description(activity: Activity, level: Level?) {
  if level is some(found) {
    <span class="description">
      <b>"{activity.points(found)}"</b> <span>{describe(activity, found)}</span>
    </span>
  } else {
    <span class="muted">"Not known"</span>
  }
}
