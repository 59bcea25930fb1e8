// The first step: who the claimant is, and the points that the decision gave.
import time
import ../calendar { calendar }
import ../desk
import ../edits
import ../rules/descriptions { describe }
import ../rules/phrases
import ../rules/scheme { Activity, Level, Part }
import ../rules/scoring

pub view DecisionScreen() {
  <Details/>
  <div class="parts">
    for part in Part.all { <PartPoints part={part}/> }
  </div>
}

view Details() {
  // The field has a var of its own, so that saving a half-typed year doesn't reset it.
  var decided_on = desk.case.decided_on

  task follow_other_tabs {
    restart on desk.case.decided_on

    @decided_on = desk.case.decided_on
  }

  fn save_date() {
    date = @decided_on
    desk.change(case => case.decided_on = date)
  }

  <div class="card details">
    <label>
      "Claimant’s name"
      <input
        autocomplete="off"
        dir="auto"
        value={desk.case.claimant}
        on.input={desk.change(case => case.claimant = copy value)}
      />
    </label>
    <label>
      "Reference"
      <input
        autocomplete="off"
        dir="auto"
        value={desk.case.reference}
        on.input={desk.change(case => case.reference = copy value)}
      />
    </label>
    <label>
      "Date of decision" <input type="date" value={edit @decided_on} on.change={save_date()}/>
    </label>
    if desk.case.deadline() is some(deadline) { <Deadline deadline={deadline}/> }
  </div>
}

view Deadline(deadline: time.Date) {
  live dates = calendar()

  days_left = time.days_between(@dates.today else return, deadline)
  date = phrases.long_date(deadline)

  <p class="deadline" class.danger={days_left < 0}>
    match days_left {
      0 => "The appeal is due today, {date}."
      1.. => "The appeal is due by {date}, in {days_left.with_noun("day", "days")}."
      else => "The appeal was due by {date}. Ask for more time when you send it."
    }
  </p>
}

view PartPoints(part: Part) {
  live blanks = part.activities().count(activity => desk.case.entry(activity).awarded is none)

  <section class="card stack" aria-label={part.title}>
    <hgroup>
      <h2>{part.title}</h2>
      <p>"Lower rate from {part.lower_at} points, higher rate from {part.higher_at}"</p>
    </hgroup>
    <div>
      for activity in part.activities() { <ActivityPoints activity={activity}/> }
    </div>
    <div class="row">
      <p class="part-total" role="status">
        if @blanks > 0 {
          "{@blanks.with_noun("activity", "activities")} still to enter"
        } else {
          total = scoring.awarded_total(desk.case, part)
          <strong>{phrases.points(total)}</strong>
          ": {phrases.the_rate(part.rate_for(total))}"
        }
      </p>
      // Both buttons stay in place, so that a double click on the first can't land on the second.
      <div class="row end">
        <button
          class="small"
          aria-label="The rest scored 0 in {part.title}"
          disabled={@blanks == 0}
          on.click={edits.award_nothing_for_the_rest(part)}
        >
          "The rest scored 0"
        </button>
        <button
          class="small ghost"
          aria-label="Clear {part.title}"
          disabled={@blanks == part.activities().size}
          on.click={edits.clear_awards(part)}
        >
          "Clear"
        </button>
      </div>
    </div>
  </section>
}

view ActivityPoints(activity: Activity) {
  live awarded = desk.case.entry(activity).awarded

  <div class="awarded-row">
    <div>
      <strong>{activity.title}</strong>
      <small>
        if @awarded is some(level) { {describe(activity, level)} } else { "Not entered" }
      </small>
    </div>
    <div class="choices" role="radiogroup" aria-label="Points for {activity.title}">
      for level in Level.all {
        <label data-tip={describe(activity, level)}>
          <input
            type="radio"
            name="awarded-{activity.name}"
            aria-label="{activity.title}, {phrases.points(activity.points(level))}"
            checked={@awarded == level}
            on.change={edits.award(activity, level)}
          />
          "{activity.points(level)}"
        </label>
      }
    </div>
  </div>
}
