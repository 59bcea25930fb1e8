// The invented scheme's rules and points, for the adviser to look up at any step.
import fields
import icons { Icon }
import extra/data_table
import widgets/dialog
import ../rules/account { most_days, risky_days }
import ../rules/case { days_to_appeal }
import ../rules/descriptions { describe }
import ../rules/scheme { Activity, Level, Part, scheme_name, weekly_pay }

data Row { activity: Activity }
Row is fields.Fields

pub view SchemeButton() {
  var is_open = false

  <button class="ghost" on.click={@is_open = true}><Icon name={icons.book_open}/>"Scheme"</button>
  if @is_open {
    <dialog.Dialog class="guide" aria-label={scheme_name} on.close={@is_open = false}>
      <div class="row">
        <h2>{scheme_name}</h2>
        <button class="icon ghost end" aria-label="Close" on.click={@is_open = false}>
          <Icon name={icons.x}/>
        </button>
      </div>
      <Rules/>
      for part in Part.all { <PartTable part={part}/> }
    </dialog.Dialog>
  }
}

view Rules() {
  <p>"This scheme is invented. It isn’t the law anywhere, and this form isn’t legal advice."</p>
  <ol>
    <li>"A description applies if it’s true on at least {most_days} days in 7."</li>
    <li>
      "A bad day’s description also applies from {risky_days} bad days a week, if trying alone would risk harm."
    </li>
    <li>"Only the highest description that applies counts for each activity."</li>
    <li>"Each part’s points are added up and paid separately."</li>
    <li>"An appeal is due within {days_to_appeal} days of the decision."</li>
  </ol>
}

view PartTable(part: Part) {
  live columns = [data_table.column("activity", "Activity", sortable: false)] + Level.all.map(
    level => data_table.column(level.name, "({level.name})", sortable: false, has_data: false)
  )
  live table = data_table.table(
    part.activities().map(activity => Row { activity }),
    row => row.activity.name,
    @columns,
  )

  <hgroup>
    <h3>{part.title}</h3>
    <p>
      "{part.lower_at} points for £{weekly_pay(part, :lower)} a week, or {part.higher_at} for £{weekly_pay(part, :higher)}"
    </p>
  </hgroup>
  <data_table.Table table={@table} label="Points for {part.title}">
    view cell(row, field) {
      if Level.from_name(field) is some(level) {
        <span class="cell">
          <b>"{row.activity.points(level)} "</b> {describe(row.activity, level)}
        </span>
      } else {
        <strong>{row.activity.title}</strong>
      }
    }
  </data_table.Table>
}
