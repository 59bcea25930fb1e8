import ../rules/case { Case }
import ../rules/scheme { Activity }
import ../rules/scoring
import ./activity_icon { ActivityIcon }

// A checkbox that keeps a dispute in the appeal.
pub view DisputeBox(case: Case, activity: Activity, on.tick: Bool) {
  <label>
    <input
      type="checkbox"
      aria-label="Dispute {activity.title}"
      checked={not case.entry(activity).is_left_out}
      on.change={on.tick(checked)}
    />
    <ActivityIcon activity={activity}/>
    <span>"{activity.title} " <b>"+{scoring.gain(case, activity)}"</b></span>
  </label>
}
