import ../rules/case { Case }
import ../rules/fallbacks
import ../rules/scheme { Activity, Level }
import ../rules/scoring
import ./activity_icon { ActivityIcon }

// A checkbox that keeps a dispute in the appeal.
pub view DisputeBox(case: Case, activity: Activity, on.tick: Bool) {
  <label>
    <input
      type="checkbox"
      aria-label="Dispute {activity.title}"
      checked={not case.entry(activity).is_left_out}
      on.change={on.tick(checked)}
    />
    <ActivityIcon activity={activity}/>
    <span>"{activity.title} " <b>"+{scoring.gain(case, activity)}"</b></span>
  </label>
}

// A checkbox that also argues a dispute's fallback.
pub view FallbackBox(case: Case, activity: Activity, level: Level, on.tick: Bool) {
  gain = fallbacks.gain_at(case, activity, level)

  <label class="fallback">
    <input
      type="checkbox"
      checked={case.entry(activity).is_fallback_ticked}
      on.change={on.tick(checked)}
    />
    <span>"Also argue {activity.title} ({level.name}), " <b>"+{gain}"</b></span>
  </label>
}
