// Draws a part's points as a bar: those awarded, then a block for each dispute that's won.
import ../rules/activity_set { ActivitySet }
import ../rules/case { Case }
import ../rules/phrases { points }
import ../rules/scheme { Part, Rate }
import ../rules/scoring
import ../rules/support
import ./activity_icon { ActivityIcon }

// All of a part's bars share one scale, with room for every dispute and the higher rate's label.
fn full_width(case: Case, part: Part) -> Int {
  max(scoring.total_if_won(case, part, scoring.disputed(case, part)), part.higher_at + 2)
}

// `marks` are the rates whose thresholds are drawn. Only a large bar names them.
pub view PointsBar(
  case: Case,
  part: Part,
  won: ActivitySet,
  marks: [Rate],
  is_large: Bool = false,
) {
  live percent_a_point = 100.0 / F64(full_width(case, part))

  awarded = scoring.awarded_total(case, part)
  total = scoring.total_if_won(case, part, won)

  <div
    class="bar"
    class.large={is_large}
    role="img"
    aria-label="{points(awarded)} awarded, and {total} with these disputes"
    style.background-size="{@percent_a_point}% 100%"
  >
    if awarded > 0 {
      <span class="block awarded" style.width="{F64(awarded) * @percent_a_point}%">
        "{awarded}" <span class="name">"awarded"</span>
      </span>
    }
    for activity in won.members() {
      gain = scoring.gain(case, activity)
      <span
        class="block"
        class.unsupported={not support.is_supported(case, activity)}
        style.width="{F64(gain) * @percent_a_point}%"
        data-tip={activity.title}
      >
        <ActivityIcon activity={activity}/>
        "+{gain}"
      </span>
    }
    for rate in marks {
      <span class="mark" style.left="{F64(part.threshold(rate)) * @percent_a_point}%">
        if is_large { <span>"{rate.title} " <b>"{part.threshold(rate)}"</b></span> }
      </span>
    }
  </div>
}

pub view BarKey() {
  <p class="key">
    <span><i class="awarded"></i>"Awarded"</span>
    <span><i></i>"Disputed, with evidence"</span>
    <span><i class="unsupported"></i>"Disputed, with no evidence"</span>
  </p>
}
