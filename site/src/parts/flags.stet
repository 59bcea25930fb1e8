// Explains each contradiction, and what the adviser can do about it.
import icons { Icon }
import ../desk
import ../rules/case { Case }
import ../rules/contradictions { Flag }
import ../rules/evidence { Statement }
import ../rules/phrases { description, points, source_name }
import ../rules/scheme { Activity, Level }
import ./pieces { Pieces }

data Explanation { title: Text, detail: List<Text>, advice: Text }

fn explain(case: Case, flag: Flag) -> Explanation {
  activity = flag.activity
  match flag.contradiction {
    :back_to_front => Explanation {
      title: "The good days sound harder than the bad days",
      detail: ["No description counts until this is put right."],
      advice: "Ask the claimant again.",
    }
    :over_awarded(count) => Explanation {
      title: "The decision gave more than the account describes",
      detail: ["A tribunal can look at the whole award, and could take away {points(count)}."],
      advice: "Warn the claimant, and prefer a route with points to spare.",
    }
    :milder(statement, told) => Explanation {
      title: "A statement describes less difficulty than the account",
      detail: reading(case, statement) + [", but the account has {description(activity, told)}."],
      advice: "Ask whether things have changed, or whether it was about a different day.",
    }
    :harsher(statement, told) => Explanation {
      title: "A statement describes more difficulty than the account",
      detail: reading(case, statement) + [", but the account has {description(activity, told)}."],
      advice: "Ask whether the claimant is playing it down.",
    }
    :assessor_saw_more(statement, awarded) => Explanation {
      title: "The assessor recorded more than the decision gave",
      detail: reading(case, statement)
        + [", but the decision found {description(activity, awarded)}."],
      advice: "Raise it at the hearing. The claimant didn’t supply it, so it isn’t in the letter.",
    }
    :untold_risk(statement) => Explanation {
      title: "A statement tells of a risk that the account doesn’t",
      detail: quoted(case, statement) + [
        " That says that trying alone would risk harm, but the account’s box for that is unticked.",
      ],
      advice: "Ask the claimant whether trying this alone on a bad day would risk harm.",
    }
    :like_activity_is_easy(other, told, when) => Explanation {
      title: "Two answers are hard to square",
      detail: [
        "On {when.phrase} the account has {description(activity, told)}, and yet {description(other, :a)}.",
      ],
      advice: "Ask how the claimant manages “{other.title}”.",
    }
  }
}

fn reading(case: Case, statement: Statement) -> List<Text> {
  quoted(case, statement) + [" That fits ({statement.level.name}) on {statement.when.phrase}"]
}

fn quoted(case: Case, statement: Statement) -> List<Text> {
  source_name(case.evidence, statement.source) + [": “", statement.words, "”"]
}

pub view Flags(flags: [Flag], shows_activity: Bool = true) {
  <ul class="flags">
    for i, flag in flags key i {
      explanation = explain(desk.case, flag)
      is_helpful = flag.contradiction is :assessor_saw_more(_, _)
      <li class.helpful={is_helpful}>
        <Icon name={if is_helpful { icons.lightbulb } else { icons.triangle_alert }}/>
        <div>
          if shows_activity {
            <a href="?step=account&activity={flag.activity.name}">{flag.activity.title}</a>
          }
          <strong>{explanation.title}</strong>
          <span class="detail"><Pieces pieces={explanation.detail}/></span>
          <span class="muted">{explanation.advice}</span>
        </div>
      </li>
    }
  </ul>
}
