// What the page shows while no case is open.
import locale
import uploads
import ../case_files
import ../desk
import ../parts/dispute_box { DisputeBox }
import ../parts/points_bar { BarKey, PointsBar }
import ../rules/case { Case }
import ../rules/example { example_case }
import ../rules/phrases { points, the_rate }
import ../rules/scheme { Part, Rate }
import ../rules/scoring

fn open_example() {
  case_files.start(example_case(decided_on: locale.local_date(Clock.now())?.plus_days(-12)))
}

pub view Welcome() {
  <title>"Grounds: a disability benefit appeal form"</title>
  <main class="flow">
    if desk.is_unreadable {
      <p class="alert danger">
        "The case that was saved in this browser couldn’t be read. Open a copy if you have one."
      </p>
    }
    <div class="hero"><Pitch/><Demo/></div>
    <ol class="stages">
      <li>
        <h2>"Listen"</h2>
        <p>
          "Enter the points awarded, what the claimant manages on good and bad days, and the statements that back it up."
        </p>
      </li>
      <li>
        <h2>"Compare"</h2>
        <p>
          "See which description counts, what contradicts what, and the smallest sets of disputes that reach a higher rate."
        </p>
      </li>
      <li>
        <h2>"Appeal"</h2>
        <p>
          "Print numbered grounds that cite the evidence. They use only what the claimant supplied, and any that lacks evidence is marked."
        </p>
      </li>
    </ol>
  </main>
}

view Pitch() {
  <div class="pitch">
    <p class="kicker">"A disability benefit appeal form for advisers"</p>
    <h1>"Find the disputes that change the award"</h1>
    <div class="row">
      <button class="primary" on.click={case_files.start(Case {})}>"Start a case"</button>
      <button on.click={open_example()}>"Explore an example"</button>
      <uploads.FileButton
        class="ghost"
        accept=".json"
        multiple={false}
        on.files={for file in value { case_files.open_file(file) }}
      >
        "Open a saved copy"
      </uploads.FileButton>
    </div>
    <p class="muted">
      "The scheme is invented. What you enter stays in this browser until you close the case, and is sent nowhere."
    </p>
  </div>
}

// The example's daily living points, to play with. Nothing here is saved.
view Demo() {
  var sample = example_case()
  live won = scoring.chosen(@sample, :living)
  live total = scoring.total_if_won(@sample, :living, @won)

  <div class="card demo">
    <hgroup>
      <p>
        "Rosa was given {points(scoring.awarded_total(@sample, :living))}, and no award. With these disputes she’d have"
      </p>
      <h2 aria-live="polite">"{points(@total)}: {the_rate(Part.living.rate_for(@total))}"</h2>
    </hgroup>
    <PointsBar
      case={@sample}
      part={:living}
      won={@won}
      marks={[Rate.lower, Rate.higher]}
      is_large={true}
    />
    <div class="disputes">
      for activity in scoring.disputed(@sample, :living).members() {
        <DisputeBox
          case={@sample}
          activity={activity}
          on.tick={@sample.change_entry(activity, entry => entry.is_left_out = not value)}
        />
      }
    </div>
    <BarKey/>
  </div>
}
