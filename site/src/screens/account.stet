// The second step: what the claimant can manage, one activity at a time.
import icons { Icon }
import router
import widgets/tabs
import ../desk
import ../edits
import ../parts/activity_icon { ActivityIcon }
import ../parts/flags { Flags }
import ../parts/standing { StandingBadge, Verdict }
import ../parts/statement_form { Draft, StatementForm }
import ../parts/statements { Statements }
import ../rules/account { Account, days_in_week, most_days, risky_days }
import ../rules/contradictions
import ../rules/descriptions { describe }
import ../rules/phrases
import ../rules/scheme { Activity, Level }

fn show(activity: Activity) { router.replace("?step=account&activity={activity.name}") }

fn go_on_to(activity: Activity) {
  show(activity)
  Window.focus("activity-title")
  Window.scroll_to("top")
}

pub view AccountScreen() {
  live activity = Activity.from_name(router.query("activity") else "") else :cooking

  <div class="interview">
    <tabs.Tabs
      id="activities"
      class="activity-tabs"
      aria-label="Activities"
      is_vertical={true}
      items={Activity.all}
      selected={@activity}
      on.select={show(value)}
    >
      view label(item) {
        <span class="row"><ActivityIcon activity={item}/>{item.title}</span> <StandingBadge
          activity={item}
        />
      }
    </tabs.Tabs>
    <tabs.Panel id="activities" class="card">
      <Interview key={@activity.name} activity={@activity}/>
    </tabs.Panel>
  </div>
}

view Interview(activity: Activity) {
  var writing: Draft? = none
  live flags = contradictions.flags_for(desk.case, activity)

  <div class="questions">
    <div class="row">
      <hgroup>
        <h2 id="activity-title" tabindex="-1">{activity.title}</h2><p>{activity.part.title}</p>
      </hgroup>
      if desk.case.entry(activity).account != (Account {}) {
        <button class="small ghost end" on.click={edits.tell(activity, it => it = Account {})}>
          "Clear answers"
        </button>
      }
    </div>
    <Week activity={activity}/>
    <Ladder activity={activity}/>
    if desk.case.entry(activity).account.bad_days != 0 { <Risk activity={activity}/> }
    <Verdict activity={activity}/>
    if not @flags.is_empty() { <Flags flags={@flags} shows_activity={false}/> }
    <h3>"Statements"</h3>
    <Statements
      statements={desk.case.evidence.about(activity)}
      add_label="Add a statement"
      activity={activity}
      on.write={@writing = value}
    />
    if Activity.all.get(Int(activity) + 1) is some(next) {
      <button class="onward" on.click={go_on_to(next)}>
        "On to {next.title.lower_ascii()}"
        <Icon name={icons.arrow_right}/>
      </button>
    }
  </div>
  if @writing is some(draft) {
    <StatementForm key={draft.id} start={draft} on.close={@writing = none}/>
  }
}

view Week(activity: Activity) {
  live bad_days = desk.case.entry(activity).account.bad_days

  <div class="week">
    <div class="question">
      <strong id="week-question">"How many days in a usual week are bad for this?"</strong>
      <div class="choices" role="radiogroup" aria-labelledby="week-question">
        for count in 0..=days_in_week {
          <label>
            <input
              type="radio"
              name="bad-days"
              aria-label={count.with_noun("bad day", "bad days")}
              checked={@bad_days == count}
              on.change={edits.tell(activity, it => it.bad_days = count)}
            />
            "{count}"
          </label>
        }
      </div>
    </div>
    if @bad_days is some(count) {
      <div class="days" aria-hidden="true">
        for day in 0..days_in_week {
          <span class.bad={day < count}>
            <Icon name={if day < count { icons.cloud_rain } else { icons.sun }}/>
          </span>
        }
      </div>
    }
  </div>
}

// The five descriptions, with a column of radio buttons for each kind of day.
view Ladder(activity: Activity) {
  live entry = desk.case.entry(activity)
  live account = @entry.account

  <div class="ladder" role="group" aria-label="Which description fits each kind of day?">
    <div class="rung heads">
      <strong>"Which description fits each kind of day?"</strong>
      <span><Icon name={icons.sun}/>"Good"</span>
      <span><Icon name={icons.cloud_rain}/>"Bad"</span>
    </div>
    for level in Level.all {
      words = describe(activity, level)
      <div class="rung" class.counts={@account.counted() == level}>
        <div>
          <span>"({level.name}) {words}"</span>
          <small>{phrases.points(activity.points(level))}</small>
          if @entry.awarded == level { <span class="badge">"Decision"</span> }
          if @account.counted() == level {
            <span class="badge primary">"Counts"</span>
          } else if @account.counted() is not none and @account.applies(level) {
            <span class="badge">"Also applies"</span>
          }
        </div>
        <label>
          <input
            type="radio"
            name="good-day"
            aria-label="Good days: {words}"
            disabled={@account.bad_days == days_in_week}
            checked={@account.on_good_days() == level}
            on.change={edits.tell(activity, it => it.good_day = level)}
          />
        </label>
        <label>
          <input
            type="radio"
            name="bad-day"
            aria-label="Bad days: {words}"
            disabled={@account.bad_days == 0}
            checked={@account.on_bad_days() == level}
            on.change={edits.tell(activity, it => it.bad_day = level)}
          />
        </label>
      </div>
    }
  </div>
}

view Risk(activity: Activity) {
  <div>
    <label>
      <input
        type="checkbox"
        checked={desk.case.entry(activity).account.is_risky}
        on.change={edits.tell(activity, it => it.is_risky = checked)}
      />
      "On a bad day, trying this alone would risk harm"
    </label>
    <small class="muted">
      "A description applies if it’s true on {most_days} days a week, or on {risky_days} bad days where there’s a risk of harm."
    </small>
  </div>
}
