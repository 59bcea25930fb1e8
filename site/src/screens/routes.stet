// The fifth step: choosing what to dispute, from the smallest sets that would raise the award.
import ../desk
import ../edits
import ../parts/dispute_box { DisputeBox, FallbackBox }
import ../parts/points_bar { BarKey, PointsBar }
import ../rules/activity_set { ActivitySet }
import ../rules/case { Case }
import ../rules/fallbacks
import ../rules/phrases { points, the_rate }
import ../rules/routes
import ../rules/scheme { Part, Rate, weekly_pay }
import ../rules/scoring
import ../rules/support

const routes_shown_at_first = 6

pub view RoutesScreen() {
  <BarKey/>
  for part in Part.all {
    <article class="card part" data-part={part.name} aria-label={part.title}>
      <h2>{part.title}</h2>
      if scoring.is_scored(desk.case, part) {
        <Outcome part={part}/>
        <Disputes part={part}/>
        <OnDocuments part={part}/>
        <Unsettled part={part}/>
        for rate in Rate.all if routes.is_open(desk.case, part, rate) {
          <RoutesTo part={part} rate={rate}/>
        }
      } else {
        <p class="muted">
          "First " <a href="?step=decision">"enter all of its points"</a> " from the decision."
        </p>
      }
    </article>
  }
}

view Outcome(part: Part) {
  live chosen = scoring.chosen(desk.case, part)

  before = scoring.awarded_total(desk.case, part)
  after = scoring.total_if_won(desk.case, part, @chosen)
  extra = weekly_pay(part, part.rate_for(after)) - weekly_pay(part, part.rate_for(before))

  <dl class="outcome" aria-live="polite">
    <div>
      <dt>"The decision"</dt><dd>{part.rate_for(before).title}</dd><dd>{points(before)}</dd>
    </div>
    <div class.better={extra > 0}>
      <dt>"If the ticked disputes succeed"</dt>
      <dd>{part.rate_for(after).title}</dd>
      <dd>{points(after)}</dd>
    </div>
    <div class.better={extra > 0}>
      <dt>"The difference"</dt>
      <dd>"£{extra} a week"</dd>
      <dd>"£{(extra * 52).with_commas()} a year"</dd>
    </div>
  </dl>
  <Losses part={part}/>
  <PointsBar
    case={desk.case}
    part={part}
    won={@chosen}
    marks={[Rate.lower, Rate.higher]}
    is_large={true}
  />
}

view Losses(part: Part) {
  at_risk = scoring.total_at_risk(desk.case, part)

  if at_risk == 0 { return }

  left = scoring.total_at_worst(desk.case, part, scoring.chosen(desk.case, part))
  verb = if at_risk == 1 { "is" } else { "are" }
  pounds = scoring.pay_at_risk(desk.case, part)

  <p class="at-worst" aria-live="polite">
    "If the {points(at_risk)} at risk {verb} lost as well: {points(left)}, {the_rate(part.rate_for(left))}."
  </p>
  if pounds > 0 {
    <p class="alert danger">{phrases.could_lose(part, pounds)}</p>
  }
}

view Disputes(part: Part) {
  live disputed = scoring.disputed(desk.case, part).members()

  if @disputed.is_empty() {
    <p class="muted">"Nothing in the account so far scores more than the decision did."</p>
    return
  }
  <div class="disputes" role="group" aria-label="Disputes in {part.title}">
    for activity in @disputed {
      <DisputeBox case={desk.case} activity={activity} on.tick={edits.set_argued(activity, value)}/>
    }
    if scoring.chosen(desk.case, part).size() < @disputed.size {
      <button
        class="small ghost"
        aria-label="Tick all in {part.title}"
        on.click={edits.argue_only(part, scoring.disputed(desk.case, part))}
      >
        "Tick all"
      </button>
    }
  </div>
}

view OnDocuments(part: Part) {
  live chosen = scoring.chosen(desk.case, part)
  live offered = @chosen.members().filter_map(activity => {
    fallbacks.fallback_for(desk.case, activity).map(level => (activity, level))
  })

  if support.count_unsupported(desk.case, @chosen) == 0 { return }
  <div class="on-documents">
    <p aria-live="polite">{what_documents_reach(desk.case, part)}</p>
    if not @offered.is_empty() {
      <div class="disputes" role="group" aria-label="Fallbacks in {part.title}">
        for (activity, level) in @offered key activity {
          <FallbackBox
            case={desk.case}
            activity={activity}
            level={level}
            on.tick={edits.tick_fallback(activity, value)}
          />
        }
      </div>
    }
  </div>
}

fn what_documents_reach(case: Case, part: Part) -> Text {
  chosen = scoring.chosen(case, part)
  total = fallbacks.total_on_documents(case, part, chosen, fallbacks.ticked(case))
  reached = "On the documents alone: {points(total)}, {the_rate(part.rate_for(total))}."
  if scoring.total_at_risk(case, part) == 0 { return reached }

  left = fallbacks.total_on_documents_at_worst(case, part, chosen)
  "{reached} Without the points at risk: {points(left)}, {the_rate(part.rate_for(left))}."
}

view Unsettled(part: Part) {
  live unsettled = scoring.unsettled(desk.case, part)

  if @unsettled.is_empty() { return }
  <p class="alert warning">
    "No description counts yet for {phrases.activity_titles(@unsettled)}, so there may be more routes, or more points at risk."
  </p>
}

view RoutesTo(part: Part, rate: Rate) {
  var shows_all = false
  live found = routes.routes_to(desk.case, part, rate)

  shown = if @shows_all { @found.size } else { min(@found.size, routes_shown_at_first) }
  needed = part.threshold(rate) - scoring.awarded_total(desk.case, part)

  <div class="routes" data-rate={rate.name}>
    if @found.is_empty() {
      best = scoring.total_if_won(desk.case, part, scoring.disputed(desk.case, part))
      <hgroup>
        if scoring.unsettled(desk.case, part).is_empty() {
          <h3>"No route to {the_rate(rate)}"</h3>
          <p>"It takes {points(part.threshold(rate))}, and the account reaches {best} at most."</p>
        } else {
          <h3>"No route yet to {the_rate(rate)}"</h3>
          <p>"It takes {points(part.threshold(rate))}, and the account reaches {best} so far."</p>
        }
      </hgroup>
    } else {
      <hgroup>
        <h3>"{@found.size.with_noun("route", "routes")} to {the_rate(rate)}"</h3>
        <p>
          "It takes {needed} more. A route is enough if the other findings stand, and has no dispute to spare."
        </p>
      </hgroup>
      <ol>
        for i, route in @found[..shown] key i { <Route part={part} rate={rate} route={route}/> }
      </ol>
      if @found.size > routes_shown_at_first {
        <button class="small" on.click={@shows_all = not @shows_all}>
          if @shows_all { "Show fewer" } else { "Show all {@found.size}" }
        </button>
      }
    }
  </div>
}

view Route(part: Part, rate: Rate, route: ActivitySet) {
  names = route.members().map(activity => activity.title).join(" + ")
  is_chosen = route == scoring.chosen(desk.case, part)

  <li class.chosen={is_chosen}>
    <div><strong>{names}</strong><small>{route_notes(desk.case, part, rate, route)}</small></div>
    <PointsBar case={desk.case} part={part} won={route} marks={[rate]}/>
    <button
      class="small"
      aria-label="Argue only {names}, for {the_rate(rate)}"
      aria-pressed={is_chosen}
      on.click={edits.argue_only(part, route)}
    >
      if is_chosen { "Chosen" } else { "Argue only this" }
    </button>
  </li>
}

fn route_notes(case: Case, part: Part, rate: Rate, route: ActivitySet) -> Text {
  unsupported = support.count_unsupported(case, route)
  var notes: List<Text> = [points(scoring.total_if_won(case, part, route))]
  notes.push(if unsupported == 0 { "fully backed" } else { "{unsupported} without evidence" })
  if routes.is_enough_on_fallbacks(case, part, rate, route) {
    notes.push("enough on its fallbacks")
  }

  if not routes.survives_losses(case, part, rate, route) {
    notes.push("falls short without the {points(scoring.total_at_risk(case, part))} at risk")
  }

  notes.join(" · ")
}
