// The form's steps. Each is in the address's query, so that any host of plain files can serve them.
import icons { Icon }

pub table Step | label: Str | heading: Str               | intro: Str {
  decision     | "Decision" | "The decision"             | "Copy the points from the decision letter, one activity at a time."
  account      | "Account"  | "The claimant’s account"   | "Record only what the claimant tells you. Leave the rest unanswered."
  evidence     | "Evidence" | "The evidence"             | "List the documents, and copy out the passages that bear on each difficulty."
  findings     | "Findings" | "Where they differ"        | "Each finding of the decision, beside the description that counts on the account."
  routes       | "Routes"   | "Routes to a higher award" | "Tick the disputes to argue, or choose one of the smallest sets that would be enough."
  appeal       | "Appeal"   | "The appeal"               | "Numbered grounds, written only from what the claimant supplied."
}

pub view StepLinks(current: Step) {
  <nav class="steps" aria-label="Steps">
    for step in Step.all {
      <a href="?step={step.name}" aria-current={if step == current { "page" }}>
        <span class="step-number" aria-hidden="true">"{Int(step) + 1}"</span>
        <span>{step.label}</span>
      </a>
    }
  </nav>
}

pub view NextStep(current: Step) {
  next = Step.all.get(Int(current) + 1) else return

  <footer class="next-step screen-only">
    <a class="button primary" href="?step={next.name}">
      "Next: {next.label}" <Icon name={icons.arrow_right}/>
    </a>
  </footer>
}
