// The frame of the page, and the choice of what goes in it.
import icons { Icon }
import router
import site
import widgets/dialog
import widgets/toasts
import widgets/tooltips
import ./case_files { CaseMenu, ExampleNotice }
import ./desk
import ./rules/evidence as evidence_rules
import ./screens/decision { DecisionScreen }
import ./screens/account { AccountScreen }
import ./screens/evidence { EvidenceScreen }
import ./screens/findings { FindingsScreen }
import ./screens/routes { RoutesScreen }
import ./screens/appeal { AppealScreen }
import ./screens/scheme_guide { SchemeButton }
import ./screens/welcome { Welcome }
import ./steps { NextStep, Step, StepLinks }

const config = site.Config { base: "./" }

// A case, a document or a statement is never lost without a yes. desk.save is proved to lose none,
// and desk.bring_forward to remove only what it has stored again.
claim never uses Storage.set except [desk.save, desk.remove, desk.erase, desk.bring_forward]
claim before desk.remove(_, _) { dialog.confirm returned true }
claim before desk.erase(_) { dialog.confirm returned true }
claim before evidence_rules.Evidence.remove_statement(_, _) { dialog.confirm returned true }
claim before evidence_rules.Evidence.remove_document(_, _) { dialog.confirm returned true }

view Page() {
  live step = Step.from_name(router.query("step") else "") else :decision

  <div class="shell" id="top">
    <header class="screen-only">
      <span class="brand"><Icon name={icons.scale}/>"Grounds"</span>
      if desk.has_case { <StepLinks current={@step}/> }
      <div class="row end">
        <SchemeButton/> if desk.has_case { <CaseMenu/> }
      </div>
    </header>
    if desk.has_case { <Form key={desk.opening} step={@step}/> } else { <Welcome/> }
    <dialog.ConfirmDialog/>
    <toasts.ToastList/>
    <tooltips.Tooltips/>
  </div>
}

view Form(step: Step) {
  // A keyboard or a screen reader starts each step at its heading.
  task focus_heading {
    restart on step

    Window.focus("step-title")
  }

  <title>"{step.heading} · Grounds"</title>
  <main class="flow">
    if desk.case.is_example { <ExampleNotice/> }
    <header class.screen-only={step == :appeal}>
      <hgroup><h1 id="step-title" tabindex="-1">{step.heading}</h1><p>{step.intro}</p></hgroup>
    </header>
    match step {
      :decision => <DecisionScreen/>
      :account => <AccountScreen/>
      :evidence => <EvidenceScreen/>
      :findings => <FindingsScreen/>
      :routes => <RoutesScreen/>
      :appeal => <AppealScreen/>
    }
    <NextStep current={step}/>
  </main>
}
