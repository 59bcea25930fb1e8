// Saving the open case as a file, opening such a file, and closing the case.
import browser
import icons { Icon }
import router
import widgets/dialog
import widgets/menus
import widgets/toasts
import ./desk
import ./rules/case { Case }
import ./rules/case_file { read_case, write_case }

pub fn start(case: Case) {
  desk.open(case)
  router.replace("?step=decision")
}

pub action open_file(file: File) {
  skip if running

  text = await Files.read_text(file) else ""
  match read_case(text) {
    some(case) => start(case)
    none =>
      toasts.show("That file isn’t a case saved from this form, or it’s damaged.", kind: :error)
  }
}

fn save_copy() {
  match write_case(desk.case) {
    some(text) => Files.download(File([text], "appeal-case.json"))
    none => toasts.show(
      "A document has no title, or a statement has no words. Correct it under Evidence, and save again.",
      kind: :error,
    )
  }
}

pub action ask_to_close() {
  skip if running

  opening = desk.opening
  is_sure = await dialog.confirm(
    "Close this case?",
    detail: "It will be erased from this browser. Save a copy first if you’ll need it again.",
    accept: "Close and erase",
    is_destructive: true,
  )
  if is_sure { desk.erase(opening) }
}

pub view CaseMenu() {
  <menus.Menu aria-label="Case">
    view label() { "Case" <Icon name={icons.chevron_down}/> }
    <menus.MenuItem on.click={save_copy()}>"Save a copy"</menus.MenuItem>
    <menus.MenuItem on.click={ask_to_close()}>"Close this case…"</menus.MenuItem>
  </menus.Menu>
}

pub view ExampleNotice() {
  <p class="example-notice screen-only">
    "This case is made up, so change whatever you like. "
    <button class="link" on.click={ask_to_close()}>"Close the example"</button>
  </p>
}
