// What the page shows while no case is open.
import locale
import uploads
import ../case_files
import ../desk
import ../rules/case { Case }
import ../rules/example { example_case }

fn open_example() {
  case_files.start(example_case(decided_on: locale.local_date(Clock.now())?.plus_days(-12)))
}

pub view Welcome() {
  <main class="flow welcome">
    if desk.is_unreadable {
      <p class="alert danger">
        "The case that was saved in this browser couldn’t be read. Open a copy if you have one."
      </p>
    }
    <h1>"Find the disputes that change the award"</h1>
    <div class="row">
      <button class="primary" on.click={case_files.start(Case {})}>"Start a case"</button>
      <button on.click={open_example()}>"Explore an example"</button>
      <uploads.FileButton
        class="ghost"
        accept=".json"
        multiple={false}
        on.files={for file in value { case_files.open_file(file) }}
      >
        "Open a saved copy"
      </uploads.FileButton>
    </div>
  </main>
}
