// What the page shows while no case is open.
import locale
import ../desk
import ../rules/case { Case }
import ../rules/example { example_case }

fn open_example() {
  desk.open(example_case(decided_on: locale.local_date(Clock.now())?.plus_days(-12)))
}

pub view Welcome() {
  <main class="flow welcome">
    <h1>"Find the disputes that change the award"</h1>
    <div class="row">
      <button class="primary" on.click={desk.open(Case {})}>"Start a case"</button>
      <button on.click={open_example()}>"Explore an example"</button>
    </div>
  </main>
}
