// The adviser's own date, which stays true while the page is left open.
import locale

const ms_a_minute = 60_000

pub helper calendar() {
  pub var today = locale.local_date(Clock.now())

  // It looks as each minute starts. One sleep until midnight would run late if the computer slept.
  task follow_the_date {
    loop {
      await sleep(Duration.from_ms(ms_a_minute - Clock.now().ms().floor_mod(ms_a_minute)))
      @today = locale.local_date(Clock.now())
    }
  }
}
