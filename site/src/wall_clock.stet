// Today's date, where the device is.
import locale
import time { Date }

pub fn today() -> Date { locale.local_date(Clock.now()) else time.date(Clock.now()) }

// Today, for what the page shows.
pub var current_day = today()

// A sleep until midnight would miss it if the device slept or changed its zone, so this looks as
// each minute begins.
task follow_the_date {
  loop {
    await sleep(1m - Duration.from_ms(Clock.now().ms().floor_mod(60_000)))
    if today() != @current_day { @current_day = today() }
  }
}
