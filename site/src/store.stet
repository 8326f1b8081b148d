// The household as it's saved in this browser. Other files read `home`.
import locale
import storage
import time { Date }
import ./rules/example { example }

pub var today = local_today()

live slot = storage.slot("whose-sofa", example(@today))

pub live home = @slot.value

fn local_today() -> Date { locale.local_date(Clock.now()) else time.date(Clock.now()) }

// A tab may stay open overnight, and values depend on the date.
task follow_the_calendar {
  loop {
    await sleep(1m)
    if local_today() != @today { @today = local_today() }
  }
}
