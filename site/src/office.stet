// The register as it's saved in this browser, and today's date. Only this file changes them.
import json { Json }
import locale
import storage
import ./rules/outlook
import ./rules/register { Register }
import ./rules/trips { Day }
import ./sample

pub data Saved { register: Register, is_sample: Bool = false } where register.is_complete()
pub Saved is Json

pub var today = dutch_today()

var first_visit = Saved { register: sample.company(@today), is_sample: true }

live store = storage.slot("register", @first_visit)

pub live register = @store.value.register
pub live schedule = @register.schedule
pub live rides = outlook.rides(@schedule)

// Tours start by the Dutch calendar, wherever the person is who looks at them.
fn dutch_today() -> Day {
  date = locale.local_date(Clock.now(), "Europe/Amsterdam") else panic("the clock is out of range")
  date.day_number()
}

task follow_the_calendar {
  loop {
    await sleep(1m)
    @today = dutch_today()
  }
}
