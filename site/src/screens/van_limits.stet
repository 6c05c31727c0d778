// The form for what the van can drive.
import icons { Icon }
import time
import unicode
import ../office
import ../parts/form_dialog { FormDialog, Request }
import ../rules/trips { Day }
import ../rules/van { Limits, RunCount, RunSize, Weekday }
import ../words

data DateEntry { key id: Int, typed: Text = "" }

// The numbers are kept as they're typed, since an empty field means no limit and a wrong one
// doesn't. So are the dates, so that a wrong one outlasts a click. The form doesn't show the days
// off that have `passed`.
data Entry {
  most_bikes: Text,
  most_runs: Text,
  weekdays_off: List<Bool>,
  dates_off: List<DateEntry>,
  passed: List<Day>,
}

fn Entry.of(limits: Limits, today: Day) -> Entry {
  coming = limits.dates_off.filter(day => day > today)
  Entry {
    most_bikes: limits.most_bikes.map(most => "{most}") else "",
    most_runs: limits.most_runs.map(most => "{most}") else "",
    weekdays_off: Weekday.all.map(weekday => limits.weekdays_off.has(weekday)),
    dates_off: List.filled_by(coming.size, id => DateEntry {
      id,
      typed: "{words.date_of(coming[id])}",
    }),
    passed: limits.dates_off.filter(day => day <= today),
  }
}

fn Entry.request(self) -> Request {
  (bikes, runs) = (unicode.trim(@most_bikes), unicode.trim(@most_runs))
  most_bikes = if bikes.to_int() is some(number) { RunSize.of(number) } else { none }
  most_runs = if runs.to_int() is some(number) { RunCount.of(number) } else { none }
  if most_bikes is none and not bikes.is_empty() { return :missing(words.run_size_range) }
  if most_runs is none and not runs.is_empty() { return :missing(words.run_count_range) }

  var dates_off = @passed
  for entry in @dates_off {
    date = time.Date.parse(entry.typed)
      else return :missing("Choose a date for each day off, or remove it.")
    dates_off.push_unique(date.day_number())
  }

  weekdays_off = Weekday.all.filter(weekday => @weekdays_off[Int(weekday)])
  limits = Limits { most_bikes, most_runs, weekdays_off, dates_off: dates_off.sorted() }
  :change(:set_limits(limits), "Saved the van's limits.")
}

pub view LimitsForm(on.close) {
  var entry = Entry.of(office.register.van.limits, office.today)

  fn add_date() {
    id = (@entry.dates_off.last()?.id else -1) + 1
    @entry.dates_off.push(DateEntry { id })
    Window.focus("day-off-{id}")
  }

  <FormDialog
    title="The van's limits"
    accept="Save limits"
    request={@entry.request()}
    on.close={on.close()}
  >
    <p>"They hold from tomorrow. Today's runs stay as they are."</p>
    <div class="pair">
      <label>
        "Most bikes on a run"
        <input aria-label="Most bikes on a run" inputmode="numeric" value={edit @entry.most_bikes}/>
        <small>{words.run_size_range}</small>
      </label>
      <label>
        "Most runs in a day"
        <input aria-label="Most runs in a day" inputmode="numeric" value={edit @entry.most_runs}/>
        <small>{words.run_count_range}</small>
      </label>
    </div>
    <fieldset>
      <legend>"Days off each week"</legend>
      <div class="weekdays">
        for weekday in Weekday.all {
          <label>
            <input type="checkbox" checked={edit @entry.weekdays_off[Int(weekday)]}/>
            {words.full_weekday(weekday)}
          </label>
        }
      </div>
    </fieldset>
    <fieldset>
      <legend>"Other days off"</legend>
      for at, off in @entry.dates_off {
        <span class="input">
          <input
            type="date"
            id="day-off-{off.id}"
            aria-label="Day off {at + 1}"
            aria-invalid={not off.typed.is_empty() and time.Date.parse(off.typed) is none}
            value={edit @entry.dates_off[at].typed}
          />
          <button
            type="button"
            class="ghost icon"
            aria-label="Remove day off {at + 1}"
            on.click={@entry.dates_off.retain(it => it.id != off.id)}
          >
            <Icon name={icons.x}/>
          </button>
        </span>
      }
      <div>
        <button type="button" on.click={add_date()}>
          <Icon name={icons.plus}/>"Add a day off"
        </button>
      </div>
    </fieldset>
  </FormDialog>
}
