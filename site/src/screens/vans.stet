// The van's runs: which bikes to load, where, and who is waiting for them.
import icons { Icon }
import ../office
import ../parts/commit
import ../parts/labels { Route }
import ../parts/layout { Layout }
import ../parts/supply { RiderLink }
import ../rules/corrections
import ../rules/outlook { Load, Manifest }
import ../rules/trips { Day }
import ../rules/van { Limits, Run }
import ../words
import ./run_forms { BookRun, MoveRun }
import ./van_limits { LimitsForm }

type VanDialog = closed | limits | booking | moving(Run)

pub view Vans(edit past: Bool = false) at "/vans" in Layout {
  live coming = office.manifests.filter(it => it.run.day >= office.today)
  live listed = if @past {
    office.manifests.filter(it => it.run.day < office.today).reversed()
  } else {
    outlook.with_empty_runs(@coming, office.register.van, office.today)
  }

  live handovers = outlook.handovers(office.schedule, office.today)

  var form = VanDialog.closed

  <title>"Van runs · One-Way Fleet"</title>
  <header>
    <hgroup>
      <h1>"Van runs"</h1>
      <p>"The bikes that no guest rides to where they're needed next."</p>
    </hgroup>
    <div class="row screen-only">
      <button disabled={office.register.depots.size < 2} on.click={@form = :booking}>
        <Icon name={icons.calendar_plus}/>"Book a run…"
      </button>
      <button on.click={@form = :limits}><Icon name={icons.gauge}/>"Limits…"</button>
      <button on.click={Window.print()}><Icon name={icons.printer}/>"Print"</button>
    </div>
  </header>
  match @form {
    :limits => <LimitsForm on.close={@form = :closed}/>
    :booking => if office.register.depots.keys() is [first, second, ..] {
      <BookRun first_depot={first} second_depot={second} on.close={@form = :closed}/>
    }
    :moving(run) => <MoveRun run={run} on.close={@form = :closed}/>
    :closed => {}
  }
  <p class="limits">{describe(office.register.van.limits)}</p>
  <dl class="stats">
    <div>
      <dt>"Bikes to move"</dt>
      <dd>"{@coming.sum(it => it.loads.size)}"</dd>
      <dd>"in {words.runs(@coming.size)}"</dd>
    </div>
    <div>
      <dt>"Distance"</dt>
      <dd>"{@coming.sum(it => km_of(it.run)).with_commas()} km"</dd>
      <dd>"loaded, as the crow flies"</dd>
    </div>
    <div>
      <dt>"Handovers"</dt><dd>"{@handovers}"</dd><dd>"from party to party, with no van"</dd>
    </div>
  </dl>
  <div class="segmented screen-only" role="group" aria-label="Which runs">
    <button aria-pressed={not @past} on.click={@past = false}>"To come"</button>
    <button aria-pressed={@past} on.click={@past = true}>"Past"</button>
  </div>
  if @listed.is_empty() {
    <p class="empty">
      if @past {
        "The van hasn't been out yet."
      } else {
        "The van can stay at home. No bike needs moving."
      }
    </p>
  }
  for day, manifests in by_day(@listed) key day {
    <div class="van-day" class.is-today={day == office.today}>
      <DayHeading day={day} run_count={manifests.size}/>
      <ul class="runs">
        for Manifest { run, loads } in manifests key (Int(run.from), Int(run.to)) {
          <RunCard run={run} loads={loads} on.move={@form = :moving(run)}/>
        }
      </ul>
    </div>
  }
}

fn describe(limits: Limits) -> Text {
  if not limits.apply_after(office.today) { return "The van has no limits." }

  var most = List<Text>(), sentences = List<Text>()
  if limits.most_bikes is some(bikes) { most.push("{words.bikes(bikes)} on a run") }
  if limits.most_runs is some(runs) { most.push("{words.runs(runs)} in a day") }
  if not most.is_empty() { sentences.push("At most {most.join(" and ")}.") }

  days_off = limits.weekdays_off.map(weekday => "{words.full_weekday(weekday)}s")
    + limits.dates_off.filter(day => day > office.today).map(words.day)
  if not days_off.is_empty() { sentences.push("Days off: {days_off.join(", ")}.") }
  sentences.join(" ")
}

fn by_day(manifests: [Manifest]) -> Map<Day, List<Manifest>> {
  var days = Map<Day, List<Manifest>>()
  for it in manifests { days.get_or_insert(it.run.day, []).push(it) }
  days
}

view DayHeading(day: Day, run_count: Int) {
  <h2 class="two-lines when">
    <strong>{words.day(day)}</strong>
    <small>{words.from_today(day)}</small>
    if day > office.today and office.register.van.limits.most_runs is some(most) {
      <small>"{run_count} of {words.runs(most)}"</small>
    }
  </h2>
}

// Today's run may have been loaded before the limit was set, and earlier ones aren't compared.
fn load_of(run: Run, count: Int) -> Text {
  match office.register.van.limits.most_bikes {
    some(most) if run.day >= office.today and count <= most => "{count} of {words.bikes(most)}"
    some(most) if run.day >= office.today => "{words.bikes(count)}, limit now {most}"
    else => words.bikes(count)
  }
}

fn km_of(run: Run) -> Int {
  from = office.register.depots.get(run.from) else return 0
  to = office.register.depots.get(run.to) else return 0
  from.spot.km_to(to.spot)
}

view RunCard(run: Run, loads: [Load], on.move) {
  live is_booked = office.register.van.booked.has(run)

  <li class="card">
    <div class="two-lines road">
      <strong><Route from={run.from} to={run.to}/></strong>
      <small>"{load_of(run, loads.size)} · {km_of(run)} km"</small>
    </div>
    <ul class="loads">
      for load in loads key load.bike { <li><Cargo load={load}/></li> }
      if loads.is_empty() { <li class="muted">"Nothing to carry"</li> }
    </ul>
    <div class="row run-tools">
      if @is_booked {
        <span class="badge primary"><Icon name={icons.calendar_check}/>"Booked"</span>
      }
      if run.day > office.today {
        <RunButtons run={run} is_booked={@is_booked} on.move={on.move()}/>
      }
      if corrections.is_recent(run, office.today) { <DidNotGo run={run} loads={loads}/> }
    </div>
  </li>
}

view RunButtons(run: Run, is_booked: Bool, on.move) {
  live name = words.run(run)
  live verb = if is_booked { "Release" } else { "Book" }

  fn book_or_release() {
    if is_booked {
      commit.apply(:release_run(run), "Released the run {@name}.")
    } else {
      commit.apply(:book_run(run), "Booked the run {@name}.")
    }
  }

  <button class="small screen-only" aria-label="{@verb} {@name}" on.click={book_or_release()}>
    {@verb}
  </button>
  <button class="small screen-only" aria-label="Move {@name}" on.click={on.move()}>"Move…"</button>
}

view DidNotGo(run: Run, loads: [Load]) {
  live is_marked = loads.all(load => load.correction?.depot == run.from)
  live news = "The bikes of that run are in {words.depot(run.from)}."

  if @is_marked { return }
  <button
    class="small screen-only"
    aria-label="Didn't go: {words.route(run.from, run.to)}"
    on.click={commit.apply(:correct_run(run), @news)}
  >
    "Didn't go"
  </button>
}

view Cargo(load: Load) {
  <span class="plate">{words.bike(load.bike)}</span>
  " {office.schedule.bikes.get(load.bike)?.model.label() else ""} "
  if load.seat is some(seat) and office.schedule.bookings.get(seat.booking) is some(booking) {
    <span class="muted">
      "for " <RiderLink seat={seat}/> ", {words.day(booking.journey.first)}"
    </span>
  } else if load.correction is some(found) {
    <span class="muted">"but it was in {words.depot(found.depot)} on {words.day(found.day)}"</span>
  } else {
    <span class="muted">"for a rider who no longer needs it"</span>
  }
}
