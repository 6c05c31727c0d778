// The van's runs: which bikes to load, where, and who is waiting for them.
import icons { Icon }
import ../office
import ../parts/commit
import ../parts/labels { Route }
import ../parts/layout { Layout }
import ../parts/supply { RiderLink }
import ../rules/corrections
import ../rules/outlook { Load, VanRun }
import ../words

pub view Vans(edit past: Bool = false) at "/vans" in Layout {
  live coming = office.van_runs.filter(run => run.day >= office.today)
  live runs = if @past {
    office.van_runs.filter(run => run.day < office.today).reversed()
  } else {
    @coming
  }

  live handovers = outlook.handovers(office.schedule, office.today)

  <title>"Van runs · One-Way Fleet"</title>
  <header>
    <hgroup>
      <h1>"Van runs"</h1>
      <p>"The bikes that no guest rides to where they're needed next."</p>
    </hgroup>
    <button class="screen-only" on.click={Window.print()}>
      <Icon name={icons.printer}/>"Print"
    </button>
  </header>
  <dl class="stats">
    <div>
      <dt>"Bikes to move"</dt>
      <dd>"{@coming.sum(run => run.loads.size)}"</dd>
      <dd>"in {@coming.size.with_noun("run", "runs")}"</dd>
    </div>
    <div>
      <dt>"Distance"</dt>
      <dd>"{@coming.sum(km_of).with_commas()} km"</dd>
      <dd>"loaded, as the crow flies"</dd>
    </div>
    <div>
      <dt>"Handovers"</dt><dd>"{@handovers}"</dd><dd>"from party to party, with no van"</dd>
    </div>
  </dl>
  <div class="segmented screen-only" role="group" aria-label="Which runs">
    <button aria-pressed={not @past} on.click={@past = false}>"To come"</button>
    <button aria-pressed={@past} on.click={@past = true}>"Past"</button>
  </div>
  if @runs.is_empty() {
    <p class="empty">
      if @past {
        "The van hasn't been out yet."
      } else {
        "The van can stay at home. No bike needs moving."
      }
    </p>
  }
  <ul class="runs">
    for run in @runs key (run.day, Int(run.from), Int(run.to)) { <Run run={run}/> }
  </ul>
}

fn km_of(run: VanRun) -> Int {
  from = office.register.depots.get(run.from) else return 0
  to = office.register.depots.get(run.to) else return 0
  from.spot.km_to(to.spot)
}

view Run(run: VanRun) {
  <li class="card" class.is-today={run.day == office.today}>
    <div class="two-lines when">
      <strong>{words.day(run.day)}</strong>
      <small>{words.from_today(run.day)}</small>
    </div>
    <div class="two-lines road">
      <strong><Route from={run.from} to={run.to}/></strong>
      <small>"{words.bikes(run.loads.size)} · {km_of(run)} km"</small>
    </div>
    <ul class="loads">
      for load in run.loads key load.bike { <li><Cargo load={load}/></li> }
    </ul>
    if corrections.is_recent(run.day, office.today) { <DidNotGo run={run}/> }
  </li>
}

view DidNotGo(run: VanRun) {
  live is_marked = run.loads.all(load => load.correction?.depot == run.from)
  live news = "The bikes of that run are in {words.depot(run.from)}."

  if @is_marked { return }
  <button
    class="small screen-only did-not-go"
    aria-label="Didn't go: {words.route(run.from, run.to)}"
    on.click={commit.apply(:correct_run(run.day, run.from, run.to), @news)}
  >
    "Didn't go"
  </button>
}

view Cargo(load: Load) {
  <span class="plate">{words.bike(load.bike)}</span>
  " {office.schedule.bikes.get(load.bike)?.model.label() else ""} "
  if load.seat is some(seat) and office.schedule.bookings.get(seat.booking) is some(booking) {
    <span class="muted">
      "for " <RiderLink seat={seat}/> ", {words.day(booking.journey.first)}"
    </span>
  } else if load.correction is some(found) {
    <span class="muted">"but it was in {words.depot(found.depot)} on {words.day(found.day)}"</span>
  } else {
    <span class="muted">"for a rider who no longer needs it"</span>
  }
}
