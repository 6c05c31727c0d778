// The tours on offer, and the depots that they run between.
import icons { Icon }
import ../office
import ../parts/commit
import ../parts/labels { DepotName, Route }
import ../parts/layout { Layout }
import ../rules/booking { Tour, TourId }
import ../rules/change { Change }
import ../rules/trips { DepotId }
import ../words
import ./tour_forms { DepotForm, TourForm }

const usual_tour_days = 7

pub view Tours() at "/tours" in Layout {
  <title>"Tours and depots · One-Way Fleet"</title>
  <header>
    <hgroup><h1>"Tours and depots"</h1><p>"A tour runs from one depot to another."</p></hgroup>
  </header>
  <div class="columns"><TourList/><DepotList/></div>
}

view TourList() {
  var editing: (TourId?, Tour)? = none

  live depots = office.register.depots.keys()

  fn add() {
    from = @depots.first() else return
    @editing = (none, Tour { name: "", from, to: @depots.get(1) else from, days: usual_tour_days })
  }

  <section>
    <header>
      <h2>"Tours"</h2>
      <button disabled={@depots.is_empty()} on.click={add()}>
        <Icon name={icons.plus}/>"Add a tour"
      </button>
    </header>
    if office.register.tours.is_empty() {
      <p class="empty">
        if @depots.is_empty() { "Add your depots first." } else { "There are no tours yet." }
      </p>
    }
    <ul class="list tours">
      for id, tour in office.register.tours key Int(id) {
        bookings = office.schedule.bookings.count((_, booking) => booking.tour == id)
        <Entry name={tour.name} removal={:remove_tour(id)} on.edit={@editing = (id, tour)}>
          {tour.name}
          <small>
            <Route from={tour.from} to={tour.to}/>
            " · {tour.days.with_noun("day", "days")} · {bookings.with_noun("booking", "bookings")}"
          </small>
        </Entry>
      }
    </ul>
    if @editing is some((known, start)) {
      <TourForm known={known} start={start} on.close={@editing = none}/>
    }
  </section>
}

type DepotDialog = closed | adding | editing(DepotId)

view DepotList() {
  var form = DepotDialog.closed

  <section>
    <header>
      <h2>"Depots"</h2>
      <button on.click={@form = :adding}><Icon name={icons.plus}/>"Add a depot"</button>
    </header>
    if office.register.depots.is_empty() { <p class="empty">"There are no depots yet."</p> }
    <ul class="list depots">
      for id, depot in office.register.depots key Int(id) {
        ending =
          office.schedule.bikes.count((_, bike) => bike.ends_at() == id and not bike.is_retired())
        <Entry name={depot.name} removal={:remove_depot(id)} on.edit={@form = :editing(id)}>
          <DepotName id={id}/>
          <small>
            "{ending.with_noun("bike ends", "bikes end")} up here · {words.cleaning(depot.cleaning_days)}"
          </small>
        </Entry>
      }
    </ul>
    match @form {
      :adding => <DepotForm known={none} on.close={@form = :closed}/>
      :editing(id) => <DepotForm known={id} on.close={@form = :closed}/>
      :closed => {}
    }
  </section>
}

view Entry(name: Str, removal: Change, children: view(), on.edit) {
  <li>
    <div>children()</div>
    <button class="ghost icon" aria-label="Edit {name}" data-tip="Edit" on.click={on.edit()}>
      <Icon name={icons.pencil}/>
    </button>
    <button
      class="ghost icon"
      aria-label="Remove {name}"
      data-tip="Remove"
      on.click={commit.apply(removal, "Removed {name}.")}
    >
      <Icon name={icons.trash_2}/>
    </button>
  </li>
}
