// The fleet: where each bike is today, and where it will end up.
import fields
import icons { Icon }
import extra/data_table { DataTable, actions_column, column }
import widgets/menus { Menu, MenuItem }
import ../office
import ../parts/commit
import ../parts/labels { DepotName }
import ../parts/layout { Layout }
import ../parts/supply { RiderLink }
import ../rules/bike { Bike, BikeNumber }
import ../rules/sizing { Model }
import ../rules/trips { Trip }
import ../words
import ./bike_forms { AddBikes, ChangeModel, CorrectPlace, SendToWorkshop }

data Row { number: BikeNumber, kind: Text, frame: Text, today: Text, next: Text, ends_at: Text }
pub Row is fields.Fields

fn row_for(number: BikeNumber, bike: Bike) -> Row {
  Row {
    number,
    kind: bike.model.kind.label,
    frame: "{bike.model.frame.cm} cm",
    today: whereabouts(bike),
    next: next_ride(bike)?.seat.map(words.rider) else "",
    ends_at: words.depot(bike.ends_at()),
  }
}

fn whereabouts(bike: Bike) -> Text {
  match bike.place_on(office.today) {
    :away(trip) if trip.seat is some(seat) => "On tour with {words.rider(seat)}"
    :away(trip) => "In the van to {words.depot(trip.journey.to)}"
    :cleaning(depot) => "Being cleaned in {words.depot(depot)}"
    :workshop(depot) => "In the workshop in {words.depot(depot)}"
    :ready(depot) => "Ready in {words.depot(depot)}"
    :not_in_fleet if bike.is_retired() => "Retired"
    :not_in_fleet => "Not in the fleet yet"
  }
}

fn next_ride(bike: Bike) -> Trip? {
  bike.trips.first_where(trip => trip.seat is not none and trip.journey.first > office.today)
}

pub view Bikes() at "/bikes" in Layout {
  var is_adding = false
  var changing: (BikeNumber, Model)? = none
  var repairing: BikeNumber? = none
  var correcting: BikeNumber? = none

  live first_depot = office.register.depots.keys().first()
  live columns = [
    column("number", "Bike", cell_class: "card-top"),
    column("kind", "Type", filter: true),
    column("frame", "Frame", filter: true),
    column("today", "Today"),
    column("next", "Next rider"),
    column("ends_at", "Ends up in", filter: true),
    actions_column("Actions"),
  ]
  live rows = office.schedule.bikes.map(row_for)
  live table = data_table.table(@rows, row => "{row.number}", @columns, default_sort: "number")

  <title>"Bikes · One-Way Fleet"</title>
  <header>
    <hgroup>
      <h1>"Bikes"</h1><p>"Where each one is today, and where the last booking leaves it."</p>
    </hgroup>
    if @first_depot is none {
      <a class="button primary" href="/tours">"Add a depot first"</a>
    } else {
      <button class="primary" on.click={@is_adding = true}>
        <Icon name={icons.plus}/>"Add bikes"
      </button>
    }
  </header>
  <DataTable table={@table} label="Bikes" empty="There are no bikes yet.">
    view cell(row, field) {
      bike = office.schedule.bikes.get(row.number) else return
      match field {
        "number" => <span class="plate">{words.bike(row.number)}</span>
        "frame" => <div class="two-lines">
          {row.frame}<small>{words.heights(bike.model.frame)}</small>
        </div>
        "today" => <div class="two-lines">{row.today}<ServiceNote bike={bike}/></div>
        "next" => <NextRide bike={bike}/>
        "ends_at" => <End bike={bike}/>
        "actions" => <Actions
          number={row.number}
          bike={bike}
          on.change={@changing = (row.number, bike.model)}
          on.repair={@repairing = row.number}
          on.correct={@correcting = row.number}
        />
        else => "{@table.cell_text(row, field)}"
      }
    }
  </DataTable>
  if @is_adding and @first_depot is some(depot) {
    <AddBikes first_depot={depot} on.close={@is_adding = false}/>
  }
  if @changing is some((number, model)) {
    <ChangeModel number={number} current={model} on.close={@changing = none}/>
  }
  if @repairing is some(number) {
    <SendToWorkshop number={number} on.close={@repairing = none}/>
  }
  if @correcting is some(number) {
    <CorrectPlace number={number} on.close={@correcting = none}/>
  }
}

view ServiceNote(bike: Bike) {
  if bike.service.free_from(office.today) is some(day)
      and day > office.today
      and bike.service.is_held(:workshop, day - 1) {
    <small>"Out of the workshop on {words.day(day)}"</small>
  } else if bike.service.retires_on() is some(day) and day > office.today {
    <small>"Retires on {words.day(day)}"</small>
  }
}

view NextRide(bike: Bike) {
  if next_ride(bike) is some(trip) and trip.seat is some(seat) {
    <div class="two-lines">
      <RiderLink seat={seat}/><small>{words.day(trip.journey.first)}</small>
    </div>
  } else {
    <span class="muted">"Nobody"</span>
  }
}

view End(bike: Bike) {
  <div class="two-lines">
    <DepotName id={bike.ends_at()}/>
    if bike.trips.last()?.journey.last is some(day) and day >= office.today {
      <small>{words.day(day)}</small>
    }
  </div>
}

view Actions(number: BikeNumber, bike: Bike, on.change, on.repair, on.correct) {
  live name = words.bike(number)
  live has_been_out = bike.trips.any(trip => trip.journey.has_started(office.today))

  <Menu class="ghost icon" aria-label="Actions for {@name}">
    view label() { <Icon name={icons.ellipsis}/> }
    if bike.can_be_put_back(office.today) {
      <MenuItem on.click={commit.apply(:return_to_service(number), "{@name} is back in service.")}>
        "Put back in service"
      </MenuItem>
    }
    if not bike.is_retired() {
      <MenuItem on.click={on.repair()}>"Send to the workshop…"</MenuItem>
    }
    <MenuItem on.click={on.change()}>"Change type or frame…"</MenuItem>
    <MenuItem on.click={on.correct()}>"It's somewhere else…"</MenuItem>
    if not @has_been_out {
      <MenuItem on.click={commit.apply(:remove_bike(number), "Removed {@name}.")}>
        "Remove"
      </MenuItem>
    } else if not bike.is_retired() {
      <MenuItem on.click={commit.apply(:retire(number), "Retired {@name}.")}>"Retire"</MenuItem>
    }
  </Menu>
}
