// The list of bookings.
import fields
import icons { Icon }
import time
import extra/data_table { DataTable, FilterOption, column }
import ../office
import ../parts/labels { Route, Stage, StageBadge }
import ../parts/layout { Layout }
import ../rules/booking { Booking }
import ../rules/trips { BookingId, Seat }
import ../words

table Need | look: Literal {
  bikes    | "badge danger"
  van      | "badge warning"
  nothing  | "muted"
}

data Row {
  id: Int,
  party: Text,
  names: Text,
  tour: Text,
  route: Text,
  first: time.Date,
  last: time.Date,
  riders: Int,
  bikes: Text,
  need: Need,
  stage: Stage,
}

pub Row is fields.Fields

fn row_for(id: BookingId, booking: Booking) -> Row {
  journey = booking.journey
  rides = booking.riders.keys().filter_map(rider => office.rides.get(Seat { booking: id, rider }))

  // Once a party has left, this tells how its bikes came.
  has_left = journey.first < office.today
  by_van =
    rides.count(ride => if has_left { ride.van is not none } else { ride.needs_van(office.today) })
  (bikes, need) = what_is_needed(booking.riders.size - rides.size, by_van)
  Row {
    id: Int(id),
    party: booking.party,
    names: booking.riders.values().map(rider => rider.name).join(" "),
    tour: office.register.tours[booking.tour].name,
    route: words.route(journey.from, journey.to),
    first: words.date_of(journey.first),
    last: words.date_of(journey.last),
    riders: booking.riders.size,
    bikes,
    need,
    stage: labels.stage_of(journey),
  }
}

pub view Bookings() at "/bookings" in Layout {
  // Finished tours go last, so that the list opens on what still needs attention.
  live rows =
    office.schedule.bookings.map(row_for).sorted_by(row => (row.stage == :finished, row.first))
  live columns = [
    column("party", "Party", also_shows: ["names"]),
    column("tour", "Tour", filter: true, also_shows: ["route"]),
    column("first", "Pick-up"),
    column("last", "Drop-off"),
    column("riders", "Riders"),
    column("bikes", "Bikes"),
    column("stage", "Status", options: Stage.all.map(it => FilterOption {
      value: it.name,
      label: it.label,
    })),
  ]
  live table = data_table.table(@rows, row => "{row.id}", @columns)

  <title>"Bookings · One-Way Fleet"</title>
  <header>
    <hgroup>
      <h1>"Bookings"</h1><p>"Open a party to see its bikes, and who gets them next."</p>
    </hgroup>
    <a class="button primary" href="/bookings/new"><Icon name={icons.plus}/>"New booking"</a>
  </header>
  <DataTable table={@table} label="Bookings" empty="Nobody has booked yet.">
    view cell(row, field) {
      journey = office.schedule.bookings.get(BookingId(row.id))?.journey else return
      match field {
        "party" => <a class="row-link" href="/bookings/{row.id}">{row.party}</a>
        "tour" => <div class="two-lines">
          {row.tour}<small><Route from={journey.from} to={journey.to}/></small>
        </div>
        "first" => "{words.day(journey.first)}"
        "last" => "{words.day(journey.last)}"
        "bikes" => <span class={row.need.look}>{row.bikes}</span>
        "stage" => <StageBadge stage={row.stage}/>
        else => "{@table.cell_text(row, field)}"
      }
    }
  </DataTable>
}

fn what_is_needed(without_bike: Int, by_van: Int) -> (Text, Need) {
  if without_bike > 0 { return ("{without_bike} without a bike", :bikes) }
  if by_van > 0 { ("{by_van} by van", :van) } else { ("No van needed", :nothing) }
}
