// Takes a booking or changes one, and shows which bikes it would get as it's typed.
import icons { Icon }
import router
import ../office { Preview }
import ../parts/commit { commit }
import ../parts/labels { DepotOptions }
import ../parts/layout { Layout }
import ../parts/supply { Supply }
import ../rules/booking { TourId }
import ../rules/outlook { Rides }
import ../rules/register { Register }
import ../rules/sizing { Kind }
import ../rules/trips { BookingId, RiderId, Seat }
import ../words
import ./booking as booking_screen
import ./booking_entry { Entry, RiderEntry }
import ./booking_outlook { Outlook }
import ./nearby_days { NearbyDays }

pub view NewBooking() at "/bookings/new" in Layout {
  <title>"New booking · One-Way Fleet"</title>
  <header><h1>"New booking"</h1></header>
  if office.register.tours.keys().first() is some(tour) {
    <Form known={none} start={Entry.blank(tour, office.register.tours[tour], office.today + 7)}/>
  } else {
    <p class="empty">"There's no tour to book yet. " <a href="/tours">"Set up a tour"</a></p>
  }
}

pub view EditBooking(id: Int) at "/bookings/{id}/edit" in Layout {
  if office.schedule.bookings.get(BookingId(id)) is some(found) {
    <title>"Edit {found.party} · One-Way Fleet"</title>
    <header><h1>"Edit {found.party}"</h1></header>
    <Form known={BookingId(id)} start={Entry.of(found)}/>
  } else {
    <booking_screen.NoSuchBooking/>
  }
}

view Form(known: BookingId?, start: Entry) {
  var opened_as = start
  var entry = start
  var problem: Text? = none
  var is_saved = false

  live id = known else BookingId(office.register.next_id)
  live has_left =
    office.schedule.bookings.get(@id) is some(saved) and saved.journey.first < office.today
  live booking = @entry.nameless()
  live preview: Preview? = if @booking is some(it) and not it.riders.is_empty() {
    office.preview(:save_booking(known, it))
  } else {
    none
  }

  live rides = if @preview is some(:made(after)) { outlook.rides(after.schedule) } else { Rides() }

  task guard_typing {
    run while @entry != @opened_as and not @is_saved

    await router.ask_before_leaving("Leave without saving this booking?")
  }

  fn add_rider() {
    @entry.add_rider()
    Window.focus("rider-{@entry.last_rider_id}")
  }

  fn save() {
    @problem = @entry.missing()
    if @problem is not none { return }
    finished = @entry.booking() else return
    verdict =
      await commit(:save_booking(known, finished), "Saved the booking for {finished.party}.")
    @problem = verdict.problem()
    if verdict is not :made { return }

    @is_saved = true
    saved_as = known else BookingId(office.register.next_id - 1)
    router.replace("/bookings/{Int(saved_as)}")
  }

  <form class="booking-form" novalidate on.submit={await save()} on.input={@problem = none}>
    if @has_left {
      <p class="alert">
        "This party has left. You can change its names and its return, and it keeps its bikes."
      </p>
    }
    if known is not none and start != @opened_as and not @is_saved {
      <p class="alert warning">
        "This booking has changed since you opened it. Saving replaces that change."
      </p>
    }
    <JourneyFields entry={edit @entry} has_left={@has_left}/>
    <h2>"Riders"</h2>
    <ul class="riders">
      for at, rider in @entry.riders {
        <li>
          <RiderFields rider={edit @entry.riders[at]} number={at + 1} has_left={@has_left}/>
          <div class="gets">
            if rider.height() is none {
              <small class="muted">{words.height_range}</small>
            } else if @preview is some(:made(after)) {
              <Gets
                seat={Seat { booking: @id, rider: RiderId(rider.id) }}
                after={after}
                rides={@rides}
              />
            }
          </div>
          <button
            type="button"
            class="ghost icon"
            aria-label="Remove rider {at + 1}"
            disabled={@has_left or @entry.riders.size == 1}
            on.click={@entry.riders.retain(it => it.id != rider.id)}
          >
            <Icon name={icons.x}/>
          </button>
        </li>
      }
    </ul>
    if not @has_left {
      <div>
        <button type="button" on.click={add_rider()}>
          <Icon name={icons.plus}/>"Add rider"
        </button>
      </div>
    }
    match @preview {
      some(:made(after)) => <Outlook id={@id} after={after.schedule}/>
      some(:refused(refusal)) if @problem is none => <p class="alert warning">
        {words.refusal(refusal)}
      </p>
      else => {}
    }
    if @booking is some(asked) and not asked.riders.is_empty() and not @has_left {
      <NearbyDays
        known={known}
        booking={asked}
        on.choose={@entry.typed_first = "{words.date_of(value)}"}
      />
    }
    if @problem is some(message) { <p class="alert danger" role="alert">{message}</p> }
    <footer>
      <a class="button" href={if known is some(it) { "/bookings/{Int(it)}" } else { "/bookings" }}>
        "Discard"
      </a>
      <button class="primary">"Save booking"</button>
    </footer>
  </form>
}

fn is_wrong<T>(typed: Str, read_as: T?) -> Bool { read_as is none and not typed.is_blank() }

view JourneyFields(edit entry: Entry, has_left: Bool) {
  fn choose_tour(id: TourId) {
    if office.register.tours.get(id) is some(tour) { @entry.choose_tour(id, tour) }
  }

  <div class="fields">
    <label class="double">
      "Party" <input value={edit @entry.party} autofocus autocomplete="off"/>
    </label>
    <label class="double">
      "Tour"
      <select value={@entry.tour} disabled={has_left} on.change={choose_tour(TourId(value))}>
        for id, tour in office.register.tours key Int(id) {
          <option value="{Int(id)}">"{tour.name} ({words.route(tour.from, tour.to)})"</option>
        }
      </select>
    </label>
    <label>
      "First day"
      <input
        type="date"
        aria-invalid={is_wrong(@entry.typed_first, @entry.first())}
        disabled={has_left}
        value={edit @entry.typed_first}
      />
    </label>
    <label>
      "Days"
      <input
        aria-label="Days"
        aria-invalid={is_wrong(@entry.typed_days, @entry.days())}
        inputmode="numeric"
        value={edit @entry.typed_days}
      />
      if @entry.days() is none {
        <small>{words.days_range}</small>
      } else if @entry.journey() is some(journey) {
        <small>"Until {words.day(journey.last)}"</small>
      }
    </label>
    <label>
      "Pick-up" <select value={edit @entry.from} disabled={has_left}><DepotOptions/></select>
    </label>
    <label>"Drop-off" <select value={edit @entry.to}><DepotOptions/></select></label>
  </div>
}

view RiderFields(edit rider: RiderEntry, number: Int, has_left: Bool) {
  <input
    aria-label="Name of rider {number}"
    placeholder="Rider {number}"
    autocomplete="off"
    id="rider-{@rider.id}"
    value={edit @rider.name}
  />
  <span class="input">
    <input
      aria-label="Height of rider {number}"
      aria-invalid={is_wrong(@rider.typed_height, @rider.height())}
      placeholder="Height"
      inputmode="numeric"
      disabled={has_left}
      value={edit @rider.typed_height}
    />
    <span>"cm"</span>
  </span>
  <select aria-label="Bike for rider {number}" disabled={has_left} value={edit @rider.kind}>
    for kind in Kind.all { <option value={kind.name}>{kind.label}</option> }
  </select>
}

view Gets(seat: Seat, after: Register, rides: Rides) {
  booking = after.schedule.bookings.get(seat.booking) else return
  rider = after.schedule.rider(seat) else return

  if rides.get(seat) is some(ride) {
    <span class="plate">{words.bike(ride.bike)}</span>
    <span class="muted">"{rider.model().frame.cm} cm"</span>
    <Supply ride={ride} plan={after.schedule}/>
  } else {
    <span class="danger">{supply.why_no_bike(after, rider.model(), booking.journey)}</span>
  }
}
