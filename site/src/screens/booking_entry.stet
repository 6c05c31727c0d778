// What has been typed in the booking form, which may be half filled. Numbers and dates are kept as
// text, since a field that's tied to another type loses a wrong entry at the next click.
import time
import unicode
import ../rules/booking { Booking, Rider, Tour, TourDays, TourId }
import ../rules/sizing { Height, Kind }
import ../rules/trips { Day, DepotId, Journey, RiderId }
import ../words

pub data RiderEntry { key id: Int, name: Text = "", typed_height: Text = "", kind: Kind }

pub fn RiderEntry.height(self) -> Height? { Height.of(try whole_number(@typed_height)) }

// Its digits may be those of any script.
fn whole_number(typed: Str) -> Int? {
  var digits = ""
  for c in unicode.trim(typed).chars {
    if unicode.digit_value(c) is some(digit) { digits.add("{digit}") } else { digits.push_char(c) }
  }

  digits.to_int()
}

// The tour and the depots are ids. `last_rider_id` only grows, so that a new rider is never taken
// for one who was removed.
pub data Entry {
  party: Text,
  tour: Int,
  from: Int,
  to: Int,
  typed_first: Text,
  typed_days: Text,
  riders: List<RiderEntry>,
  last_rider_id: Int,
}

pub fn Entry.blank(id: TourId, tour: Tour, first: Day) -> Entry {
  riders = Map<RiderId, Rider>()
  var entry = Entry.of(Booking { party: "", tour: id, journey: tour.starting(first), riders })
  entry.add_rider()
  entry
}

pub fn Entry.of(booking: Booking) -> Entry {
  journey = booking.journey
  riders = booking.riders.map((id, it) => RiderEntry {
    id: Int(id),
    name: it.name,
    typed_height: "{it.height}",
    kind: it.kind,
  })

  Entry {
    party: booking.party,
    tour: Int(booking.tour),
    from: Int(journey.from),
    to: Int(journey.to),
    typed_first: "{words.date_of(journey.first)}",
    typed_days: "{journey.last - journey.first + 1}",
    riders,
    last_rider_id: riders.map(it => it.id).max() else 0,
  }
}

pub fn Entry.choose_tour(edit self, id: TourId, tour: Tour) {
  (@tour, @from, @to, @typed_days) = (Int(id), Int(tour.from), Int(tour.to), "{tour.days}")
}

// A party usually rides one kind of bike, so a new rider starts with the last one's.
pub fn Entry.add_rider(edit self) {
  @last_rider_id += 1
  @riders.push(RiderEntry { id: @last_rider_id, kind: @riders.last()?.kind else :trekking })
}

pub fn Entry.first(self) -> Day? { time.Date.parse(@typed_first)?.day_number() }

pub fn Entry.days(self) -> TourDays? { TourDays.of(try whole_number(@typed_days)) }

pub fn Entry.journey(self) -> Journey? {
  first = try @first()
  last = try Day.of(first + (try @days()) - 1)
  Journey { from: DepotId(@from), to: DepotId(@to), first, last, cleaning_days: 0 }
}

// The booking so far, which leaves out the riders who have no height yet.
pub fn Entry.booking(self) -> Booking? {
  var riders = Map<RiderId, Rider>()
  for at, rider in @riders {
    height = rider.height() else continue
    typed = unicode.trim(rider.name)
    name: Text = if typed.is_empty() { "Rider {at + 1}" } else { typed }
    riders[RiderId(rider.id)] = Rider { name, height, kind: rider.kind }
  }

  Booking { party: unicode.trim(@party), tour: TourId(@tour), journey: try @journey(), riders }
}

// The same without its names, which don't affect the plan. So typing one needn't plan it again.
pub fn Entry.nameless(self) -> Booking? {
  var blank = Entry { ..self, party: "" }
  for edit rider in blank.riders { rider.name = "" }
  blank.booking()
}

// What has to be filled in before it can be saved.
pub fn Entry.missing(self) -> Text? {
  if unicode.trim(@party).is_empty() { return "Give the party a name." }
  if @days() is none { return "Enter the number of days. {words.days_range}" }
  if @journey() is none { return "Choose the first day." }
  at = try @riders.find_where(rider => rider.height() is none)
  "Enter the height of rider {at + 1}, or remove them. {words.height_range}"
}
