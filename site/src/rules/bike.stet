// One bike, and the trips that it has made and will make.
import json { Json }
import ./service { Service }
import ./sizing { Model }
import ./trips { Day, DepotId, Journey, Seat, Trip }

part wrong_date

pub const max_bike_number = 99_999

// The number that's painted on the frame.
pub type BikeNumber = Int where 1 <= it <= max_bike_number, "Use a number from 1 to 99999."

// The office has said that the bike stands at `depot` from the morning of `day`.
pub data Correction { day: Day, depot: DepotId }

// The bike was a `model` before the day `until`, on which the office changed its type or frame.
pub data Former { model: Model, until: Day }

// The bike joined the fleet at `home`, on the day `added_on`. `model` is what it is now, and
// `formerly` is what it has been, oldest first.
pub type Bike {
  pub readonly model: Model,
  pub readonly home: DepotId,
  pub readonly added_on: Day,
  pub readonly service: Service,
  pub readonly trips: List<Trip>,
  pub readonly corrections: List<Correction> = [],
  pub readonly formerly: List<Former> = [],
}
  // Each trip leaves from the depot where the one before it ended, or where the bike was found
  // since.
  // allow(slow-guard): A bike makes a few dozen trips in a year, and is seldom corrected.
  claim every at, trip in @trips {
    previous: Journey? = if at == 0 { none } else { @trips[at - 1].journey }
    trip.journey.from == depot_after(previous, trip.journey.first, @home, @corrections)
  }
  // The corrections are in order, and none has the bike at a depot in the middle of a trip.
  // allow(slow-guard): The same.
  claim every later, correction in @corrections {
    every earlier in 0..later { @corrections[earlier].day < correction.day }
  }
  // allow(slow-guard): The same.
  claim every correction in @corrections {
    every trip in @trips {
      correction.day <= trip.journey.first or correction.day > trip.journey.last
    }
  }
  // No trip begins until every earlier one is over, and the whole cleaning time has passed.
  // allow(slow-guard): The same.
  claim every later, trip in @trips {
    every earlier in 0..later {
      trip.journey.first > @trips[earlier].journey.last + @trips[earlier].journey.cleaning_days
    }
  }
  claim every trip in @trips {
    trip.journey.first >= @added_on and @service.allows(trip.journey.first)
  }

pub Bike is Json

// Where a bike stands on the morning of `day`, if `previous` is its latest trip before then.
fn depot_after(previous: Journey?, day: Int, home: DepotId, corrections: [Correction]) -> DepotId {
  left_at = previous?.to else home
  latest = corrections.last_where(it => it.day <= day) else return left_at
  if previous is some(journey) and latest.day <= journey.last { left_at } else { latest.depot }
}

pub fn Bike.new(model: Model, home: DepotId, added_on: Day) -> Bike {
  Bike { model, home, added_on, service: Service(), trips: [] }
}

pub fn Bike.model_on(self, day: Day) -> Model {
  claim if @formerly.all(it => it.until <= day) { result == @model }

  @formerly.first_where(it => day < it.until)?.model else @model
}

// What the bike is as it sets out on this trip.
pub fn Bike.model_for(self, trip: Trip) -> Model { @model_on(trip.journey.first) }

// Whether it's the same type and frame as `other`, and always has been.
pub spec fn Bike.has_models_of(self, other: Bike) -> Bool {
  @model == other.model and identical(@formerly, other.formerly)
}

// A rider whose tour isn't over, and who left with this bike when it was another model.
pub fn Bike.misfit(self, today: Day) -> Seat? {
  @trips.first_where(trip => {
    trip.seat is not none and trip.journey.last >= today and @model_for(trip) != @model
  })?.seat
}

// Where the bike will be once all its trips are made.
pub fn Bike.ends_at(self) -> DepotId {
  depot_after(@trips.last()?.journey, @ready_on(), @home, @corrections)
}

// The first day on which it's clean and free, after all its trips and corrections.
pub fn Bike.ready_on(self) -> Int {
  clean_on = @trips.last()?.journey.ready_on() else @added_on
  max(clean_on, @corrections.last()?.day else clean_on)
}

// The same, but also out of the workshop. It's none for a bike that's retired.
pub fn Bike.free_from(self) -> Int? { @service.free_from(@ready_on()) }

// Whether it has been retired and not put back. It may still be finishing a trip.
pub fn Bike.is_retired(self) -> Bool {
  claim result == any hold in @service.holds { hold.back_on is none }

  @service.retires_on() is not none
}

// Whether it's out of service or due to be, or has yet to join the fleet.
pub fn Bike.can_be_put_back(self, today: Day) -> Bool {
  @service.free_from(today) != today or @added_on > today
}

pub fn Bike.carries(self, seat: Seat) -> Bool {
  claim result == any trip in @trips { trip.seat == seat }

  @trips.any(trip => trip.seat == seat)
}

pub fn Bike.can_make(self, trip: Trip) -> Bool {
  trip.journey.from == @ends_at()
    and trip.journey.first >= @ready_on()
    and @service.allows(trip.journey.first)
}

// Adds a trip after all the others, or returns false if the bike can't make it.
pub fn Bike.add_trip(edit self, trip: Trip) -> Bool {
  claim result == (old self).can_make(trip)
  claim @trips == if result { old @trips + [trip] } else { old @trips }
  claim identical(self, Bike { ..old self, trips: @trips })

  if not @can_make(trip) { return false }
  @trips.push(trip)
  true
}

// Drops all but the first `count` trips, and the corrections that came after the next one.
pub fn Bike.keep_trips(edit self, count: Size) {
  next = @trips.get(count) else return
  @corrections.truncate(count_until(@corrections, next.journey.first))
  @trips.truncate(count)
}

fn count_until(corrections: [Correction], day: Int) -> Size {
  corrections.find_where(it => it.day > day) else corrections.size
}

// Drops the trips that haven't started.
pub fn Bike.drop_planned_trips(edit self, today: Day) {
  claim @trips.size <= (old @trips).size and @trips == (old @trips)[..@trips.size]
  claim every at, trip in old @trips { (at < @trips.size) == trip.journey.has_started(today) }
  claim identical(self, Bike { ..old self, trips: @trips, corrections: @corrections })
  claim every it: Correction {
    if it.day <= today { @corrections.has(it) == (old @corrections).has(it) }
  }

  @keep_trips(@trips.find_where(trip => not trip.journey.has_started(today)) else @trips.size)
}

// The bike with just the trips and the corrections of today and earlier.
pub fn Bike.as_of(self, today: Day) -> Bike {
  claim every it: Correction {
    result.corrections.has(it) == (@corrections.has(it) and it.day <= today)
  }

  var so_far = self
  so_far.drop_planned_trips(today)
  so_far.drop_later_corrections(today)
  so_far
}

// Whether it left before today, on a trip that isn't over.
pub spec fn Bike.is_still_out(self, today: Day) -> Bool {
  any trip in @trips { trip.journey.first < today <= trip.journey.last }
}

// Puts the bike at a depot from today, and drops its trips from today on.
pub fn Bike.correct_place(edit self, depot: DepotId, today: Day) {
  proved require not @is_still_out(today)

  // Earlier days stay as they were recorded, and so do its cleaning and its holds.
  claim every day: Day { day >= today or @place_on(day) == (old self).place_on(day) }
  claim every at, trip in old @trips { trip.journey.first >= today or @trips.get(at) == trip }
  claim identical(self, Bike { ..old self, trips: @trips, corrections: @corrections })
  claim if @place_on(today) is not :not_in_fleet { @depot_on(today) == depot }

  @keep_trips(@trips.find_where(trip => trip.journey.first >= today) else @trips.size)
  @corrections.truncate(count_until(@corrections, today - 1))
  @corrections.push(Correction { day: today, depot })
}

// Makes the bike another model from today, and drops its rides from today on and the van trips that
// haven't started.
pub fn Bike.change_model(edit self, model: Model, today: Day) {
  proved require not @is_still_out(today)
  claim @model == model

  // Earlier days stay as they were, and so do its cleaning and its holds.
  claim every day: Day { day >= today or @model_on(day) == (old self).model_on(day) }
  claim every day: Day { day >= today or @place_on(day) == (old self).place_on(day) }
  claim identical(@service, old @service)

  // So does today, but that a rider who was to pick it up leaves it at the depot.
  claim if (old self).place_on(today) is :away(trip) and trip.seat is not none {
    @place_on(today) == :ready(trip.journey.from)
  } else {
    @place_on(today) == (old self).place_on(today)
  }

  claim @trips.size <= (old @trips).size and @trips == (old @trips)[..@trips.size]
  claim every at, trip in old @trips {
    (at < @trips.size)
      == (trip.journey.first < today or (trip.journey.first == today and trip.seat is none))
  }

  @drop_planned_trips(today)
  if @trips.last() is some(trip) and trip.seat is not none and trip.journey.first == today {
    @keep_trips(@trips.size - 1)
  }

  @formerly.push(Former { model: @model, until: today })
  @model = model
}

// Gives the trip at this position another return. Its holds make way for it, and each of its later
// trips is kept if it can still be made.
pub fn Bike.correct_return(edit self, at: Size, journey: Journey) {
  require @trips.get(at) is some(was)
    and (journey.from, journey.first) == (was.journey.from, was.journey.first)
  spec before = old @trips
  claim @has_models_of(old self) and at < @trips.size
  claim every earlier in 0..at { @trips[earlier] == before[earlier] }
  claim @trips[at] == Trip { journey, seat: before[at].seat }
  claim every position, trip in @trips {
    position <= at or any later in at + 1..before.size { before[later] == trip }
  }

  claim every today: Day {
    @service.keeps_all_but(old @service, journey.first, journey.last, today)
  }

  ride = Trip { journey, seat: @trips[at].seat }
  later: List<Trip> = copy @trips[at + 1..]
  @keep_trips(at)
  if not @add_trip(ride) { panic("it left just as it had") }
  if not @set_service(@service.after_ride(journey)) { panic("no hold begins sooner than it did") }
  for trip in later { _ = @add_trip(trip) }
}

// The latest correction between the trip at this position and the next one.
pub fn Bike.correction_after(self, at: Size) -> Correction? {
  @corrections.last_where(it => {
    it.day > @trips[at].journey.last
      and (@trips.get(at + 1) is not some(next) or it.day <= next.journey.first)
  })
}

// Returns false if one of the bike's trips starts while it would be out of service.
pub fn Bike.set_service(edit self, service: Service) -> Bool {
  if not @trips.all(trip => service.allows(trip.journey.first)) { return false }
  @service = service
  true
}

// The first day on which it can be taken out of service. One that's out finishes its trip.
pub fn Bike.hands_in_on(self, today: Day) -> Day {
  if @place_on(today) is :away(trip) { trip.journey.last + 1 } else { today }
}

// A bike that's to go out of service after its trip does so when that really ends. Its planned
// trips have to be dropped first.
pub fn Bike.follow_hand_in(edit self, today: Day) {
  claim identical(self, Bike { ..old self, service: @service })
  claim @service.has_past_of(old @service, today)
  claim if (old self).has_joined_by(today) { @has_joined_by(today) }

  if @service.holds.all(hold => hold.since <= today) { return }
  moved = @service.handed_in_on(@hands_in_on(today), today)
  if not @set_service(moved) { panic("it has a trip that hasn't started") }
}

pub type Place = away(Trip) | cleaning(DepotId) | workshop(DepotId) | ready(DepotId) | not_in_fleet

pub fn Bike.place_on(self, day: Day) -> Place {
  // The bike is on each trip for all of its days, so two trips never share a day.
  claim every trip in @trips {
    if trip.journey.covers(day) { result == :away(trip) }
  }

  claim if result is :away(trip) { @trips.has(trip) and trip.journey.covers(day) }

  // Between trips, it's at the depot where it was left, which is where the next trip leaves from,
  // unless a correction comes in between.
  claim if result is :ready(depot) | :cleaning(depot) | :workshop(depot) {
    every at, trip in @trips {
      Journey { from, to, first, last, .. } = trip.journey
      is_next = first > day and (at == 0 or @trips[at - 1].journey.last < day)
      is_latest = last < day and (at + 1 == @trips.size or @trips[at + 1].journey.first > day)

      (not is_next or from == depot or @is_corrected_between(day, first))
        and (not is_latest or to == depot or @is_corrected_between(last, day))
    }
  }

  // After a correction it's at that depot, until its next trip or correction.
  claim if result is :ready(depot) | :cleaning(depot) | :workshop(depot) {
    every correction in @corrections {
      correction.depot == depot
        or correction.day > day
        or @is_corrected_between(correction.day, day)
        or any trip in @trips { correction.day <= trip.journey.first <= day }
    }
  }

  // It has a place on every day from when it joins the fleet, unless it's retired.
  claim if result is :not_in_fleet { day < @added_on or @service.is_held(:retired, day) }
  claim if result is :workshop(_) { @service.is_held(:workshop, day) }

  // It's never called ready while it's being cleaned or is out of service.
  claim if result is :ready(_) | :cleaning(_) { @service.allows(day) }
  claim if result is :ready(_) {
    every trip in @trips {
      day < trip.journey.first or day > trip.journey.last + trip.journey.cleaning_days
    }
  }

  latest = @trips.last_where(trip => trip.journey.first <= day)
  if latest is some(trip) and trip.journey.covers(day) { return :away(trip) }
  if day < @added_on or @service.is_held(:retired, day) { return :not_in_fleet }

  depot = depot_after(latest?.journey, day, @home, @corrections)
  if @service.is_held(:workshop, day) { return :workshop(depot) }
  if latest is some(trip) and day < trip.journey.ready_on() { return :cleaning(depot) }
  :ready(depot)
}

spec fn Bike.is_corrected_between(self, after: Day, until: Day) -> Bool {
  any correction in @corrections { after < correction.day <= until }
}

// The depot where it stands on that day, or where a rider picks it up then.
pub fn Bike.depot_on(self, day: Day) -> DepotId? {
  match @place_on(day) {
    :ready(depot) | :cleaning(depot) | :workshop(depot) => depot
    :away(trip) if trip.seat is not none and trip.journey.first == day => trip.journey.from
    else => none
  }
}
