// Mends a bike's record after the device's clock has been ahead. Only a wrong clock can put a
// correction, a change of type or frame, or the day that a bike joins the fleet after today.
part of bike

pub spec fn Bike.has_joined_by(self, day: Day) -> Bool {
  @added_on <= day and @service.is_put_back_by(day)
}

// A bike that was added or put back in service on a later day is in the fleet from today, and its
// later corrections are dropped. Its planned trips have to be dropped first.
//
// This runs before every plan, and not just when the office corrects the date, because an earlier
// version of the page corrected that and left such bikes out of the fleet.
pub fn Bike.mend_dates(edit self, today: Day) {
  proved require every trip in @trips { trip.journey.has_started(today) }
  claim identical(self, Bike {
    ..old self,
    added_on: @added_on,
    service: @service,
    corrections: @corrections,
  })

  claim @service.has_past_of(old @service, today) and @has_joined_by(today)
  claim every it: Correction {
    @corrections.has(it) == ((old @corrections).has(it) and it.day <= today)
  }

  @drop_later_corrections(today)
  @added_on = min(@added_on, today)
  @service = @service.put_back_by(today)
}

fn Bike.drop_later_corrections(edit self, today: Day) {
  proved require every trip in @trips { trip.journey.has_started(today) }

  @corrections.truncate(count_until(@corrections, today))
}

// A later change of type or frame counts from today, but a bike that's with a rider is what they
// left with. The planned trips are dropped, since the bike may no longer fit their riders.
//
// This runs only when the office corrects the date, since no other change may alter a bike's model.
pub fn Bike.mend_models(edit self, today: Day) {
  claim @trips.size <= (old @trips).size and @trips == (old @trips)[..@trips.size]
  claim every at, trip in old @trips { (at < @trips.size) == trip.journey.has_started(today) }
  claim every trip in @trips {
    trip.seat is none or @model_for(trip) == (old self).model_for(trip)
  }

  claim identical(@service, old @service)

  @drop_planned_trips(today)
  if @place_on(today) is :away(trip) and trip.seat is not none { @model = @model_for(trip) }
  @formerly = @formerly.map(it => Former { ..it, until: min(it.until, today) })
}
