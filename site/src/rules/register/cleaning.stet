// Keeps each booking that isn't over at its drop-off depot's cleaning time.
part of register

// Whether each booking that isn't over records the time that its drop-off depot takes.
pub fn Register.has_depots_cleaning_times(self, today: Day) -> Bool {
  claim if result { @leaves_time_to_clean(today) }
  claim result == every _, booking in @schedule.bookings {
    if booking.journey.last >= today and @depots.get(booking.journey.to) is some(depot) {
      booking.journey.cleaning_days == depot.cleaning_days
    }
  }

  @schedule.bookings.all((_, booking) => @new_cleaning_time(booking.journey, today) is none)
}

// No bike that's handed in from today on leaves again before that depot has had time to clean it.
spec fn Register.leaves_time_to_clean(self, today: Day) -> Bool {
  every _, bike in @schedule.bikes {
    every later, trip in bike.trips {
      every ride in bike.trips[..later] {
        if ride.seat is not none
            and ride.journey.last >= today
            and @depots.get(ride.journey.to) is some(depot) {
          trip.journey.first > ride.journey.last + depot.cleaning_days
        }
      }
    }
  }
}

// The depot's cleaning time, if the journey has another and its bikes haven't been handed in yet.
fn Register.new_cleaning_time(self, journey: Journey, today: Day) -> CleaningDays? {
  days = (try @depots.get(journey.to)).cleaning_days
  if journey.last >= today and journey.cleaning_days != days { days } else { none }
}

fn Register.copy_cleaning_times(edit self, today: Day) {
  claim @schedule.keeps_started(old @schedule, today, none)
  claim @schedule.keeps_service(old @schedule, today, none)
  claim @has_depots_cleaning_times(today)
  claim every id: BookingId {
    if (old self).has_present_cleaning_time(id) { @has_present_cleaning_time(id) }
  }

  claim every id: BookingId {
    is_alike(@schedule.bookings.get(id), (old @schedule).bookings.get(id))
  }

  ids = @schedule.bookings.keys()
  for at, id in ids {
    invariant @schedule.keeps_started(old @schedule, today, none)
    invariant @schedule.keeps_service(old @schedule, today, none)
    invariant every other, booking in @schedule.bookings {
      ids[at..].has(other) or @new_cleaning_time(booking.journey, today) is none
    }

    booking = @schedule.bookings[id]
    days = @new_cleaning_time(booking.journey, today) else continue
    @schedule.set_booking(id, booking.with_cleaning(days))
  }
}
