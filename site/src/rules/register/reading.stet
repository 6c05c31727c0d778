// Checks a register that has been read from the browser or from a backup, and mends what can be.
part of register

// Whether it has everything that it names. One that's read from a file may not.
pub fn Register.is_complete(self) -> Bool {
  @used_depots().all(id => @depots.has(id))
    and @van.booked.all(run => @depots.has(run.from) and @depots.has(run.to))
    and @depots.all((id, _) => Int(id) < @next_id)
    and @tours.all((id, _) => Int(id) < @next_id)
    and @schedule.bookings.all((id, booking) => Int(id) < @next_id and @tours.has(booking.tour))
}

// Whether each bike that was given another type or frame had it by the last change, and then fitted
// its riders whose tours weren't over. In one that's read from a file, it may not.
pub fn Register.has_sound_models(self) -> Bool {
  @schedule.bikes.all(
    (_, bike) => bike.formerly.is_empty()
      or (@changed_on is some(day)
        and bike.formerly.all(it => it.until <= day)
        and bike.misfit(day) is none)
  )
}

// Whether the van can drive all its runs after today.
pub fn Register.keeps_limits(self, today: Day) -> Bool {
  claim if result { workload.can_be_driven(@schedule, @van, today) }

  @van.ruled_out(today).is_empty() and workload.is_within_limits(@schedule, @van, today)
}

// The same register, unless a booking has another cleaning time than its depot, or the plan breaks
// the van's limits. Then it's planned again.
pub fn Register.mended(self, today: Day) -> Register {
  claim result.has_depots_cleaning_times(today) and result.leaves_time_to_clean(today)
  claim result.schedule.keeps_started(@schedule, today, none)
  claim workload.can_be_driven(result.schedule, result.van, today)
  claim result.van.limits == @van.limits
  claim if @has_depots_cleaning_times(today) and @keeps_limits(today) { identical(result, self) }

  var next = copy self
  if not @has_depots_cleaning_times(today) or not @keeps_limits(today) {
    next.van.release_ruled_out(today)
    next.plan(@schedule, today)
  }

  next
}
