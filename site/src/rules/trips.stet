// The ways that a bike leaves a depot: under a rider, or in the van.
import json { Json }
import time

// Everything is planned in whole days, which are counted from 1970.
pub type Day = time.DayNumber

// No tour or stay in the workshop may end further ahead than this.
pub const max_days_ahead = 5 * 366

pub type DepotId = distinct Int
pub type BookingId = distinct Int
pub type RiderId = distinct Int

pub const max_cleaning_days = 3

pub type CleaningDays = Int where 0 <= it <= max_cleaning_days

// A bike is away from the `first` day to the `last`, including both. Then it's cleaned at `to`.
pub data Journey { from: DepotId, to: DepotId, first: Day, last: Day, cleaning_days: CleaningDays }
  where first <= last

// One rider of one booking.
pub data Seat { booking: BookingId, rider: RiderId }

// A trip that has no seat is made by van.
pub data Trip { journey: Journey, seat: Seat? }
pub Trip is Json

pub fn Journey.covers(self, day: Int) -> Bool {
  claim result == not (day < @first or day > @last)

  @first <= day <= @last
}

// A tour counts as started from the morning of its first day.
pub fn Journey.has_started(self, today: Day) -> Bool { @first <= today }

// The first day on which the bike can leave again.
pub fn Journey.ready_on(self) -> Int { @last + @cleaning_days + 1 }

// A van takes one day, and leaves a bike as clean as it found it.
pub fn van_trip(from: DepotId, to: DepotId, day: Day) -> Trip {
  Trip { journey: Journey { from, to, first: day, last: day, cleaning_days: 0 }, seat: none }
}
