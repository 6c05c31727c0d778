// The tours on offer, and the parties of riders who book them.
import json { Json }
import ./sizing { Height, Kind, Model }
import ./trips { CleaningDays, Day, DepotId, Journey, RiderId }

pub type TourId = distinct Int

pub const max_tour_days = 90

pub type TourDays = Int where 1 <= it <= max_tour_days, "A tour takes from 1 to 90 days."

// `days` counts both the day of the pick-up and the day of the drop-off.
pub data Tour { name: Text, from: DepotId, to: DepotId, days: TourDays }
pub Tour is Json

pub data Rider { name: Text, height: Height, kind: Kind }

// The journey starts as a copy of the tour's, and is the party's own from then on.
pub data Booking { party: Text, tour: TourId, journey: Journey, riders: Map<RiderId, Rider> }
pub Booking is Json

pub fn Rider.fits(self, model: Model) -> Bool {
  // The bike is of the type that they asked for, and their height is in its frame's range.
  claim result
    == (model.kind == @kind and model.frame.shortest <= @height and @height <= model.frame.tallest)

  model == @model()
}

// The model of bike that this rider needs.
pub fn Rider.model(self) -> Model { Model { kind: @kind, frame: sizing.frame_for(@height) } }

// Whether the party leaves just as `other` does: from the same depot, on the same day, and with the
// same riders needing the same bikes. Only its names and its return may differ.
pub fn Booking.leaves_as(self, other: Booking) -> Bool {
  @journey.from == other.journey.from
    and @journey.first == other.journey.first
    and @riders.size == other.riders.size
    and other.riders.all((id, rider) => @riders.get(id)?.model() == rider.model())
}

pub fn Booking.with_cleaning(self, cleaning_days: CleaningDays) -> Booking {
  claim result.journey.cleaning_days == cleaning_days
  claim Journey { ..result.journey, cleaning_days: @journey.cleaning_days } == @journey
  claim identical(Booking { ..result, journey: @journey }, self)

  Booking { ..self, journey: Journey { ..@journey, cleaning_days } }
}

// The register fills in the cleaning time when the booking is saved.
pub fn Tour.starting(self, first: Day) -> Journey {
  Journey { from: @from, to: @to, first, last: first + @days - 1, cleaning_days: 0 }
}
