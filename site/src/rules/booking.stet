// A party of riders, booked on a tour.
import json { Json }
import ./sizing { Height, Kind, Model }
import ./trips { Journey, RiderId }

pub type TourId = distinct Int

pub data Rider { name: Text, height: Height, kind: Kind }

// The journey starts as a copy of the tour's, and is the party's own from then on.
pub data Booking { party: Text, tour: TourId, journey: Journey, riders: Map<RiderId, Rider> }
pub Booking is Json

pub fn Rider.fits(self, model: Model) -> Bool {
  claim result
    == (model.kind == @kind and model.frame.shortest <= @height and @height <= model.frame.tallest)

  model == @model()
}

// The model of bike that this rider needs.
pub fn Rider.model(self) -> Model { Model { kind: @kind, frame: sizing.frame_for(@height) } }

// Whether the party leaves just as `other` does: from the same depot, on the same day, and with the
// same riders needing the same bikes. Only its names and its return may differ.
pub fn Booking.leaves_as(self, other: Booking) -> Bool {
  @journey.from == other.journey.from
    and @journey.first == other.journey.first
    and @riders.size == other.riders.size
    and other.riders.all((id, rider) => @riders.get(id)?.model() == rider.model())
}
