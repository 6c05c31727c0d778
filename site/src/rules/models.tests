// The office changes a bike's type or frame. The days are those of March, and the bookings are
// entered on the 1st.
import json
import ../testing/examples {
  ann, assen, bike_of, bob, book, book_tall, booked, changed, city_53, city_57, cy, delft, diary,
  first_party, gouda,
}
import ./change { BikeCount, Change, Refusal }
import ./outlook
import ./register { Register }
import ./sizing { Model }
import ./trips { Day }
import ./van { Limits }

const trekking_53 = Model { kind: :trekking, frame: :m }

// Ann rides bike 1 from Delft to Gouda on 2 to 4.
fn short_tour(bikes: BikeCount = 1) -> Register {
  booked(bikes, [book(["Ann"], delft, gouda, 2, 4)])
}

fn models(register: Register, first: Day, last: Day) -> List<Model> {
  List.filled_by(last - first + 1, at => register.schedule.bikes[1].model_on(first + at))
}

test "a bike goes from the riders it no longer suits to one who was flagged, whatever the van" {
  planned = booked(1, [
    book(["Ann"], delft, gouda, 5, 8),
    book(["Bob"], gouda, delft, 10, 13),
    book_tall("Cy", assen, delft, 5, 8),
    :set_limits(each(Limits {}, Limits { most_runs: 1 })),
  ])

  rebuilt = planned.after(:change_model(1, city_57), 1)
  expect [ann, bob, cy].map(seat => bike_of(rebuilt, seat)) == [none, none, 1]
  expect diary(rebuilt, 1, 1, 10) == "...VRRRRC."
  expect rebuilt.schedule.bookings == planned.schedule.bookings

  back = rebuilt.after(:change_model(1, city_53), 1)
  expect back.schedule.bikes[1].trips == planned.schedule.bikes[1].trips
}

test "a bike is what it was on each earlier day, however often it's changed, and that's saved" {
  often = changed(short_tour(), [:change_model(1, trekking_53), :change_model(1, city_57)], 5)
    .after(:change_model(1, trekking_53), 7)
  expect models(often, 4, 8) == [city_53, city_57, city_57, trekking_53, trekking_53]
  expect diary(often, 1, 1, 6) == ".RRRC." and bike_of(often, ann) == 1
  expect json.decode<Register>(json.encode(often)) == often
}

test "a change is refused if it's none, or the bike is gone" {
  expect short_tour().after(:change_model(1, city_53), 1) fails Refusal.same_model(1, city_53)
  expect short_tour().after(:change_model(2, city_57), 1) fails :gone
}

test "a rider who left before today keeps a bike that fits, though another is spare" {
  expect short_tour(2).after(:change_model(1, city_57), each(3, 4)) fails Refusal.on_tour(1, ann, 4)
  expect changed(short_tour(2), [:swap_bike(ann, 2), :change_model(1, city_57)], 3) succeeds
}

test "a rider who leaves today gives the bike up at the depot, and is first in line for another" {
  planned = short_tour(2).after(book(["Bob"], delft, gouda, 3, 4), 1)
  rebuilt = planned.after(:change_model(1, city_57), 2)
  expect [ann, bob].map(seat => bike_of(rebuilt, seat)) == [2, none]
  expect rebuilt.schedule.bikes[1].place_on(2) == :ready(delft)
}

test "a bike in today's van stays in it, and the van's later trips for it are dropped" {
  planned = booked(1, [book(["Ann"], gouda, delft, 5, 8), book(["Bob"], assen, delft, 12, 13)])
  expect diary(planned, 1, 3, 12) == ".VRRRRC.VR"
  rebuilt = planned.after(:change_model(1, city_57), 4)
  expect diary(rebuilt, 1, 3, 12) == ".V........" and rebuilt.schedule.bikes[1].ends_at() == gouda
}

test "a retired bike stays retired, and one that was found elsewhere today stays there" {
  retired = changed(short_tour(), [:retire(1), :change_model(1, city_57)], 6)
  expect diary(retired, 1, 4, 8) == "RC---" and retired.schedule.bikes[1].model == city_57

  found = changed(short_tour(), [:correct_place(1, assen), :change_model(1, city_57)], 5)
  expect found.schedule.bikes[1].place_on(5) == :cleaning(assen)
}

test "a swap takes only a bike that fitted on the first day, and still does" {
  planned = short_tour(2).after(:add_bikes(3, 1, city_57, delft), 1)
  exchange: List<Change> = [:change_model(2, city_57), :change_model(3, city_53)]

  in_time = changed(planned, exchange, 2)
  expect outlook.spare_bikes(in_time.schedule, ann, 3) == [3]
  expect bike_of(in_time.after(:swap_bike(ann, 3), 3), ann) == 3

  too_late = changed(planned, exchange, 3)
  expect outlook.spare_bikes(too_late.schedule, ann, 3).is_empty()
  expect too_late.after(:swap_bike(ann, each(2, 3)), 3) fails :bike_not_free
}

test "a late return shows what was ridden, but can't put a rider on a bike that no longer fits" {
  rebuilt = short_tour().after(:change_model(1, city_57), 5)
  late = rebuilt.after(:correct_return(first_party, 6, assen), 7)
  expect diary(late, 1, 1, 8) == ".RRRRRC." and late.schedule.bikes[1].model == city_57
  expect late.schedule.bikes[1].model_for(late.schedule.bikes[1].trips[0]) == city_53

  still_out = Change.correct_return(first_party, each(7, 9), assen)
  expect rebuilt.after(still_out, 7) fails Refusal.changed_since(1, ann)
  expect changed(rebuilt, [:change_model(1, city_53), still_out], 7) succeeds
}

test "a change under a wrong date counts from today, unless the bike turns out to be with a rider" {
  (today, model) = each((1, city_57), (2, city_53), (4, city_53), (5, city_57))
  righted = short_tour(2).after(:change_model(1, city_57), 20).after(:correct_date, today)
  expect models(righted, today - 1, today) == [city_53, model]
  expect righted.schedule.bikes[1].model == model and righted.has_sound_models()
  expect bike_of(righted, ann) == if today == 1 { 2 } else { 1 }

  with_bob = righted.after(book_tall("Bob", gouda, delft, 8, 9), today)
  expect (bike_of(with_bob, bob) == 1) == (model == city_57)
}

test "a rider whose tour was over only by a wrong date still counts as having had a bike" {
  planned = booked(1, [
    :add_bikes(2, 1, city_57, delft),
    book(["Ann"], delft, gouda, 5, 8),
    book(["Bob"], delft, gouda, 4, 8),
  ])

  exchanged = changed(planned, [:change_model(1, city_57), :change_model(2, city_53)], 20)
  expect [ann, bob].map(seat => bike_of(exchanged.after(:correct_date, 1), seat)) == [2, none]
}

test "a saved register isn't sound if a change is dated too late, or a rider no longer fits" {
  rebuilt = short_tour().after(:change_model(1, city_57), 5)
  expect rebuilt.has_sound_models()

  saved = json.encode(rebuilt)
  too_late = saved.replace(`"until":5`, `"until":6`)
  mid_tour = saved.replace(`"until":5`, `"until":3`).replace(`"changed_on":5`, `"changed_on":3`)
  expect not json.decode<Register>(each(too_late, mid_tour)).has_sound_models()

  // Ann would have left with the 57 cm.
  expect json.try_decode<Register>(saved.replace(`"until":5`, `"until":2`)) is none
}
