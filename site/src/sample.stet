// A made-up company in the middle of its season, for a first visit.
import ./rules/booking { Booking, Rider, Tour, TourDays }
import ./rules/change { BikeCount, Change }
import ./rules/depot { Depot }
import ./rules/outlook
import ./rules/register { Register }
import ./rules/sizing { Frame, Height, Kind, Model }
import ./rules/trips { CleaningDays, Day, DepotId, RiderId }
import ./rules/van { Limits }
import ./towns

table Base   | town: Str    | cleaning_days: CleaningDays {
  amsterdam  | "Amsterdam"  | 1
  middelburg | "Middelburg" | 1
  maastricht | "Maastricht" | 1
  arnhem     | "Arnhem"     | 1
  groningen  | "Groningen"  | 2
  rotterdam  | "Rotterdam"  | 0
}

table Route | title: Str             | from: Base  | to: Base    | days: TourDays {
  dunes     | "North Sea Dunes"      | :amsterdam  | :middelburg | 7
  heath     | "Delta and Heath"      | :middelburg | :maastricht | 7
  maas      | "Down the Maas"        | :maastricht | :arnhem     | 6
  hanse     | "Hanseatic Towns"      | :arnhem     | :groningen  | 7
  lakes     | "Frisian Lakes"        | :groningen  | :amsterdam  | 7
  rivers    | "Rivers and Windmills" | :arnhem     | :rotterdam  | 5
  tulips    | "Tulips and Cheese"    | :rotterdam  | :amsterdam  | 4
}

// How many bikes of which model each depot began the season with.
const fleet: List<(Base, BikeCount, Kind, Frame)> = [
  (:amsterdam, 3, :electric, :m), (:arnhem, 3, :electric, :m), (:groningen, 1, :electric, :m),
  (:amsterdam, 2, :electric, :l), (:arnhem, 2, :electric, :l), (:groningen, 1, :electric, :l),
  (:maastricht, 2, :trekking, :m), (:middelburg, 3, :trekking, :m),
  (:maastricht, 2, :trekking, :l), (:middelburg, 1, :trekking, :l), (:amsterdam, 1, :trekking, :l),
  (:maastricht, 1, :trekking, :xl), (:middelburg, 1, :trekking, :xl),
  (:rotterdam, 1, :city, :junior), (:rotterdam, 1, :city, :xs), (:rotterdam, 2, :city, :m),
  (:rotterdam, 1, :city, :l),
]

// Each party's first day is counted from today. Its riders all want the same kind of bike.
const parties: List<(Text, Route, Int, Kind, List<(Text, Height)>)> = [
  ("Lindqvist", :dunes, -11, :electric, [("Maja", 168), ("Erik", 183), ("Elsa", 171)]),
  ("Okafor", :hanse, -9, :electric, [("Ada", 166), ("Chidi", 180)]),
  (
    "Leeds Wheelers",
    :maas,
    -4,
    :trekking,
    [("Tom", 188), ("Priya", 165), ("Joe", 179), ("Sam", 176)],
  ),
  ("Moreau", :heath, -3, :electric, [("Claire", 167), ("Luc", 178), ("Inès", 172)]),
  ("Tanaka", :lakes, -2, :electric, [("Yui", 165), ("Haruto", 176)]),
  ("Brennan", :tulips, -1, :city, [("Aoife", 169), ("Conor", 182), ("Niamh", 146), ("Finn", 131)]),
  ("Rossi", :dunes, 0, :electric, [("Giulia", 170), ("Marco", 177)]),
  ("Novak", :heath, 1, :trekking, [("Petra", 173), ("Jan", 191), ("Eva", 166)]),
  ("Schneider", :lakes, 2, :electric, [("Heike", 171), ("Uwe", 184)]),
  ("Oslo Book Club", :rivers, 3, :trekking, [("Ingrid", 174), ("Lars", 187), ("Nils", 181)]),
  ("Fischer", :rivers, 4, :electric, [("Lena", 169), ("Jonas", 179), ("Greta", 173)]),
  ("García", :maas, 5, :electric, [("Lucía", 165), ("Mateo", 179), ("Sofía", 168)]),
  ("Dubois", :dunes, 6, :city, [("Anne", 170), ("Paul", 180), ("Léa", 150)]),
  ("Whitfield", :dunes, 7, :electric, [("June", 167), ("Harold", 181)]),
  ("Kowalski", :tulips, 8, :trekking, [("Zofia", 172), ("Piotr", 186), ("Adam", 178)]),
  ("Walsh", :lakes, 8, :trekking, [("Tess", 168), ("Owen", 180)]),
  ("Haddad", :heath, 9, :electric, [("Leila", 169), ("Omar", 183)]),
  (
    "Boston Spokes",
    :maas,
    10,
    :trekking,
    [("Kate", 171), ("Dan", 193), ("Mia", 167), ("Big Jim", 199)],
  ),
  ("Chen", :hanse, 12, :electric, [("Mei", 166), ("Wei", 175), ("Lin", 170)]),
  ("Costa", :heath, 12, :electric, [("Bia", 166), ("Tiago", 178)]),
  ("Silva", :rivers, 13, :electric, [("Ana", 168), ("Rui", 177)]),
  ("Andersen", :dunes, 14, :trekking, [("Freja", 174), ("Mads", 189), ("Emil", 182)]),
  ("Patel", :tulips, 16, :city, [("Nisha", 165), ("Raj", 176), ("Arun", 135)]),
  ("Murphy", :hanse, 17, :trekking, [("Orla", 170), ("Sean", 185), ("Ciara", 168)]),
  ("Meier", :maas, 18, :electric, [("Ursula", 172), ("Reto", 180)]),
  ("Nguyen", :lakes, 21, :electric, [("Linh", 165), ("Minh", 175), ("Thao", 167)]),
]

const limits = Limits { most_bikes: 4, most_runs: 2, weekdays_off: [:sunday] }

const season_opened_days_ago = 14

pub fn company(today: Day) -> Register {
  opening = today - season_opened_days_ago

  var register = Register()
  for base in Base.all {
    register = with_change(register, :save_depot(none, depot_at(base)), opening)
  }

  for route in Route.all {
    (from, to) = (depot_id(register, route.from), depot_id(register, route.to))
    tour = Tour { name: route.title, from, to, days: route.days }
    register = with_change(register, :save_tour(none, tour), opening)
  }

  for (base, count, kind, frame) in fleet {
    first = 101 + register.schedule.bikes.size
    bikes = Change.add_bikes(first, count, Model { kind, frame }, depot_id(register, base))
    register = with_change(register, bikes, opening)
  }

  for (party, route, offset, kind, people) in parties {
    (id, tour) = (register.tours.keys()[Int(route)], register.tours.values()[Int(route)])
    var riders = Map<RiderId, Rider>()
    for at, (name, height) in people { riders[RiderId(at + 1)] = Rider { name, height, kind } }
    booking = Booking { party, tour: id, journey: tour.starting(today + offset), riders }
    register = with_change(register, :save_booking(none, booking), opening)
  }

  register = with_change(register, :set_limits(limits), opening)
  runs = outlook.manifests(register.schedule).map(it => it.run)
  next_run = runs.first_where(run => run.day > today) else panic("the sample needs the van")
  with_change(register, :book_run(next_run), opening)
}

fn with_change(register: Register, change: Change, day: Day) -> Register {
  register.after(change, day) catch _ { panic("the sample breaks a rule") }
}

fn depot_at(base: Base) -> Depot {
  spot = towns.spot_of(base.town) else panic("the sample's towns are all listed")
  Depot { name: base.town, spot, cleaning_days: base.cleaning_days }
}

fn depot_id(register: Register, base: Base) -> DepotId { register.depots.keys()[Int(base)] }
