// Dutch towns that a depot may be in, so that it can be put on the map by name.
import ./rules/depot { Spot }

pub data Town { name: Text, spot: Spot }

// At the latitude of the Netherlands, a degree is about 68 km across and 111 km down.
pub fn project(latitude: F64, longitude: F64) -> (F64, F64) {
  ((longitude - 3.05) * 68.0, (53.65 - latitude) * 111.0)
}

const places: List<(Text, F64, F64)> = [
  ("Alkmaar", 52.63, 4.75), ("Amersfoort", 52.16, 5.39), ("Amsterdam", 52.37, 4.90),
  ("Apeldoorn", 52.21, 5.97), ("Arnhem", 51.98, 5.91), ("Assen", 52.99, 6.56),
  ("Breda", 51.59, 4.78), ("Delft", 52.01, 4.36), ("Den Bosch", 51.69, 5.30),
  ("Den Haag", 52.08, 4.31), ("Den Helder", 52.95, 4.76), ("Deventer", 52.25, 6.16),
  ("Dordrecht", 51.81, 4.67), ("Eindhoven", 51.44, 5.48), ("Emmen", 52.79, 6.90),
  ("Enkhuizen", 52.70, 5.28), ("Enschede", 52.22, 6.89), ("Giethoorn", 52.74, 6.08),
  ("Gouda", 52.01, 4.71), ("Groningen", 53.22, 6.57), ("Haarlem", 52.38, 4.64),
  ("Harlingen", 53.17, 5.43), ("Hoorn", 52.65, 5.06), ("Kampen", 52.56, 5.91),
  ("Leeuwarden", 53.20, 5.80), ("Leiden", 52.16, 4.49), ("Lelystad", 52.51, 5.48),
  ("Maastricht", 50.85, 5.69), ("Middelburg", 51.50, 3.61), ("Nijmegen", 51.84, 5.86),
  ("Roermond", 51.19, 5.99), ("Rotterdam", 51.92, 4.48), ("Sneek", 53.03, 5.66),
  ("Tilburg", 51.56, 5.09), ("Utrecht", 52.09, 5.12), ("Venlo", 51.37, 6.17),
  ("Winterswijk", 51.97, 6.72), ("Zierikzee", 51.65, 3.92), ("Zutphen", 52.14, 6.20),
  ("Zwolle", 52.51, 6.09),
]

pub const all: List<Town> = places.map(((name, latitude, longitude)) => {
  (x, y) = project(latitude, longitude)
  Town { name, spot: Spot.nearest(x, y) }
})

pub fn spot_of(name: Str) -> Spot? {
  all.first_where(town => town.name.equals_no_case_ascii(name.trim()))?.spot
}

expect spot_of(" utrecht") == Spot { x: 141, y: 173 }
