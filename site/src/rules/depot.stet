// The places where bikes are picked up, left and cleaned.
import json { Json }
import ./trips { CleaningDays }

pub const map_width = 300
pub const map_height = 340

// A place on the map, in kilometers east and south of its top left corner.
pub data Spot { x: Int, y: Int } where 0 <= x <= map_width and 0 <= y <= map_height

pub data Depot { name: Text, spot: Spot, cleaning_days: CleaningDays }
pub Depot is Json

pub fn Spot.nearest(x: F64, y: F64) -> Spot {
  Spot { x: x.round().to_int_clamped(0, map_width), y: y.round().to_int_clamped(0, map_height) }
}

// The distance in a straight line.
pub fn Spot.km_to(self, other: Spot) -> Int {
  squared = (@x - other.x).pow(2) + (@y - other.y).pow(2)
  F64(squared).sqrt().round().to_int_clamped(0, map_width + map_height)
}

expect Spot { x: 10, y: 50 }.km_to(Spot { x: 40, y: 10 }) == 50
