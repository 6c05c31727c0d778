// Finds room on the map for names, so that they don't cover a marker or each other.
import ../rules/depot { map_height, map_width }
import ./curve { Point }

pub data Area { center: Point, width: F64, height: F64 }

// A letter is about this wide for its height. The page's own font decides, so it's only a guess.
const letter_shape = 0.56

pub fn square(center: Point, side: F64) -> Area { Area { center, width: side, height: side } }

fn Area.overlaps(self, other: Area) -> Bool {
  2.0 * (@center.x - other.center.x).abs() < @width + other.width
    and 2.0 * (@center.y - other.center.y).abs() < @height + other.height
}

fn Area.is_on_map(self) -> Bool {
  @width / 2.0 <= @center.x <= F64(map_width) - @width / 2.0
    and @height / 2.0 <= @center.y <= F64(map_height) - @height / 2.0
}

pub fn Area.clashes(self, taken: [Area]) -> Int { taken.count(other => @overlaps(other)) }

// The side of a marker where its name would cover the least of what's `taken`.
pub fn clearest_side(marker: Area, name: Str, font_size: F64, taken: [Area]) -> Area {
  (width, height) = (F64(name.char_count()) * font_size * letter_shape, font_size)
  across = (marker.width + width) / 2.0 + 1.0
  down = (marker.height + height) / 2.0 + 0.5

  sides = [(0.0, -down), (0.0, down), (across, 0.0), (-across, 0.0)].map(((dx, dy)) => {
    Area { center: Point { x: marker.center.x + dx, y: marker.center.y + dy }, width, height }
  })

  sides.min_by(side => (not side.is_on_map(), side.clashes(taken))) else panic("there are four")
}

test "a name goes above its marker, unless that's taken or off the map" {
  marker = square(Point { x: 100.0, y: 100.0 }, 10.0)
  above = clearest_side(marker, "Gouda", 7.0, [marker])
  expect above.center == Point { x: 100.0, y: 91.0 } and above.clashes([marker]) == 0
  expect clearest_side(marker, "Gouda", 7.0, [above]).center == Point { x: 100.0, y: 109.0 }
  expect clearest_side(square(Point { x: 2.0, y: 100.0 }, 10.0), "Gouda", 7.0, []).center.x > 2.0
}
