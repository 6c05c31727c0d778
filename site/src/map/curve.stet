// The line on the map from one depot to another.
import ../rules/depot { Spot }

pub data Point { x: F64, y: F64 }

pub fn Point.of(spot: Spot) -> Point { Point { x: F64(spot.x), y: F64(spot.y) } }

// A cubic Bézier curve.
pub data Curve { start: Point, leaving: Point, arriving: Point, end: Point }

const loop_size = 36.0

// It bows to the left by `bend` of its length, so the way there never hides the way back. A tour
// that ends where it began is a loop.
pub fn between(from: Spot, to: Spot, bend: F64) -> Curve {
  (start, end) = (Point.of(from), Point.of(to))
  if from == to {
    leaving = Point { x: start.x - loop_size, y: start.y - loop_size }
    return Curve { start, leaving, arriving: Point { ..leaving, x: start.x + loop_size }, end }
  }

  Curve {
    start,
    leaving: beside(start, end, 0.3, bend),
    arriving: beside(start, end, 0.7, bend),
    end,
  }
}

fn beside(start: Point, end: Point, along: F64, aside: F64) -> Point {
  (dx, dy) = (end.x - start.x, end.y - start.y)
  Point { x: start.x + dx * along + dy * aside, y: start.y + dy * along - dx * aside }
}

fn Point.toward(self, other: Point, share: F64) -> Point {
  Point { x: @x + (other.x - @x) * share, y: @y + (other.y - @y) * share }
}

// The part that's been traveled, where `share` goes from 0 to 1.
pub fn Curve.up_to(self, share: F64) -> Curve {
  leaving = @start.toward(@leaving, share)
  middle = @leaving.toward(@arriving, share)
  arriving = leaving.toward(middle, share)
  beyond = middle.toward(@arriving.toward(@end, share), share)
  Curve { start: @start, leaving, arriving, end: arriving.toward(beyond, share) }
}

pub fn Curve.path(self) -> Text {
  "M{@start.text()} C{@leaving.text()} {@arriving.text()} {@end.text()}"
}

fn Point.text(self) -> Text { "{@x.to_fixed(1)},{@y.to_fixed(1)}" }

test "halfway along a curve is beside the middle of the straight line" {
  half = between(Spot { x: 0, y: 50 }, Spot { x: 100, y: 50 }, 0.2).up_to(0.5)
  expect half.path() == "M0.0,50.0 C15.0,40.0 32.5,35.0 50.0,35.0"
}
