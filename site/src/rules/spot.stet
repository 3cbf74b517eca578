// Places on the fairground. Lengths are in millimeters, measured from the carousel's axle.
import math { tau }

// Angles are in hundredths of a degree, clockwise from three o'clock.
pub const full_turn = 36_000

const farthest = 50_000

pub type Angle = Int where 0 <= it < full_turn
pub type Radius = Int where 0 <= it <= farthest

// The rules keep every place as whole polar numbers. Turning one is then a sum with no rounding, so
// a place can be carried from one view to another and back exactly.
pub data Spot { radius: Radius, angle: Angle }

// The same plane in x and y, with y pointing down, for straight lines and for painting.
pub data Point { x: F64 = 0.0, y: F64 = 0.0 }
pub Point is vector

pub fn radians(angle: Int) -> F64 { F64(angle) * tau / F64(full_turn) }

pub fn Spot.turned(self, turn: Int) -> Spot {
  claim result.radius == @radius and (@angle + turn - result.angle) % full_turn == 0

  Spot { radius: @radius, angle: (@angle + turn).floor_mod(full_turn) }
}

pub fn Spot.distance_to(self, other: Spot) -> Int {
  third_side(@radius, other.radius, (@angle - other.angle).floor_mod(full_turn))
}

// This is the law of cosines.
fn third_side(a: Radius, b: Radius, between: Angle) -> Int {
  square = F64(a * a + b * b) - F64(2 * a * b) * radians(between).cos()
  max(square, 0.0).sqrt().round().to_int_clamped(0, 2 * farthest)
}

pub fn Spot.point(self) -> Point {
  Point { x: radians(@angle).cos(), y: radians(@angle).sin() } * F64(@radius)
}

pub fn Point.length(self) -> F64 { (@x * @x + @y * @y).sqrt() }

pub fn Point.spot(self) -> Spot {
  angle = (@y.atan2(@x) / tau * F64(full_turn)).round().to_int_clamped(-full_turn, full_turn)
  Spot { radius: @length().round().to_int_clamped(0, farthest), angle: angle.floor_mod(full_turn) }
}
