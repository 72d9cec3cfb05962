// The ball's sizes, and the shots that it can be given.
import json { Json }
import ./coast { Level, cell_size }
import ./geometry { Vector, units_per_meter, vector }

pub const strokes_per_hole = 8

// How many strokes have been played.
pub type Stage = Int where 0 <= it <= strokes_per_hole

const tee_radius = 32 * units_per_meter
pub const reach_in_radii = 18

// In degrees, clockwise from north.
pub type Bearing = F64 where 0.0 <= it <= 360.0

// Shots are aimed in whole tenths of a degree, which makes it possible to play one again.
pub const tenths_in_circle = 3600
pub type Tenths = Int where 0 <= it < tenths_in_circle

pub type Power = Int where 1 <= it <= 100
pub data Shot { bearing: Bearing, power: Power }
pub Shot is Json

pub fn radius_at(stage: Stage) -> Size {
  // The ball starts 64 m across, and no halving is rounded.
  claim (2 * result) << stage == 64 * units_per_meter

  tee_radius >> stage
}

// The level whose cells are as wide as the ball's radius.
pub fn level_at(stage: Stage) -> Level {
  claim cell_size(result) == radius_at(stage)

  13 - stage
}

// How far a shot at full power goes in open water.
pub fn reach_of(radius: Size) -> F64 { F64(radius * reach_in_radii) }

pub fn Shot.length(self, radius: Size) -> F64 { reach_of(radius) * F64(@power) / 100.0 }

pub fn Shot.heading(self) -> Vector {
  angle = @bearing.to_radians()
  vector(angle.sin(), -angle.cos())
}

pub fn bearing_of(direction: Vector) -> Bearing {
  direction.x.atan2(-direction.y).to_degrees().floor_mod(360.0)
}

// A float can't hold a tenth exactly, so this is the one float that stands for each bearing.
pub fn bearing_at(tenths: Tenths) -> Bearing {
  claim tenths_in(result) == tenths

  F64(tenths) / 10.0
}

// To the nearest tenth of a degree.
pub fn tenths_in(bearing: Bearing) -> Tenths {
  (bearing * 10.0).round().to_int_clamped(0, tenths_in_circle) % tenths_in_circle
}

pub fn Shot.is_aimable(self) -> Bool { @bearing == bearing_at(tenths_in(@bearing)) }

// It counts in whole tenths, so that no number of turns can add up a rounding error.
pub fn Shot.adjusted(self, tenths: Int, more_power: Int) -> Shot {
  claim result.is_aimable()
  claim tenths_in(result.bearing) == (tenths_in(@bearing) + tenths).floor_mod(3600)
  claim if @is_aimable() and tenths == 0 { result.bearing == @bearing }
  claim result.power == max(1, min(@power + more_power, 100))

  Shot {
    bearing: bearing_at((tenths_in(@bearing) + tenths).floor_mod(tenths_in_circle)),
    power: (@power + more_power).clamp(1, 100),
  }
}
