// Creatures that give a sense of scale, from whales to starfish. They're under the water, so the
// ball passes over them.
import math { tau }
import ./ball { Stage, radius_at }
import ./coast { scramble }
import ./course { Course }
import ./geometry { Point, direction, distance }
import ./sounding { nearest_land }

pub table Species | per_stage: Int | roaming_radii: F64 {
  whale           | 2              | 1.9
  shoal           | 3              | 1.6
  turtle          | 3              | 1.3
  starfish        | 9              | 0.4
}

table species_at(stage: Stage) -> Species {
  0..=1 => :whale
  4..=5 => :turtle
  7..=8 => :starfish
  else  => :shoal
}

const homes_tried = 60
const furthest_radii = 13.0

// A creature stays within `range` of its home, and all of that is water.
pub data Creature { species: Species, stage: Stage, home: Point, range: F64, phase: F64 }

pub fn populate(laid: Course) -> List<Creature> {
  var creatures = List<Creature>()
  for stage, leg in laid.legs { creatures.append(living_near(leg.mark, stage)) }

  creatures
}

fn living_near(mark: Point, stage: Stage) -> List<Creature> {
  (species, radius) = (species_at(stage), F64(radius_at(stage)))
  range = radius * species.roaming_radii
  var found = List<Creature>()
  for attempt in 0..homes_tried {
    if found.size == species.per_stage { break }
    phase = tau * chance(2 * attempt, mark)
    away = 3.0 + (furthest_radii - 3.0) * chance(2 * attempt + 1, mark)
    home = mark.moved(direction(phase) * (away * radius))
    if found.any(other => distance(other.home, home) < 3.0 * range) { continue }
    if nearest_land(home, range.to_int_clamped(0, 1 << 30)) is not none { continue }
    found.push(Creature { species, stage, home, range, phase })
  }

  found
}

// From 0 to 1, and always the same for the same place.
fn chance(draw: Int, at: Point) -> F64 { F64(scramble(draw, at.x, at.y) % 1000) / 1000.0 }
