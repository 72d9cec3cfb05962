// A hole: its tee, its flag, and the evidence that water joins the two.
import ./ball { Stage, radius_at, strokes_per_hole }
import ./geometry { Point, is_within }
import ./roll { Whirlpool }
import ./sounding { is_open, nearest_land }
import ./track { Track, can_hop }

pub const last_hole = 999
pub type Hole = Int where 1 <= it <= last_hole

// The last stroke is played with a ball of this size, which is the only one that the cup takes.
pub const putting_stage = strokes_per_hole - 1
const putting_radius = radius_at(putting_stage)
pub const cup_radius = putting_radius * 3 / 2

// The way that the caddie suggests for one stroke. It ends at `mark`.
pub data Leg { corners: List<Point>, mark: Point }

// `passage` is the track of a putting ball that has really been moved from the tee to the flag.
pub type Course {
  pub readonly hole: Hole,
  pub readonly legs: List<Leg>,
  pub readonly passage: Track,
}
  claim @passage.radius == putting_radius and @legs.size == strokes_per_hole
  claim is_open(@passage.start(), radius_at(0))
  // The caddie's last mark is the flag.
  claim @legs.last()?.mark == @passage.end()

// Gives none unless the largest ball fits on the tee, and a putting ball can follow the legs to
// the last mark.
pub fn Course.checked(hole: Hole, tee: Point, take legs: List<Leg>) -> Course? {
  claim if result is some(made) {
    made.hole == hole and made.tee() == tee and made.legs == old legs
  }

  if legs.size != strokes_per_hole or nearest_land(tee, radius_at(0)) is not none { return none }
  var passage = try Track.launch(tee, putting_radius, radius_at(0))
  if not passage.follow(legs.flat_map(leg => leg.corners)) { return none }
  if legs[putting_stage].mark != passage.end() { return none }
  Course { hole, legs, passage }
}

pub fn Course.tee(self) -> Point { @passage.start() }
pub fn Course.flag(self) -> Point { @passage.end() }
pub fn Course.cup(self) -> Whirlpool { Whirlpool { center: @flag(), radius: cup_radius } }

spec fn joins(points: [Point], from: Point, to: Point, radius: Size) -> Bool {
  points.first() == from
    and points.last() == to
    and is_open(to, radius)
    and every i in 1..points.size { can_hop(points[i - 1], points[i], radius) }
}

// Water joins the tee to the flag, both for the last ball that's struck and for the one that's
// left.
pub proof fn flag_can_be_reached(course: Course, stage: Stage) {
  require stage >= putting_stage
  claim joins(course.passage.points, course.tee(), course.flag(), radius_at(stage))

  sounding.smaller_fits(course.flag(), putting_radius, radius_at(stage))
  points = course.passage.points
  prove every i in 1..points.size { can_hop(points[i - 1], points[i], radius_at(stage)) } by {
    prove every length: Size {
      if is_open(points[i - 1], putting_radius + length) {
        is_open(points[i - 1], radius_at(stage) + length)
      }
    }
  }
}
