// Where to draw the pointer to a flag that can't be seen. Places and sizes are in pixels.
import ./geometry { Box, Disc, Vector, vector }
import ./layout { panel_heights }

pub const radius = 17.0

// Its middle keeps this far from whatever it mustn't touch.
const clearance = radius + 4.0

// Its usual place is this far in from the sides, and from the height of the top panels.
const inset = vector(28.0, 18.0)

pub data Pointer { at: Vector, heading: Vector }

// `flag` is where its foot is, and `pieces` are what the pointer mustn't cover. Gives none if the
// foot can be seen, or if the screen has no room for a pointer.
pub fn toward(flag: Vector, screen: Vector, panels: [Box], pieces: [Disc]) -> Pointer? {
  whole = Box { north_west: vector(0.0, 0.0), south_east: screen }
  if whole.has(flag) and not panels.any(panel => panel.has(flag)) { return none }
  taken = (panels.list() + pieces.map(Disc.bounds)).map(box => box.grown(clearance))
  at = try nearest_free(usual_place(flag, screen), whole.grown(-clearance), taken)
  Pointer { at, heading: (flag - at).normalize_or_zero() }
}

// It's on the line from the middle of the screen to the flag, short of the sides and the panels.
fn usual_place(flag: Vector, screen: Vector) -> Vector {
  (top_panels, _) = panel_heights(screen)
  outward = flag - screen / 2.0
  limit = (screen / 2.0 - inset - vector(0.0, top_panels)).map(pixels => max(pixels, 40.0))
  overshoot = max(outward.x.abs() / limit.x, outward.y.abs() / limit.y)
  screen / 2.0 + outward / max(overshoot, 1.0)
}

// On each axis, the nearest free place is level either with the wanted one or with some box's edge.
fn nearest_free(wanted: Vector, room: Box, taken: [Box]) -> Vector? {
  claim if result is some(at) {
    room.has(at) and every box in taken { not box.surrounds(at) }
  }

  levels =
    [wanted].list() + (taken.list() + [room]).flat_map(box => [box.north_west, box.south_east])
  places = levels.flat_map(row => levels.map(column => vector(column.x, row.y)))
  free = places.filter(place => room.has(place) and not taken.any(box => box.surrounds(place)))
  free.min_by(place => (place - wanted).length())
}
