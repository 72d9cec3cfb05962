// What the page tests do with a tab.
import test_tabs { BoundingBox, BrowserTab, TestColor, css, open_blank_tab, wait }
import ./ball { Power }
import ./camera { Lens }
import ./geometry { Vector, vector }
import ./journey
import ./round { Round }

// At this size, a ball at its own zoom is 24 pixels in radius.
pub const screen = vector(960.0, 540.0)

pub fn canvas() -> Text { css("canvas") }

pub fn open_game(address: Str = "/", has_touch: Bool = false) -> BrowserTab {
  tab = open_blank_tab()
  if has_touch { tab.add_touch_screen() }
  tab.resize(960, 540)
  tab.set_frame_rate(4)
  tab.visit(address)
  wait(4s)
  tab
}

// Pulls back from the middle of the screen, and holds.
pub fn pull_back(tab: BrowserTab, degrees: Int, power: Power) {
  (angle, pixels) = (F64(degrees).to_radians(), 12.0 + 1.62 * F64(power))
  tab.point_at(canvas(), 480.0, 270.0)
  tab.pointer_down()
  tab.point_at(canvas(), 480.0 - angle.sin() * pixels, 270.0 + angle.cos() * pixels)
}

pub fn play(tab: BrowserTab, shots: [(Int, Power)]) {
  for (degrees, power) in shots {
    pull_back(tab, degrees, power)
    tab.pointer_up()
    wait(3750ms)
  }
}

// Plays a shot with one finger, from the middle of a screen of any size.
pub fn swipe(tab: BrowserTab, degrees: Int, power: Power) {
  course = tab.bounding_box(canvas())
  (from, angle) = (middle_of(course), F64(degrees).to_radians())
  pixels = 12.0 + 0.003 * F64(power) * min(course.width, course.height)
  tab.finger_down(canvas(), from.x, from.y)
  tab.finger_move(canvas(), from.x - angle.sin() * pixels, from.y + angle.cos() * pixels)
  tab.finger_up()
}

pub fn middle_of(box: BoundingBox) -> Vector {
  vector(box.x + box.width / 2.0, box.y + box.height / 2.0)
}

// Opens an address, and waits for its hole.
pub fn go(tab: BrowserTab, address: Str) {
  tab.visit(address)
  wait(500ms)
}

pub fn color_at(tab: BrowserTab, at: Vector) -> TestColor { tab.color_at(canvas(), at.x, at.y) }

// The ball is white or a pale gray, unlike any water or land.
pub fn is_pale(color: TestColor) -> Bool { color.r > 150 and color.b > 190 and color.b >= color.r }

// Whether a ball of this radius, to within two pixels, is drawn here.
pub fn shows_ball(tab: BrowserTab, at: Vector, radius: F64) -> Bool {
  [vector(1.0, 0.0), vector(-1.0, 0.0), vector(0.0, -1.0)].all(side => {
    is_pale(color_at(tab, at + side * (radius - 2.0)))
      and not is_pale(color_at(tab, at + side * (radius + 2.0)))
  })
}

// The view once the camera has settled on a round's ball.
pub fn resting_lens(played: Round, size: Vector = screen) -> Lens {
  resting = journey.pose_at(played, F64(played.stage()))
  Lens { camera: journey.framing(played, resting, size), size }
}

pub fn is_on(size: Vector, at: Vector, margin: F64) -> Bool {
  margin <= at.x <= size.x - margin and margin <= at.y <= size.y - margin
}

pub fn is_under(panels: [BoundingBox], at: Vector, radius: F64) -> Bool {
  square = BoundingBox {
    x: at.x - radius,
    y: at.y - radius,
    width: 2.0 * radius,
    height: 2.0 * radius,
  }

  panels.any(panel => panel.overlaps(square))
}

// The waters, the stroke, the ball's width and the distance to the flag.
pub fn readout(tab: BrowserTab) -> List<Text> { tab.texts(css(".readout h2, .readout dd")) }
pub fn stroke_and_ball(tab: BrowserTab) -> List<Text> { readout(tab)[1..3].list() }
pub fn status(tab: BrowserTab) -> Text { tab.texts(css(".dock [role=status]")).join(" ") }

pub fn card_rows(tab: BrowserTab) -> List<Text> {
  tab.click("Scorecard")
  rows = tab.texts(css("tbody tr"))
  tab.click("Close")
  rows
}
