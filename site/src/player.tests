// What the page tests do with a tab, and read from it. The rounds that they play are in
// round.tests.
import json
import test_tabs { BoundingBox, BrowserTab, TestColor, css, open_blank_tab, wait }
import ./ball { Power, Shot }
import ./camera
import ./geometry { Vector, vector }
import ./link { Journey }
import ./projection { Lens }
import ./round { Round }
import ./timeline

// At this size, a ball at its own zoom is 24 pixels in radius.
pub const screen = vector(960.0, 540.0)

pub const tee_advice = "Eight strokes to the flag. Drag back, and let go to strike."
pub const usual_advice = "Half the size, half the reach. Try for the gold ring."

const frames_a_second = 4

pub fn canvas() -> Text { css("canvas") }

pub fn open_game(address: Str = "/", has_touch: Bool = false) -> BrowserTab {
  tab = open_blank_tab()
  if has_touch { tab.add_touch_screen() }
  tab.resize(960, 540)
  tab.set_frame_rate(frames_a_second)
  tab.visit(address)
  wait(4s)
  tab
}

// A hole is laid out in a worker, and the panels show it after that.
pub fn wait_for_hole() { wait(500ms) }

// It's long enough for any stroke to roll and halve.
pub fn wait_for_stroke() { wait(3750ms) }

// Two frames draw whatever has changed, and leave a ball that's just been struck still rolling.
pub fn wait_for_frames(count: Int) { wait(1s * count / frames_a_second) }

pub fn go(tab: BrowserTab, address: Str) {
  tab.visit(address)
  wait_for_hole()
}

pub fn reload(tab: BrowserTab) {
  tab.reload()
  wait_for_hole()
}

pub fn follow(tab: BrowserTab, button_or_link: Str) {
  tab.click(button_or_link)
  wait_for_hole()
}

// An unfinished round, as the browser keeps it.
pub data SavedRound { shots: List<Shot>, mulligans: Size }
pub SavedRound is json.Json

// Opens a round's hole as if it had been left there, which is much quicker than playing it. A
// rival's finished round makes it a match.
pub fn resume_round(tab: BrowserTab, played: Round, rival: Round? = none) {
  hole = played.course.hole
  saved = SavedRound { shots: played.shots, mulligans: played.mulligans }
  tab.store(:local, "round/{hole}", json.encode(saved))
  match rival {
    some(whole) => go(tab, "/{Journey.of(whole).rival_address(hole)}")
    none => go(tab, "/?hole={hole}")
  }
}

// Where a drag from the middle of the screen starts and ends, to aim this shot.
fn drag_for(tab: BrowserTab, degrees: Int, power: Power) -> (Vector, Vector) {
  course = tab.bounding_box(canvas())
  (from, angle) = (middle_of(course), F64(degrees).to_radians())
  pixels = 12.0 + 0.003 * F64(power) * min(course.width, course.height)
  (from, from + vector(-angle.sin(), angle.cos()) * pixels)
}

// Aims a shot with the mouse, and holds it.
pub fn pull_back(tab: BrowserTab, degrees: Int, power: Power) {
  (from, to) = drag_for(tab, degrees, power)
  tab.point_at(canvas(), from.x, from.y)
  tab.pointer_down()
  tab.point_at(canvas(), to.x, to.y)
}

// Strikes a shot with one finger, and leaves the ball rolling.
pub fn swipe(tab: BrowserTab, degrees: Int, power: Power) {
  (from, to) = drag_for(tab, degrees, power)
  tab.finger_down(canvas(), from.x, from.y)
  tab.finger_move(canvas(), to.x, to.y)
  tab.finger_up()
}

pub fn play(tab: BrowserTab, shots: [(Int, Power)]) {
  for (degrees, power) in shots {
    pull_back(tab, degrees, power)
    tab.pointer_up()
    wait_for_stroke()
  }
}

pub fn press_keys(tab: BrowserTab, keys: [Str]) {
  for key in keys { tab.press(key) }
}

pub fn middle_of(box: BoundingBox) -> Vector {
  vector(box.x + box.width / 2.0, box.y + box.height / 2.0)
}

pub fn color_at(tab: BrowserTab, at: Vector) -> TestColor { tab.color_at(canvas(), at.x, at.y) }

// The ball is white or a pale gray, unlike any water or land.
pub fn is_pale(color: TestColor) -> Bool { color.r > 150 and color.b > 190 and color.b >= color.r }

// Whether a ball of this radius, to within two pixels, is drawn here.
pub fn shows_ball(tab: BrowserTab, at: Vector, radius: F64) -> Bool {
  [vector(1.0, 0.0), vector(-1.0, 0.0), vector(0.0, -1.0)].all(side => {
    is_pale(color_at(tab, at + side * (radius - 2.0)))
      and not is_pale(color_at(tab, at + side * (radius + 2.0)))
  })
}

// The view once the camera has settled on a round's ball.
pub fn resting_lens(played: Round, size: Vector = screen) -> Lens {
  resting = timeline.pose_at(played, F64(played.stage()))
  Lens { camera: camera.framing(played, resting, size), size }
}

pub fn replay_lens(played: Round, progress: F64) -> Lens {
  Lens { camera: camera.in_replay(played, progress, screen), size: screen }
}

pub fn is_on(size: Vector, at: Vector, margin: F64) -> Bool {
  margin <= at.x <= size.x - margin and margin <= at.y <= size.y - margin
}

pub fn is_under(panels: [BoundingBox], at: Vector, radius: F64) -> Bool {
  square = BoundingBox {
    x: at.x - radius,
    y: at.y - radius,
    width: 2.0 * radius,
    height: 2.0 * radius,
  }

  panels.any(panel => panel.overlaps(square))
}

// The waters, the stroke, the ball's width and the distance to the flag.
pub fn readout(tab: BrowserTab) -> List<Text> { tab.texts(css(".readout h2, .readout dd")) }
pub fn stroke_and_ball(tab: BrowserTab) -> List<Text> { readout(tab)[1..3].list() }
pub fn status(tab: BrowserTab) -> Text { tab.texts(css(".dock [role=status]")).join(" ") }

pub fn card_rows(tab: BrowserTab) -> List<Text> {
  tab.click("Scorecard")
  rows = tab.texts(css("tbody tr"))
  tab.click("Close")
  rows
}

// Presses Share, and gives the path and query of the link that it copied.
pub fn press_share(tab: BrowserTab) -> Text {
  tab.click("Share")
  expect tab.is_visible("Link copied")
  (scheme, rest) = (tab.copied() else "").cut_text("://")
  expect scheme == "http" or scheme == "https"
  "/{(rest else "").cut('/').1 else ""}"
}
