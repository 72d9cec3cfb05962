import ./architect
import ./ball

const ocean = Point { x: 0, y: 90_000_000 }

test "a ball can't be launched on land" {
  expect Track.launch(Point { x: 0, y: -90_000_000 }, 100, 50) is none
}

test "a hop is refused if it's longer than the ball can see" {
  var track = Track.launch(ocean, 100, 50) else panic("the ocean is open")
  expect not track.hop(Point { x: 30, y: ocean.y + 41 })
  expect track.hop(Point { x: 30, y: ocean.y + 40 })
  expect track.points == [ocean, Point { x: 30, y: ocean.y + 40 }]
}

test "a ball that's pushed north stops with its edge at the shore" (x: i32) {
  radius = 20_000
  var track = Track.launch(Point { ..ocean, x }, radius, 4_000_000) else panic("the ocean is open")
  while track.room > 0 { expect track.hop(Point { x, y: track.end().y - track.room }) }

  expect nearest_land(track.end(), radius) is none
  expect nearest_land(track.end(), radius + 1) is not none
}

test "an inlet that's closed to one ball is open to the next" {
  laid = architect.lay_out(1) else panic("no layout")
  into_the_gulf = laid.legs[0].corners + laid.legs[1].corners
  (radius, gets_in) = each((ball.radius_at(0), false), (ball.radius_at(1), true))
  var track = Track.launch(laid.tee(), radius, radius) else panic("the tee is open")
  expect track.follow(into_the_gulf) == gets_in
  expect (track.end() == laid.legs[1].mark) == gets_in
}
