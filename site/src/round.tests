import ./architect
import ./ball { Power }
import ./course { Hole }

// The bearings and powers of eight strokes that hole the first hole.
pub const winning_line: List<(Int, Power)> = [
  (351, 23), (30, 68), (324, 39), (1, 69), (101, 21), (18, 32), (346, 31), (70, 29),
]

pub fn round_on(hole: Hole) -> Round { Round(architect.lay_out(hole) else panic("no layout")) }

pub fn winning_round(strokes: Stage = strokes_per_hole) -> Round {
  round_of(winning_line[..strokes])
}

// Eight shots out to sea, which end 42,272 cm from the first hole's flag.
pub const drift: List<(Int, Power)> = List.filled(8, (180, 10))

// This ends 151 cm from the flag with a power of 5, and 155 cm with 6.
pub fn line_with_putt(degrees: Int, power: Power) -> List<(Int, Power)> {
  winning_line[..7].list() + [(degrees, power)]
}

pub fn round_of(line: [(Int, Power)], mulligans: Size = 0, hole: Hole = 1) -> Round {
  shots = line.map(((degrees, power)) => Shot { bearing: F64(degrees), power })
  Round.replayed(round_on(hole).course, shots, mulligans)
}

// Eight shots out to sea at full power, which give the longest figures.
pub fn drives(hole: Hole, mulligans: Size) -> Round {
  round_of(List.filled(8, (180, 100)), mulligans: mulligans, hole: hole)
}

// A hole with no land near it, whose flag is this many units east and south of its tee.
pub fn round_at_sea(east: Int, south: Int = 0, hole: Hole = 1) -> Round {
  tee = Point { x: 0, y: 90_000_000 }
  flag = Point { x: east, y: tee.y + south }
  legs = List.filled(strokes_per_hole, Leg { corners: [flag], mark: flag })
  Round(Course.checked(hole, tee, legs) else panic("the ocean is open"))
}

pub fn played_east(take played: Round, strokes: Stage, power: Power) -> Round {
  for _ in 0..strokes { _ = played.play(Shot { bearing: 90.0, power }) }

  played
}

test "the ball goes from 64 m across to 25 cm, and a ninth stroke is refused" {
  var played = round_on(1), centimeters = List<Int>()
  loop {
    centimeters.push(200 * played.radius / geometry.units_per_meter)
    if not played.play(Shot { bearing: 10.0, power: 80 }) { break }
  }

  expect centimeters == [6400, 3200, 1600, 800, 400, 200, 100, 50, 25]
}

test "the first hole can be holed, but only by the eighth stroke" {
  expect winning_round().is_holed() and winning_round().distance_to_flag() < 2.0
  var played = winning_round(strokes: 7)
  expect not played.is_holed() and not played.is_out_of_reach()
  expect played.play(Shot { bearing: 77.0, power: 10 })
  expect played.is_over() and not played.is_holed()
}

test "a stroke that's taken back and played again banks in just the same way" {
  var played = round_on(2)
  expect not played.undo_stroke()
  shot = Shot { bearing: 350.0, power: 100 }
  expect played.play(shot)
  first = copy played.rolls[0]
  expect first.banks.size > 0
  expect played.undo_stroke() and played.position == played.course.tee() and played.mulligans == 1
  expect played.play(shot) and played.rolls == [first]
}

test "a preview is the real stroke as far as its first bank" {
  (played, shot) = (round_on(2), Shot { bearing: 350.0, power: 100 })
  (preview, whole) = (played.try_out(shot, stops_at_land: true), played.try_out(shot))
  expect preview.banks == whole.banks[..1]
  expect preview.track.points == whole.track.points[..preview.track.points.size]
}

test "a drive out to sea puts the flag out of reach" {
  var played = round_on(1)
  expect not played.is_out_of_reach()
  expect played.play(Shot { bearing: 220.0, power: 100 })
  expect played.is_out_of_reach()
}

test "the whirlpool draws in the eighth stroke, and no other" {
  strokes: Stage = each(1..=8)

  // Half power goes nine radii, and the flag is 12 cm south of where the last of these would stop.
  east = 9 * (524_288 - (524_288 >> strokes))
  played = played_east(round_at_sea(east, south: 1000), strokes, 50)
  expect (played.distance_to_flag() - if strokes == 8 { 0.0 } else { 1000.0 }).abs() < 2.0
}

test "a putt that stops beside the flag is holed only if it's within 37.5 cm" {
  (south, is_in) = each((3070, true), (3074, false))
  played = played_east(round_at_sea(9 * 522_240, south: south), 8, 50)
  expect played.is_holed() == is_in
}

// Eight strokes at full power go 18 times 63.75 m, and the cup's rim is 3,072 units from the flag.
test "a flag at the very limit is never called out of reach, and one just past it always is" {
  (gap, can_be_holed) = each((3070, true), (3074, false))
  var played = round_at_sea(18 * 522_240 + gap)
  while not played.is_over() {
    expect played.is_out_of_reach() != can_be_holed
    played = played_east(played, 1, 100)
  }

  expect played.is_holed() == can_be_holed
}

test "a round without its later strokes is the round as it stood" {
  strokes: Stage = each(0..=8)
  expect winning_round().as_far_as(strokes) == winning_round(strokes: strokes)
  expect winning_round(strokes: strokes).as_far_as(8) == winning_round(strokes: strokes)
}
