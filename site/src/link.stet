// A finished round as it's written in an address. A link has only the shots, which are played
// again, so none can put a ball where it couldn't have rolled.
import json { Json }
import ./ball { Power, Shot, bearing_at, strokes_per_hole, tenths_in }
import ./course { Course, Hole }
import ./round { Round }

pub data Journey { shots: List<Shot>, mulligans: Size } where shots.size == strokes_per_hole
pub Journey is Json

// What an address asks for, besides its hole.
pub type Link = plain | damaged | watch(Journey) | rival(Journey)

pub fn Journey.of(played: Round) -> Journey {
  require played.is_over()
  claim identical(result.shots, played.shots) and result.mulligans == played.mulligans

  Journey { shots: played.shots, mulligans: played.mulligans }
}

pub fn Journey.played_on(self, take laid: Course) -> Round {
  claim identical(result.shots, @shots) and result.mulligans == @mulligans
  claim identical(result.course, old laid) and result.is_over()

  Round.replayed(laid, @shots, @mulligans)
}

pub fn Journey.text(self) -> Text {
  spec parts = result.bytes.parts('_')
  claim parts.size == 9 and parts[8] == "{@mulligans}m"
  claim every i, shot in @shots { parts[i] == spell_shot(shot) }

  var text = "{@mulligans}m"
  for at, shot in reverse @shots {
    invariant text.bytes.parts('_').size == 9 - at
    invariant text.bytes.parts('_')[8 - at] == "{@mulligans}m"
    invariant every i in at..8 { text.bytes.parts('_')[i - at] == spell_shot(@shots[i]) }

    text = "{spell_shot(shot)}_{text}"
  }

  text
}

pub fn Journey.watch_address(self, hole: Hole) -> Href { "?hole={hole}&watch={@text()}" }
pub fn Journey.rival_address(self, hole: Hole) -> Href { "?hole={hole}&rival={@text()}" }

// The arguments are the address's parts of those names.
pub fn read(hole: Str?, watch: Str?, rival: Str?) -> Link {
  claim (result is :plain) == (watch is none and rival is none)
  claim if result is :watch(journey) { watch == journey.text() }
  claim if result is :rival(journey) { watch is none and rival == journey.text() }
  claim if result is :watch(_) | :rival(_) {
    any number: Hole { hole == "{number}" }
  }

  text = watch else rival else return :plain
  journey = read_journey(text) else return :damaged
  if not is_hole(hole else "") { return :damaged }
  if watch is none { :rival(journey) } else { :watch(journey) }
}

// Every link that Share writes opens, and has the very shots and mulligans that were played. Those
// decide the round, as round.shots_decide_the_round proves.
pub proof fn links_read_back(hole: Hole, journey: Journey) {
  require every shot in journey.shots { has_exact_bearing(shot) }
  claim if read("{hole}", journey.text(), none) returns found { identical(found, :watch(journey)) }
  claim if read("{hole}", none, journey.text()) returns found { identical(found, :rival(journey)) }

  journey_reads_back(journey)
}

proof fn journey_reads_back(journey: Journey) {
  require every shot in journey.shots { has_exact_bearing(shot) }
  claim if read_journey(journey.text()) returns found { identical(found, some(journey)) }

  if journey.text().split('_').list() returns parts {
    prove parts.size == 9
    prove if read_shots(parts[..8]) returns shots { identical(shots, some(journey.shots)) }
    prove parts[8].strip_suffix("m") is some(count) and count.to_int() == journey.mulligans
  }
}

// It's stricter than Shot.is_aimable, whose `==` also lets -0.0 pass for 0.0. A link spells both as
// "0", so -0.0 wouldn't read back as the identical float.
spec fn has_exact_bearing(shot: Shot) -> Bool {
  identical(shot.bearing, F64(tenths_in(shot.bearing)) / 10.0)
}

fn is_hole(text: Str) -> Bool {
  text.to_int() is some(number) and Hole.of(number) is not none and text == "{number}"
}

fn read_journey(text: Str) -> Journey? {
  parts = text.split('_').list()
  if parts.size != strokes_per_hole + 1 { return none }
  shots = try read_shots(parts[..strokes_per_hole])
  count = try parts[strokes_per_hole].strip_suffix("m")
  journey = Journey { shots, mulligans: try Size.of(try count.to_int()) }

  // There's one way to write a journey, so a sign, a leading zero or "351.0" is damage.
  if journey.text() == text { journey } else { none }
}

fn read_shots(parts: [Str]) -> List<Shot>? {
  claim if result is some(shots) {
    shots.size == parts.size
      and every i, shot in shots { identical(read_shot(parts[i]), some(shot)) }
  } else {
    any part in parts { read_shot(part) is none }
  }

  var found = List<Shot>()
  for part in parts { found.push(try read_shot(part)) }

  found
}

fn spell_shot(shot: Shot) -> Text {
  claim not result.bytes.has('_')
  claim if has_exact_bearing(shot) { identical(read_shot(result), some(shot)) }

  tenths = tenths_in(shot.bearing)
  (degrees, digit) = (tenths / 10, tenths % 10)
  if digit == 0 { "{degrees}x{shot.power}" } else { "{degrees}.{digit}x{shot.power}" }
}

fn read_shot(text: Str) -> Shot? {
  (bearing, some(power)) = text.cut('x') else return none
  (whole, fraction) = bearing.cut('.')
  degrees = try whole.to_int()
  digit = if fraction is some(written) { try written.to_int() } else { 0 }
  if not (0 <= degrees < 360 and 0 <= digit < 10) { return none }
  Shot { bearing: bearing_at(10 * degrees + digit), power: try Power.of(try power.to_int()) }
}
