// The words for places, lengths and results.
import ./ball { Shot, Stage }
import ./geometry { units_per_meter }

pub table waters_at(stage: Stage) -> Str {
  0    => "Ocean"
  1    => "Gulf"
  2    => "Bay"
  3    => "Lagoon"
  4    => "Inlet"
  5    => "Cove"
  6    => "Gully"
  else => "Rock pool"
}

pub fn centimeters_in(units: F64) -> Int {
  (100.0 * units / F64(units_per_meter)).round().to_int_clamped()
}

pub fn length_text(centimeters: Int) -> Text {
  if centimeters < 100 { return "{centimeters} cm" }
  tenths = (centimeters + 5) / 10
  if tenths < 100 and tenths % 10 != 0 { return "{tenths / 10}.{tenths % 10} m" }
  "{((centimeters + 50) / 100).with_commas()} m"
}

pub fn shot_text(shot: Shot) -> Text { "Bearing {shot.bearing.to_fixed(1)}°, power {shot.power}%" }

expect [0, 99, 100, 104, 105, 994, 995, 1049, 123_456].map(length_text)
  == ["0 cm", "99 cm", "1 m", "1 m", "1.1 m", "9.9 m", "10 m", "10 m", "1,235 m"]
