// The colors of the coast, which turn from forest and ocean to weed and stone as the view closes
// in.

pub data Color { red: F64, green: F64, blue: F64 }
pub Color is vector

// Each list runs outward from the shore.
data Scheme { water: List<Int>, land: List<Int> }

const schemes: List<Scheme> = [
  Scheme {
    water: [0x62d4d0, 0x2fb2c4, 0x1679a8, 0x0d4c84, 0x0a2c5c],
    land: [0xecd9a0, 0xa9c46c, 0x5a9a52, 0x35744a, 0x8c9a7c],
  },
  Scheme {
    water: [0x86e4d2, 0x43c8c4, 0x1ba3b4, 0x11759c, 0x0d4f80],
    land: [0xd9b67e, 0xf0dca8, 0xe2cf94, 0x9cb566, 0x55894e],
  },
  Scheme {
    water: [0x8adcc2, 0x4cbcae, 0x259496, 0x156a78, 0x0e4458],
    land: [0x5b6b4a, 0x7c787c, 0x9a92a0, 0xc0aec0, 0xf0d4dc],
  },
]

const stages_per_scheme = 4.0
const tones = 256

pub type Palette { water: List<Color>, land: List<Color> }

pub fn Palette.at_zoom(zoom: Int) -> Palette {
  place = (F64(zoom) / stages_per_scheme).clamp(0.0, F64(schemes.size - 1))
  first = place.floor().to_int_clamped(0, schemes.size - 2)
  (from, to, share) = (schemes[first], schemes[first + 1], place - F64(first))
  Palette { water: blend(from.water, to.water, share), land: blend(from.land, to.land, share) }
}

// A tone is from 0 at the shore to 1 in the deepest water or on the highest land.
pub fn Palette.water_color(self, tone: F64) -> Color { @water[tone_index(tone)] }
pub fn Palette.land_color(self, tone: F64) -> Color { @land[tone_index(tone)] }

fn tone_index(tone: F64) -> Int { (tone * F64(tones)).to_int_clamped(0, tones - 1) }

pub fn Color.mix(self, other: Color, share: F64) -> Color { self + (other - self) * share }

fn blend(from: [Int], to: [Int], share: F64) -> List<Color> {
  List.filled_by(
    tones,
    i => along(from, F64(i) / F64(tones)).mix(along(to, F64(i) / F64(tones)), share),
  )
}

fn along(stops: [Int], tone: F64) -> Color {
  place = tone * F64(stops.size - 1)
  first = place.floor().to_int_clamped(0, stops.size - 2)
  from_hex(stops[first]).mix(from_hex(stops[first + 1]), place - F64(first))
}

fn from_hex(hex: Int) -> Color {
  Color { red: F64(hex >> 16), green: F64((hex >> 8) & 0xff), blue: F64(hex & 0xff) }
}
