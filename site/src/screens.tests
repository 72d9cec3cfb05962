// The sizes of screen that the panels and their buttons are tried on.

// The corners of the range, some phones, and both sides of each width at which styles change.
pub const sideways: List<(Int, Int)> = [
  (480, 320), (568, 320), (568, 430), (599, 320), (600, 320), (650, 320), (667, 331), (700, 360),
  (720, 320), (740, 360), (810, 390), (830, 390), (932, 430), (1400, 320),
]

// Upright phones and windows, on both sides of each size at which styles change.
const others: List<(Int, Int)> = [
  (320, 500), (360, 640), (360, 700), (390, 800), (439, 800), (440, 800), (500, 440), (600, 440),
  (659, 440), (660, 440), (768, 1024), (819, 431), (819, 600), (820, 431), (820, 600), (932, 431),
  (1280, 720),
]

pub const all = sideways + others
