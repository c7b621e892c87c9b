// The pictures that the command's tests cut into slices. No two of them fit together. Their phases
// and speeds are arbitrary, but the figures in the expected reports depend on them.
import ../drawing { flat }
import ../grid { Row }
import ../rows { level }

// Each column goes light and dark at its own steady speed.
fn striped(
  phases: [Int],
  speeds: [Int],
  height: Size,
  darkest: Int = 30,
  lightest: Int = 210,
) -> List<Row> {
  span = lightest - darkest
  List.filled_by(height, y => List.filled_by(phases.size, x => {
    u16((darkest + ((phases[x] + speeds[x] * y) % (2 * span) - span).abs()) * level)
  }))
}

// Each column is a sine wave, which swings that many levels to each side of the middle gray.
fn wavy(
  phases: [F64],
  speeds: [F64],
  height: Size,
  middle: Int = 130,
  swing: Int = 95,
) -> List<Row> {
  List.filled_by(height, y => List.filled_by(phases.size, x => {
    offset = F64(swing) * (phases[x] + speeds[x] * F64(y)).sin()
    u16((middle + (offset.round().to_int() else panic("a sine is finite"))) * level)
  }))
}

// The same row over and over, with ink at each #.
pub fn inked(row: Str, height: Size, ink: u8 = 0, paper: u8 = 255) -> List<Row> {
  List.filled(height, row.bytes.map(mark => u16(if mark == '#' { ink } else { paper }) * level))
}

// These are 12 px wide.

pub fn blank(shade: u8, height: Size) -> List<Row> { flat(shade, height, columns: 12) }

pub fn frame(height: Size) -> List<Row> { inked(".#........#.", height) }

pub const gutter = blank(255, 5)

pub const waves = wavy(
  [0.0, 2.2416, 3.6, 1.3242, 1.832, 5.774, 0.9841, 3.024, 1.051, 5.64, 2.0353, 1.055],
  [0.06, 0.065, 0.07, 0.075, 0.08, 0.085, 0.09, 0.095, 0.1, 0.105, 0.11, 0.115],
  height: 40,
  middle: 128,
  swing: 90,
)

pub const other_waves = wavy(
  [2.88, 5.362, 0.676, 4.924, 5.6732, 3.57, 5.3, 1.3, 5.85, 4.395, 1.03, 0.29],
  [0.06, 0.065, 0.07, 0.075, 0.08, 0.085, 0.091, 0.095, 0.1, 0.105, 0.11, 0.116],
  height: 8,
  middle: 128,
  swing: 90,
)

pub const opening = striped(
  [68, 291, 32, 130, 60, 253, 230, 241, 333, 194, 107, 48],
  [7, 4, 7, 7, 4, 7, 6, 5, 4, 6, 4, 4],
  height: 18,
)

pub const ending = striped(
  [28, 46, 43, 184, 86, 342, 157, 128, 310, 108, 310, 18],
  [5, 7, 7, 6, 7, 6, 4, 4, 6, 7, 6, 7],
  height: 12,
)

pub const tower = striped(
  [293, 41, 248, 133, 18, 0, 74, 339, 300, 240, 191, 163],
  [4, 6, 7, 5, 7, 4, 5, 6, 4, 7, 6, 4],
  height: 30,
)

pub const morning = striped(
  [121, 303, 278, 66, 189, 309, 242, 320, 297, 33, 310, 6],
  [7, 6, 5, 5, 7, 7, 7, 5, 5, 5, 7, 4],
  height: 36,
)

pub const noon = striped(
  [120, 155, 52, 202, 245, 79, 46, 34, 10, 205, 281, 148],
  [4, 5, 6, 6, 5, 4, 6, 5, 4, 6, 6, 5],
  height: 12,
)

pub const night = striped(
  [318, 130, 183, 353, 333, 271, 14, 238, 127, 332, 26, 80],
  [4, 6, 7, 5, 7, 4, 5, 4, 5, 7, 6, 5],
  height: 12,
)

pub const chase = striped(
  [332, 109, 391, 368, 130, 60, 253, 11, 230, 241, 67, 194],
  [5, 7, 4, 7, 4, 4, 6, 7, 7, 4, 4, 7],
  height: 24,
  darkest: 25,
  lightest: 225,
)

pub const escape = striped(
  [372, 46, 43, 216, 86, 376, 342, 157, 128, 90, 108, 310],
  [7, 6, 7, 5, 4, 7, 4, 7, 6, 4, 6, 4],
  height: 16,
  darkest: 25,
  lightest: 225,
)

pub const garden = striped(
  [121, 97, 278, 334, 211, 309, 242, 320, 297, 33, 310, 6],
  [4, 4, 6, 5, 5, 7, 4, 6, 6, 4, 4, 7],
  height: 24,
  darkest: 25,
  lightest: 225,
)

pub const cellar = striped(
  [280, 245, 348, 369, 202, 155, 321, 354, 366, 390, 195, 119],
  [4, 7, 5, 6, 6, 4, 4, 5, 7, 4, 5, 7],
  height: 24,
  darkest: 25,
  lightest: 225,
)

pub const market = striped(
  [242, 137, 336, 270, 341, 179, 73, 195, 5, 191, 247, 140],
  [7, 5, 4, 5, 7, 6, 5, 6, 5, 4, 5, 4],
  height: 20,
)

pub const stairs = striped(
  [132, 148, 350, 350, 95, 333, 118, 341, 75, 115, 328, 95],
  [5, 4, 5, 6, 4, 7, 5, 4, 6, 5, 4, 6],
  height: 32,
)

pub const bridge = striped(
  [54, 315, 359, 333, 269, 126, 138, 130, 149, 37, 337, 230],
  [6, 7, 7, 7, 4, 6, 5, 6, 6, 6, 6, 5],
  height: 17,
)

pub const meadow = striped(
  [106, 5, 266, 18, 80, 122, 8, 28, 348, 75, 355, 188],
  [5, 4, 6, 7, 6, 6, 7, 6, 6, 5, 5, 6],
  height: 20,
)

// This is 14 px wide.

pub const panorama = striped(
  [231, 286, 238, 231, 260, 300, 97, 94, 262, 243, 322, 314, 95, 48],
  [5, 4, 4, 7, 7, 5, 4, 4, 4, 4, 5, 5, 4, 7],
  height: 24,
)

// These are 10 px wide.

pub fn narrow_blank(shade: u8, height: Size) -> List<Row> { flat(shade, height, columns: 10) }

pub const narrow_gutter = narrow_blank(255, 5)

pub const harbor = wavy(
  [0.845, 4.085, 4.8113, 1.535, 0.02, 0.309, 5.3194, 4.97, 0.5906, 2.9623],
  [0.1169, 0.0986, 0.1057, 0.1077, 0.0973, 0.1221, 0.0518, 0.1251, 0.10495, 0.1081],
  height: 40,
)

pub const forest = wavy(
  [3.401, 5.9713, 0.3562, 0.533, 4.1602, 4.636, 4.216, 1.9397, 5.608, 5.6],
  [0.0966, 0.12998, 0.1143, 0.0936, 0.0902, 0.1197, 0.0873, 0.12267, 0.1213, 0.0949],
  height: 52,
)

pub const river = wavy(
  [1.1, 2.192, 5.325, 2.685, 3.376, 0.84, 2.773, 6.23, 0.234, 0.4083],
  [0.055, 0.094, 0.116, 0.1259, 0.096, 0.055, 0.054, 0.073, 0.0935, 0.095],
  height: 16,
)

pub const flashback = wavy(
  [1.4, 6.06, 2.341, 4.45, 0.54, 1.57, 0.01, 1.826, 4.05, 0.246],
  [0.092, 0.096, 0.058, 0.11, 0.091, 0.12, 0.108, 0.057, 0.08, 0.059],
  height: 8,
)

pub const title = wavy(
  [1.5, 2.492, 0.64, 0.98, 2.72, 2.52, 5.78, 5.03, 4.6, 1.4],
  [0.085, 0.112, 0.075, 0.11, 0.115, 0.068, 0.1, 0.06, 0.1, 0.04],
  height: 4,
)

pub const logo = wavy(
  [1.5, 3.43, 0.81, 5.62, 3.94, 2.73, 3.06, 4.14, 1.63, 1.5],
  [0.13, 0.091, 0.085, 0.067, 0.121, 0.11, 0.061, 0.08, 0.12, 0.06],
  height: 4,
)

pub const sky = wavy(
  [5.5, 4.8, 4.41, 3.49, 4.7, 5.81, 2.96, 2.93, 3.48, 5.34],
  [0.122, 0.07, 0.075, 0.095, 0.095, 0.071, 0.065, 0.065, 0.06, 0.125],
  height: 4,
)

pub const ground = wavy(
  [4.41, 5.17, 0.08, 1.6, 3.14, 4.18, 2.96, 4.8, 0.8, 4.83],
  [0.075, 0.11, 0.127, 0.09, 0.103, 0.115, 0.131, 0.11, 0.08, 0.115],
  height: 4,
)

pub const street = wavy(
  [0.0, 1.7, 3.4, 5.1, 0.517, 2.2165, 3.919, 5.617, 1.0312, 2.733],
  [0.05, 0.061, 0.072, 0.083, 0.094, 0.105, 0.1159, 0.127, 0.1381, 0.149],
  height: 32,
  middle: 128,
  swing: 100,
)

pub const credits = wavy(
  [1.8, 3.89, 5.99, 1.8, 3.9, 6.0, 1.8, 3.9, 6.0, 1.82],
  [0.05, 0.065, 0.07, 0.085, 0.09, 0.103, 0.12, 0.13, 0.138, 0.145],
  height: 4,
  middle: 128,
  swing: 100,
)
