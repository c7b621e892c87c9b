// Pictures, slices and evidence for the other tests.
import random
import ./episode { Slice }
import ./evidence { Evidence }
import ./fit { Strength }
import ./grid { Grid, Row, white }
import ./rows { level }

pub const width = 96

// Smooth, wavy artwork in which no two rows are the same. Each seed gives an unrelated picture.
pub fn artwork(seed: Int, height: Size) -> List<Row> {
  var rng = random.new(seed)
  var knots = List.filled_by(width / 4 + 1, _ => rng.below(360))
  speeds = List.filled_by(knots.size, _ => rng.between(2, 6))
  var rows = List<Row>()
  for _ in 0..height {
    for at in 0..knots.size { knots[at] += speeds[at] + rng.below(3) }
    shades = knots.map(phase => 30 + (phase % 360 - 180).abs())
    rows.push(List.filled_by(width, x => {
      u16((shades[x / 4] * (4 - x % 4) + shades[x / 4 + 1] * (x % 4)) / 4 * level)
    }))
  }

  rows
}

pub fn flat(shade: u8, height: Size, columns: Size = width) -> List<Row> {
  List.filled(height, List.filled(columns, u16(shade) * level))
}

// The two upright sides of an empty panel.
pub fn bare_frame(height: Size) -> List<Row> {
  List.filled(height, List.filled_by(width, x => u16(if x is 4 | 91 { 0 } else { white })))
}

// A background of slanted stripes, which repeats every 12 rows.
pub fn hatched(height: Size) -> List<Row> {
  List.filled_by(height, y => {
    List.filled_by(width, x => u16(if (x + y) % 12 < 6 { 200 } else { 240 }) * level)
  })
}

// Round dots on white paper, one in each square of `pitch` px.
pub fn dotted(pitch: Int, diameter: Int, height: Size) -> List<Row> {
  List.filled_by(height, y => List.filled_by(width, x => {
    (across, down) = (2 * (x % pitch) + 1 - pitch, 2 * (y % pitch) + 1 - pitch)
    if across * across + down * down < diameter * diameter { u16(0) } else { u16(white) }
  }))
}

pub fn static(seed: Int, height: Size) -> List<Row> {
  var rng = random.new(seed)
  List.filled_by(height, _ => List.filled_by(width, _ => u16(rng.below(256) * level)))
}

// Slides rows to the right, and fills the gap with white.
pub fn slid(rows: [Row], offset: Int) -> List<Row> {
  rows.map(row => List.filled_by(row.size, x => row.get(x - offset) else white))
}

// Cuts a page of panels, gutters and patterns, with overlaps, lines, doubled slices and a stray.
// Some of its grays need 16 bits.
pub fn messy_episode(edit rng: random.Rng) -> List<List<Row>> {
  deep: List<Row> = artwork(3, 9).map(row => row.map(gray => gray + 1))
  parts: List<List<Row>> = [artwork(1, 7), artwork(2, 30), deep, hatched(30), flat(255, 6)]
  var page = List<Row>(), slices = List<List<Row>>(), top = 0
  for _ in 0..5 { page += parts[rng.below(parts.size)] }
  while top < page.size {
    bottom = min(top + rng.between(1, 25), page.size)
    repeated = if rng.chance(0.5) { rng.below(top + 1) } else { 0 }
    rows = flat(0, rng.below(2)) + page[top - repeated..bottom] + flat(0, rng.below(2))
    slices += List.filled(if rng.chance(0.2) { 2 } else { 1 }, rows)
    top = bottom
  }

  slices.insert(rng.below(slices.size), slices.remove(rng.below(slices.size)))
  slices
}

// An upload of these pictures. Its names count up, so only the artwork can give another order.
pub fn slices_of(pictures: [List<Row>]) -> List<Slice> {
  List.filled_by(pictures.size, at => Slice {
    name: "ep/{at + 1}.txt",
    grid: Grid { rows: pictures[at] },
  })
}

// Evidence in which only the listed pairs fit, each given as (upper, lower, strength).
pub fn fitting(slice_count: Size, pairs: [(Size, Size, Strength)]) -> Evidence {
  var strengths: List<List<Strength>> = List.filled(slice_count, List.filled(slice_count, 0))
  for (upper, lower, strength) in pairs { strengths[upper][lower] = strength }
  Evidence { strengths }
}
