// Draws an ordinary comic: framed panels of smooth ink lines and flat grays, between white gutters.
import random
import ./grid { Row, white }
import ./rows { level }

pub const page_width = 800
pub const border = 3

// The panel has the rows `top..bottom` of the comic, including its border.
pub data Panel { top: Size, bottom: Size }

pub data Comic { rows: List<Row>, panels: List<Panel> }

// As on a template, every panel has the same `margin` at its sides.
pub fn comic(seed: Int, panel_count: Size, margin: Size = 30) -> Comic {
  var rng = random.new(seed), rows = paper(60), panels = List<Panel>()
  for _ in 0..panel_count {
    top = rows.size
    rows.append(framed(scene(edit rng), margin))
    panels.push(Panel { top, bottom: rows.size })
    rows.append(paper(rng.between(40, 120)))
  }

  Comic { rows, panels }
}

pub fn paper(height: Size) -> List<Row> { List.filled(height, List.filled(page_width, white)) }

data Point { x: Int, y: Int }

fn scene(edit rng: random.Rng) -> List<Row> {
  height = rng.between(200, 320)
  var rows = paper(height)
  for _ in 0..rng.between(4, 10) {
    center = Point { x: rng.below(page_width), y: rng.below(height) }
    fill = if rng.chance(0.5) { 255 } else { rng.between(60, 220) }
    draw_circle(edit rows, center, rng.between(20, 90), fill)

    from = Point { x: rng.below(page_width), y: rng.between(-40, height - 40) }
    to = Point { x: from.x + rng.between(-200, 200), y: from.y + rng.between(20, 250) }
    draw_line(edit rows, from, to)
  }

  rows
}

fn draw_circle(edit rows: List<Row>, center: Point, radius: Int, fill: Int) {
  reach = radius + 3
  for y in max(center.y - reach, 0)..min(center.y + reach, rows.size) {
    for x in max(center.x - reach, 0)..min(center.x + reach, page_width) {
      outside = length(x - center.x, y - center.y) - F64(radius)
      if outside < 0.0 { rows[y][x] = u16(fill * level) }
      rows[y][x] = inked(rows[y][x], outside.abs())
    }
  }
}

fn draw_line(edit rows: List<Row>, from: Point, to: Point) {
  (across, down) = (to.x - from.x, to.y - from.y)
  for y in max(from.y, 0)..min(to.y, rows.size) {
    for x in max(min(from.x, to.x) - 3, 0)..min(max(from.x, to.x) + 3, page_width) {
      away = F64((x - from.x) * down - (y - from.y) * across) / length(across, down)
      rows[y][x] = inked(rows[y][x], away.abs())
    }
  }
}

fn length(x: Int, y: Int) -> F64 { F64(x * x + y * y).sqrt() }

// A pixel that's `away` from the middle of a 3 px stroke, whose edges are soft.
fn inked(gray: u16, away: F64) -> u16 {
  min(gray, u16((255.0 * (away - 1.0)).to_int_clamped(0, 255) * level))
}

fn framed(take rows: List<Row>, margin: Size) -> List<Row> {
  for y in 0..rows.size {
    for x in 0..page_width {
      depth = min(min(x, page_width - 1 - x) - margin, min(y, rows.size - 1 - y))
      if depth < border {
        rows[y][x] = if depth < 0 { white } else { 0 }
      }
    }
  }

  rows
}
