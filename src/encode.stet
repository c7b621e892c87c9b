// Writes a slice as a P5 picture, with one byte for each pixel if that loses nothing.
import ./grid { Grid, white }
import ./rows { level }

pub fn encode(grid: Grid) -> List<u8> {
  is_deep = grid.rows.any(row => row.any(gray => gray % level != 0))
  var file = concat(["P5\n{grid.width()} {grid.height()}\n{if is_deep { white } else { 255 }}\n"])
  for row in grid.rows {
    for gray in row {
      if is_deep { file.put_be16(gray) } else { file.push(u8(gray / level)) }
    }
  }

  file
}
