// The pixels of one slice.

// Every file's values are stretched to 16 bits, which never makes two different values equal.
pub type Gray = u16
pub type Row = List<Gray>

pub const white = 65_535

pub data Grid { rows: List<Row> }
  where rows.size > 0, rows[0].size > 0, every row in rows { row.size == rows[0].size }

pub fn Grid.width(self) -> Size { @rows[0].size }

pub fn Grid.height(self) -> Size { @rows.size }
