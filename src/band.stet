// The rows right at a join, such as a hairline's, a thin line's or those that a repair removes.

// How many rows end the upper slice, and how many begin the lower one. Both are 0 for no rows.
pub data Band { above: Size = 0, below: Size = 0 }

pub fn Band.rows(self) -> Int { @above + @below }
