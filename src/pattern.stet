// Finds whether rows are one shorter run over and over. The report and the repair both ask.
import ./grid { Row }
import ./overlap { identical_rows, repeats_at }

// The size of the shortest run that the rows repeat. It's all of them if they repeat nothing.
pub fn period_of(rows: [Row]) -> Int { rows.size - identical_rows(rows[1..], rows) }

// One shorter run of rows over and over, at least twice in full, perhaps stopping partway.
pub spec fn repeats_a_run(rows: [Row]) -> Bool {
  any run in 1..=rows.size / 2 {
    every y in run..rows.size { rows[y] == rows[y - run] }
  }
}

pub fn is_pattern(rows: [Row]) -> Bool {
  require rows.size > 0
  claim result == repeats_a_run(rows)

  prove every run in 1..=rows.size {
    repeats_at(rows[1..], rows.size - 1, rows, rows.size - run)
      == every y in run..rows.size { rows[y] == rows[y - run] }
  }

  period = period_of(rows)
  prove 1 <= period <= rows.size and every y in period..rows.size { rows[y] == rows[y - period] }
  2 * period <= rows.size
}
