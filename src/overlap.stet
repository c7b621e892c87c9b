// Counts the rows that end one slice and also begin the next.
//
// This is the Knuth-Morris-Pratt search. Trying each count in turn would take quadratic time on the
// thousands of equal rows in a gutter.
import ./grid { Row }

// The `count` rows of `upper` that come before `end` are the first rows of `lower`.
pub spec fn repeats_at(upper: [Row], end: Int, lower: [Row], count: Int) -> Bool {
  0 <= count <= end <= upper.size
    and count <= lower.size
    and every i in 0..count { lower[i] == upper[end - count + i] }
}

// The last `count` rows of `upper` are the first rows of `lower`, pixel for pixel, and that's so of
// no larger count.
pub spec fn is_exact_overlap(upper: [Row], lower: [Row], count: Int) -> Bool {
  is_longest_at(upper, upper.size, lower, count, upper.size)
}

spec fn is_longest_at(upper: [Row], end: Int, lower: [Row], count: Int, limit: Int) -> Bool {
  count <= limit
    and repeats_at(upper, end, lower, count)
    and every more in count + 1..=limit { not repeats_at(upper, end, lower, more) }
}

// Item i is the longest overlap of the first i + 1 rows with themselves, short of all of them.
spec fn are_fallbacks(rows: [Row], fallbacks: [Size]) -> Bool {
  every i in 0..fallbacks.size { is_longest_at(rows, i + 1, rows, fallbacks[i], i) }
}

pub fn identical_rows(upper: [Row], lower: [Row]) -> Size {
  claim is_exact_overlap(upper, lower, result)

  limit = min(upper.size, lower.size)
  fallbacks = fallbacks_for(lower)
  start = upper.size - limit
  var count: Size = 0
  for done in 0..limit {
    count = advance(upper, start + done, lower, fallbacks, count, proof_only(done))
  }

  count
}

fn fallbacks_for(rows: [Row]) -> List<Size> {
  claim result.size == rows.size and are_fallbacks(rows, result)

  var fallbacks = List<Size>()
  for end in 0..rows.size {
    count = if end == 0 {
      0
    } else {
      advance(rows, end, rows, fallbacks, fallbacks[end - 1], proof_only(end - 1))
    }

    fallbacks.push(count)
  }

  fallbacks
}

// Given the longest overlap that stops before row `end`, returns the longest that takes it in.
fn advance(
  upper: [Row],
  end: Size,
  lower: [Row],
  fallbacks: [Size],
  longest: Size,
  limit: ProofOnly<Int>,
) -> Size {
  proved require end < upper.size, limit < lower.size, limit <= fallbacks.size
  proved require are_fallbacks(lower, fallbacks), is_longest_at(upper, end, lower, longest, limit)
  claim is_longest_at(upper, end + 1, lower, result, limit + 1)

  prove every n in 1..=limit + 1 {
    repeats_at(upper, end + 1, lower, n)
      == (repeats_at(upper, end, lower, n - 1) and lower[n - 1] == upper[end])
  }

  var count = longest
  loop {
    // `count` steps down through the overlaps, and none that it has passed could take in the row.
    invariant every more in count + 2..=limit + 1 { not repeats_at(upper, end + 1, lower, more) }

    if lower[count] == upper[end] { return count + 1 }
    if count == 0 { return 0 }

    // Inside an overlap, a shorter one is an overlap of `lower` with itself.
    prove every n in 0..count {
      repeats_at(upper, end, lower, n) == repeats_at(lower, count, lower, n)
    }

    count = fallbacks[count - 1]
  }
}
