// Why padding numbers with zeros sorts them by value.
part of counting

spec fn padded_run(run: [u8], digits: Int) -> List<u8> {
  if is_number(run) { repeated_byte('0', digits - run.size) + run } else { run }
}

spec fn padded_runs(runs: [List<u8>], digits: Int) -> [u8] {
  runs.flat_map(run => padded_run(run, digits))
}

proof fn earlier_name_has_lower_key(a: [List<u8>], b: [List<u8>], digits: Int) {
  require (every run in a { 0 < run.size <= digits }), every run in b { 0 < run.size <= digits }
  claim if counts_before(a, b) { padded_runs(a, digits).less(padded_runs(b, digits)) }

  if a.size > 0 and b.size > 0 {
    earlier_name_has_lower_key(a[1..], b[1..], digits)
    (first_a, first_b) = (padded_run(a[0], digits), padded_run(b[0], digits))
    (key_a, key_b) = (padded_runs(a, digits), padded_runs(b, digits))
    prove key_a == first_a + padded_runs(a[1..], digits)
    prove key_b == first_b + padded_runs(b[1..], digits)
    if is_number(a[0]) and is_number(b[0]) {
      zeros_add_nothing(digits - a[0].size, a[0])
      zeros_add_nothing(digits - b[0].size, b[0])
      digits_sort_by_value(first_a, first_b)
    }
  }
}

proof fn zeros_add_nothing(count: Int, number: [u8]) {
  decreases (number.size, max(count, 0))
  claim value_of_digits(repeated_byte('0', count) + number, 10) == value_of_digits(number, 10)

  if number.size > 0 {
    zeros_add_nothing(count, number[..number.size - 1])
  } else if count > 0 {
    zeros_add_nothing(count - 1, number)
  }
}

proof fn digits_sort_by_value(a: [u8], b: [u8]) {
  require a.size == b.size, is_number(a), is_number(b)
  claim a.less(b) == (value_of_digits(a, 10) < value_of_digits(b, 10))
  claim (a == b) == (value_of_digits(a, 10) == value_of_digits(b, 10))

  if a.size > 0 {
    last = a.size - 1
    digits_sort_by_value(a[..last], b[..last])
    if a[..last] == b[..last] { less_past(a, b, last) } else { less_before(a, b, last) }
  }
}
