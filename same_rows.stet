// Compares two answers of a source, which needn't list its rows in the same order each time.

must only panic explicitly

pub fn are_same_rows<Row: Key + Copy>(a: [Row], b: [Row]) -> Bool {
  claim result == is_permutation(a, b)

  // Most sources keep their order, and those don't pay for the tallies.
  a == b or tally(a) == tally(b)
}

fn tally<Row: Key + Copy>(rows: [Row]) -> Map<Row, Int> {
  claim every row in rows { result.has(row) }
  claim every row, count in result { count == rows.count_of(row) and count > 0 }

  var counts = Map<Row, Int>()
  for row in rows { counts.increment(row) }
  counts
}
