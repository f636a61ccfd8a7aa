// The slow, plain way to count samples, which the tests compare the program with: list them all.

// Every set of `size` positions below `count`, found by trying each pattern of bits.
pub fn samples(count: Int, size: Int) -> List<List<Int>> {
  var found = List<List<Int>>()
  for pattern in 0..1 << count {
    positions = List.filled_by(count, at => at).filter(at => ((pattern >> at) & 1) == 1)
    if positions.size == size { found.push(positions) }
  }

  found
}

pub fn totals(values: [Int], size: Int) -> List<Int> {
  samples(values.size, size).map(sample => sample.sum(at => values[at]))
}

// Each different number in rising order, with how often it occurs.
pub fn frequencies(numbers: [Int]) -> List<(Int, Text)> {
  var different = numbers.sorted()
  different.dedup()
  different.map(number => (number, "{numbers.count(other => other == number)}"))
}

// Each number of one list added to each number of the other.
pub fn sums(firsts: [Int], seconds: [Int]) -> List<Int> {
  firsts.flat_map(first => seconds.map(second => first + second))
}
