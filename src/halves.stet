// Shares the forest's types between two halves, so that the halves' tallies are short. Any sharing
// gives the same answers, so this only affects time and memory.
import ./tally { Entry, Tally }

// The rough shape of a tally: its totals are multiples of `step` that lie within `span`.
data Shape { size: F64, span: F64, step: tally.Total }

// Every sharing of this many of the longest tallies is tried. The rest go to each half in turn.
const most_searched = 12

// Says for each tally whether it goes in the left half.
pub fn choose(tallies: [Tally]) -> List<Bool> {
  claim result.size == tallies.size

  shapes = tallies.map(each_tally => shape_of(each_tally))
  longest_first = List
    .filled_by(shapes.size, at => at)
    .sorted_by(at => (-shapes[at].size, shapes[at].span, shapes[at].step))
  ranked = longest_first.map(at => shapes[at])
  patterns = List.filled_by(1 << min(ranked.size, most_searched), pattern => pattern)
  best = patterns.min_by(pattern => combined_size(ranked, pattern)) else panic("0 is a pattern")

  var goes_left = List.filled(tallies.size, false)
  for rank, at in longest_first { goes_left[at] = is_left(best, rank) }

  goes_left
}

fn is_left(pattern: Int, rank: Size) -> Bool {
  if rank < most_searched { ((pattern >> rank) & 1) == 1 } else { rank % 2 == 1 }
}

fn shape_of(entries: [Entry]) -> Shape {
  Shape {
    size: F64(entries.size),
    span: F64(tally.span(entries)),
    // A single total moves the others along without adding any.
    step: if entries.size == 1 { 0 } else { tally.common_step(entries) },
  }
}

fn combined_size(ranked: [Shape], pattern: Int) -> F64 {
  var left = Shape { size: 1.0, span: 0.0, step: 0 }, right = left
  for rank, shape in ranked {
    if is_left(pattern, rank) { left = left.combined(shape) } else { right = right.combined(shape) }
  }

  left.size + right.size
}

fn Shape.combined(self, other: Shape) -> Shape {
  step = @step.gcd(other.step)
  span = @span + other.span
  Shape { size: min(@size * other.size, span / F64(max(step, 1)) + 1.0), span, step }
}
