// Combines the forest's types into two halves, so that the halves' tallies are short. Any sharing
// and any order give the same answers, so these only affect time and memory.
import ./samples { all_sums, are_halves }
import ./tally { Entry, Tally, has_no_zero, is_rising, listed }

// The rough shape of a tally: its totals are multiples of `step` that lie within `span`.
pub data Shape { size: F64, span: F64, step: tally.Total }

// Every sharing of this many of the longest tallies is tried. The rest go to each half in turn.
const most_searched = 12

// A sample from each half is a sample from each of the tallies.
pub fn of(tallies: [Tally]) -> (Tally, Tally) {
  proved require every each_tally in tallies { has_no_zero(each_tally) }
  claim are_halves(listed(result.0), listed(result.1), all_sums(tallies.map(t => listed(t))))
  claim is_rising(result.0) and is_rising(result.1)
  claim has_no_zero(result.0) and has_no_zero(result.1)

  // Short tallies go last, or they'd lengthen one that still has to be multiplied by a long one.
  ranked = tallies.sorted_by(each_tally => shape_of(each_tally).longest_first())
  pattern = best_pattern(ranked.map(each_tally => shape_of(each_tally)))

  spec lists = ranked.map(t => listed(t))
  var left = tally.of_empty_sample(), right = tally.of_empty_sample()
  for rank, next in ranked {
    invariant are_halves(listed(left), listed(right), all_sums(lists[..rank]))

    spec old_left = listed(left)
    spec old_right = listed(right)
    spec so_far = all_sums(lists[..rank])
    if is_left(pattern, rank) {
      left = tally.combine(left, next)
      proof samples.add_to_half(old_right, old_left, so_far, listed(next), listed(left))
    } else {
      right = tally.combine(right, next)
      proof samples.add_to_half(old_left, old_right, so_far, listed(next), listed(right))
    }
  }

  proof permutation_map(ranked, tallies, t => listed(t))
  proof samples.reorder_lists(lists, tallies.map(t => listed(t)))
  (left, right)
}

// The shapes of the halves that `of` would make from tallies of these shapes.
pub fn shapes(of_tallies: [Shape]) -> (Shape, Shape) {
  ranked = of_tallies.sorted_by(shape => shape.longest_first())
  shared_out(ranked, best_pattern(ranked))
}

fn best_pattern(ranked: [Shape]) -> Int {
  patterns = List.filled_by(1 << min(ranked.size, most_searched), pattern => pattern)
  patterns.min_by(pattern => combined_size(ranked, pattern)) else panic("0 is a pattern")
}

fn Shape.longest_first(self) -> (F64, F64, Int) { (-@size, @span, @step) }

fn is_left(pattern: Int, rank: Size) -> Bool {
  if rank < most_searched { ((pattern >> rank) & 1) == 1 } else { rank % 2 == 1 }
}

pub fn shape_of(entries: [Entry]) -> Shape {
  Shape {
    size: F64(entries.size),
    span: F64(tally.span(entries)),
    // A single total moves the others along without adding any.
    step: if entries.size == 1 { 0 } else { tally.common_step(entries) },
  }
}

fn combined_size(ranked: [Shape], pattern: Int) -> F64 {
  (left, right) = shared_out(ranked, pattern)
  left.size + right.size
}

fn shared_out(ranked: [Shape], pattern: Int) -> (Shape, Shape) {
  var left = Shape { size: 1.0, span: 0.0, step: 0 }, right = left
  for rank, shape in ranked {
    if is_left(pattern, rank) { left = left.combined(shape) } else { right = right.combined(shape) }
  }

  (left, right)
}

pub fn Shape.combined(self, other: Shape) -> Shape {
  step = @step.gcd(other.step)
  span = @span + other.span
  Shape { size: min(@size * other.size, span / F64(max(step, 1)) + 1.0), span, step }
}
