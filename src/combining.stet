// Combines two tallies, which is where a large plan spends most of its time.
part of tally

// There are three ways to combine, which all give the same tally. Which is quickest depends on how
// the pairs of entries compare with the *slots*: the totals that could occur, from the lowest to
// the highest in steps of their common divisor.
type Method =
  | merging  // For sparse tallies. It spends nothing on empty slots, but the most on each pair.
  | grid     // Once pairs outnumber slots. Each pair is a small multiplication (grid.stet).
  | packing  // Once they far outnumber them. Its time goes by the slots alone (packing.stet).

// Packing takes about as long for each slot as a grid does for this many pairs of entries.
const pairs_per_packed_slot = 200

fn quickest_method(first: [Entry], second: [Entry], step: Int) -> Method {
  require not first.is_empty(), not second.is_empty(), step >= 1

  slots = i128(span(first) / step) + span(second) / step
  pairs = i128(first.size) * second.size
  if pairs <= slots { return :merging }
  if pairs <= slots * pairs_per_packed_slot { :grid } else { :packing }
}

// The tally of every way to put a sample of `first` together with a sample of `second`.
pub fn combine(first: [Entry], second: [Entry]) -> Tally {
  claim tallies(result, sums(listed(first), listed(second)))
  claim if is_rising(first) { is_rising(result) }
  claim if has_no_zero(first) and has_no_zero(second) { has_no_zero(result) }

  if first.is_empty() or second.is_empty() { return [] }

  first_step = common_step(first)
  second_step = common_step(second)
  step = max(first_step.gcd(second_step), 1)

  // The step divides each tally's own step, and so all of its totals.
  proof finer_grid(first, first_step, step)

  // The same goes for the second.
  proof finer_grid(second, second_step, step)

  combined = match quickest_method(first, second, step) {
    :merging => combine_by_merging(first, second)
    :grid => combine_by_grid(first, second, step, natural(1))
    :packing => combine_by_packing(first, second, step)
  }

  // Each way gives the right count at each total, and so tallies the list of all the sums.
  proof pairs_are_sums(combined, first, second)
  combined
}

// The greatest common divisor of the totals.
pub fn common_step(tally: [Entry]) -> Total {
  claim is_on_grid(tally, result)

  var step: Total = 0
  for entry in tally { step = step.gcd(entry.total) }

  step
}

// How far the highest total is above the lowest.
pub fn span(tally: [Entry]) -> Int {
  require not tally.is_empty()

  tally[tally.size - 1].total - tally[0].total
}

fn combine_by_merging(first: [Entry], second: [Entry]) -> Tally {
  require not second.is_empty()

  claim counts_pairs(result, first, second, 1)
  claim if is_rising(first) { is_rising(result) }
  claim if has_no_zero(first) and has_no_zero(second) { has_no_zero(result) }

  if second is [only] {
    combined = first.map(entry => Entry {
      total: entry.total + only.total,
      count: entry.count.mul(only.count),
    })

    prove every total: u64 { count_at(combined, total) == pairs_at(first, second, total) } by {
      count_with_one_entry(combined, first, only, total)
    }

    return combined
  }

  // Halving keeps the two sides of each merge about the same size.
  middle = second.size / 2
  merge(combine_by_merging(first, second[..middle]), combine_by_merging(first, second[middle..]), 0)
}
