// What the claims mean by "all of a plan's samples". These definitions list the samples one by one.
// They're only for proofs, and are never built.

// Every way to take `size` of the plots numbered 0 to `count` - 1. The last plot is left out, or
// else it's added to a sample of the others.
pub spec fn all_samples(count: Int, size: Int) -> [List<Int>] {
  decreases count

  if count <= 0 {
    return if size == 0 { [[]] } else { [] }
  }

  all_samples(count - 1, size)
    + all_samples(count - 1, size - 1).map(sample => sample + [count - 1])
}

// Its plots' numbers rise, so none is repeated.
pub spec fn is_sample(plots: [Int], count: Int, size: Int) -> Bool {
  plots.size == size
    and (every plot in plots { 0 <= plot < count })
    and (every i in 0..plots.size {
      every j in 0..i { plots[j] < plots[i] }
    })
}

pub proof fn no_plot_appears_twice(count: Int, size: Int) {
  decreases count
  claim every sample in all_samples(count, size) { is_sample(sample, count, size) }

  if count > 0 {
    no_plot_appears_twice(count - 1, size)
    no_plot_appears_twice(count - 1, size - 1)
  }
}

pub proof fn each_sample_appears_once(plots: List<Int>, count: Int, size: Int) {
  decreases count
  claim all_samples(count, size).count_of(plots) == Int(is_sample(plots, count, size))

  if count > 0 {
    each_sample_appears_once(plots, count - 1, size)
    if plots.size > 0 {
      each_sample_appears_once(plots[..plots.size - 1], count - 1, size - 1)
    }

    count_with_last(all_samples(count - 1, size - 1), count - 1, plots)
  }
}

proof fn count_with_last(lists: [List<Int>], last: Int, wanted: List<Int>) {
  claim lists.map(list => list + [last]).count_of(wanted)
    == if wanted.size > 0 and wanted[wanted.size - 1] == last {
      lists.count_of(wanted[..wanted.size - 1])
    } else {
      0
    }
}

// The total of each sample that takes `size` of the first `count` values.
pub spec fn totals(values: [Int], count: Int, size: Int) -> [Int] {
  decreases count

  if count <= 0 {
    return if size == 0 { [0] } else { [] }
  }

  totals(values, count - 1, size)
    + shifted(totals(values, count - 1, size - 1), values.get(count - 1) else 0)
}

pub spec fn shifted(numbers: [Int], shift: Int) -> [Int] { numbers.map(number => number + shift) }

pub proof fn totals_belong_to_the_samples(values: [Int], count: Int, size: Int) {
  decreases count
  claim totals(values, count, size)
    == all_samples(count, size).map(sample => sample.sum(plot => values.get(plot) else 0))

  if count > 0 {
    totals_belong_to_the_samples(values, count - 1, size)
    totals_belong_to_the_samples(values, count - 1, size - 1)
  }
}
