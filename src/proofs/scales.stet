// Why it makes no difference which scale the estimates are counted at, if it rounds none of them.
part of samples

spec fn scaled(numbers: [Int], factor: Int) -> [Int] { numbers.map(number => number * factor) }

proof fn takes_divide_plain_scale(takes: [Int]) {
  require every wanted in takes { wanted >= 1 }
  decreases takes.size
  claim every wanted in takes { plain_scale(takes) % wanted == 0 }

  if takes.last() is some(last) {
    spec others = takes[..takes.size - 1]
    takes_divide_plain_scale(others)
  }
}

pub proof fn plain_scale_is_exact(types: [ForestType], takes: [Int]) {
  require is_usable(types, takes)
  claim is_exact_plan(types, takes, plain_scale(takes))

  takes_divide_plain_scale(takes)
}

proof fn scale_sums(firsts: [Int], seconds: [Int], factor: Int) {
  decreases seconds.size
  claim scaled(sums(firsts, seconds), factor)
    == sums(scaled(firsts, factor), scaled(seconds, factor))

  if seconds.last() is some(last) {
    spec others = seconds[..seconds.size - 1]
    scale_sums(firsts, others, factor)
    prove scaled(shifted(firsts, last), factor) == shifted(scaled(firsts, factor), last * factor)
  }
}

proof fn rescale_type(volumes: [Int], wanted: Int, scale: Int, factor: Int) {
  require wanted >= 1, scale >= 1, factor >= 1, (volumes.size * scale) % wanted == 0
  claim type_estimates(volumes, wanted, scale * factor)
    == scaled(type_estimates(volumes, wanted, scale), factor)

  big.division_is_unique(
    volumes.size * (scale * factor),
    wanted,
    weight(volumes.size, wanted, scale) * factor,
    0,
  )
}

proof fn rescale(types: [ForestType], takes: [Int], scale: Int, factor: Int, count: Int) {
  require is_exact_plan(types, takes, scale), scale >= 1, factor >= 1, 0 <= count <= types.size
  decreases count
  claim estimates(types, takes, scale * factor, count)
    == scaled(estimates(types, takes, scale, count), factor)

  if count > 0 {
    spec volumes = types[count - 1].volumes()
    rescale(types, takes, scale, factor, count - 1)
    rescale_type(volumes, takes[count - 1], scale, factor)
    scale_sums(
      estimates(types, takes, scale, count - 1),
      type_estimates(volumes, takes[count - 1], scale),
      factor,
    )
  }
}

proof fn rescale_within(estimate: Int, truth: Int, tolerance: Fraction, factor: Int) {
  require factor >= 1
  claim is_within(estimate * factor, truth * factor, tolerance)
    == is_within(estimate, truth, tolerance)
}

proof fn rescale_hits(all: [Int], truth: Int, tolerance: Fraction, factor: Int) {
  require factor >= 1
  claim scaled(all, factor).count(estimate => is_within(estimate, truth * factor, tolerance))
    == all.count(estimate => is_within(estimate, truth, tolerance))

  prove every estimate in all {
    is_within(estimate * factor, truth * factor, tolerance) == is_within(estimate, truth, tolerance)
  } by {
    rescale_within(estimate, truth, tolerance, factor)
  }
}

pub proof fn any_scale_gives_the_hit_rate(
  rate: Fraction,
  types: [ForestType],
  takes: [Int],
  tolerance: Fraction,
  scale: Int,
) {
  require scale >= 1, is_exact_plan(types, takes, scale)
  require rate.denominator.value() == estimates(types, takes, scale, types.size).size
  require rate.numerator.value() == estimates(types, takes, scale, types.size)
    .count(estimate => is_within(estimate, true_volume(types) * scale, tolerance))
  claim is_hit_rate(rate, types, takes, tolerance)

  // Each scale is compared with the product of the two.
  spec plain = plain_scale(takes)
  plain_scale_is_exact(types, takes)
  rescale(types, takes, scale, plain, types.size)
  rescale(types, takes, plain, scale, types.size)
  rescale_hits(
    estimates(types, takes, scale, types.size),
    true_volume(types) * scale,
    tolerance,
    plain,
  )
  rescale_hits(
    estimates(types, takes, plain, types.size),
    true_volume(types) * plain,
    tolerance,
    scale,
  )
}
