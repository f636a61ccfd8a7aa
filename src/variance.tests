import ./fraction { over }
import ./trials { Stand }

test "a type's variance matches a list of every sample" (stand: Stand) {
  truth = trials.true_volume([stand]) * trials.parts
  estimates = trials.estimates([stand])
  squares = estimates.sum(estimate => (estimate - truth).pow(2))
  listed = over(squares, estimates.size * trials.parts * trials.parts)

  variances = of_each_take(trials.forest_of([stand]).types[0])
  expect variances.size == stand.plots.size
  expect variances[stand.wanted() - 1].exact_text() == listed.exact_text()
}

test "the largest volumes don't overflow" {
  tract = forest.Forest.parse("plot,type,volume,cost\na,oak,9223372036854775807,1\nb,oak,0,1")
  expect of_each_take(tract.types[0]).map(each_one => each_one.exact_text())
    == ["85070591730234615847396907784232501249", "0"]
}
