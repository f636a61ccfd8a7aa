import random
import ./every_plan { Fewest }
import ./trials { Stand, Stands }

// A shortlist that has been lengthened to its end.
pub fn all_plans(forest: Forest, least: AtLeast) -> List<Efficient> {
  var shortlist = Shortlist(forest, least)
  while not shortlist.is_complete() { shortlist.lengthen() }

  shortlist.plans
}

fn check_plans(stands: [Stand], least: Int) {
  expect all_plans(trials.forest_of(stands), AtLeast.of(least)).map(found => "{found.takes}")
    == every_plan.efficient(stands, least).map(listed => "{listed.takes}")
}

test "the efficient plans match a comparison of every plan" (stands: Stands, least: Fewest) {
  check_plans(stands, least)
}

test "they match on drawn forests that have many ties" {
  var rng = random.new(u64(each(0..100)))
  check_plans(every_plan.drawn_forest(edit rng, each(2, 40)), 1 + rng.below(2))
}

fn takes_in(rows: Str) -> List<List<Take>> {
  all_plans(Forest.parse("plot,type,volume,cost\n{rows}"), AtLeast.of(1)).map(found => found.takes)
}

test "of equal plans, the one that takes fewest from the first type is kept" {
  expect takes_in("a,pine,1,1\nb,pine,3,1\nc,oak,5,1\nd,oak,7,1") == [[1, 1], [1, 2], [2, 2]]
}

test "a free type is taken whole, unless its plots are all alike" {
  expect takes_in("a,road,1,0\nb,road,3,0\nc,bog,5,0\nd,bog,5,0") == [[2, 1]]
}

test "differences that floats would lose still count" {
  expect takes_in("a,pine,1,1\nb,pine,3,1\nc,oak,5,1\nd,oak,7,1.00000000000000000000001")
    == [[1, 1], [2, 1], [2, 2]]
  expect takes_in(
    "a,pine,0,1\nb,pine,1000000000000000001,1\nc,oak,0,1\nd,oak,1000000000000000000,1"
  ) == [[1, 1], [2, 1], [2, 2]]
}
