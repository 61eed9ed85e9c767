// Keeps the weights that one night gives a cell, in a filter with a limit.
import ./depth { Weight }
import ./nights { Limit }

pub type Quota { pub readonly limit: Limit, pub readonly weights: List<Weight> }
  claim @weights.size <= @limit

  // The deepest is first.
  claim every later in 0..@weights.size {
    every earlier in 0..later { @weights[earlier] >= @weights[later] }
  }

pub spec fn Quota.count_from(self, least: Int) -> Int { @weights.count(weight => weight >= least) }

pub fn Quota.new(limit: Limit) -> Quota { Quota { limit, weights: [] } }

// The weight that another exposure has to beat, and would displace. It's 0 while there's room.
pub fn Quota.bar(self) -> i128 {
  claim result >= 0
  claim every least: Weight { (least <= result) == (@count_from(least) == @limit) }

  if @weights.size < @limit { 0 } else { @weights[@limit - 1] }
}

pub fn Quota.add(edit self, weight: Weight) {
  claim every least: Weight {
    @count_from(least) == min((old self).count_from(least) + Int(weight >= least), @limit)
  }

  if weight <= @bar() { return }

  @weights.truncate(@limit - 1)
  @weights.insert(@weights.partition_point(kept => kept >= weight), weight)
}

test "a quota keeps the deepest weights" (weights: List<Weight>) {
  limit = each(1, 2, 5)
  var quota = Quota.new(limit)
  for weight in weights { quota.add(weight) }
  expect quota.weights == weights.sorted().reversed().first_items(limit)
}
