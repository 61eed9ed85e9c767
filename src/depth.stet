// Depth is the faintest magnitude that can be detected, so a larger number is deeper. Stacking
// exposures adds their inverse variances, which gives a depth of 1.25 log10(Σ 10^(0.8 m)).
//
// Each term of that sum is called a weight. Weights are integers, so that a sum is exact, whatever
// its order, and a shallow exposure isn't lost beside a deep one.

// The range takes in any real telescope, but not the 0, 99 or -99 that logs write for "unknown".
pub type Magnitude = F64 where 5.0 <= it <= 35.0, "must be a magnitude from 5 to 35"

const shallowest = 5_000
const deepest = 35_000

// A depth in thousandths of a magnitude.
pub type Millimag = Int where shallowest <= it <= deepest

pub type Weight = i128 where it > 0

// Ten times the weight is 1.25 magnitudes deeper.
const millimags_per_decade = 1250
const shallowest_weight = 1e6

// A proof can't follow `pow`, so these types have the build check the table for it.
type SevenDigits = Int where 1_000_000 <= it <= 9_999_999
type Decade = List<SevenDigits> where it.size == millimags_per_decade and it.is_sorted()

// Every other weight is one of these times a power of ten. That keeps ties exact, so ten exposures
// of 23 reach 24.25 and don't miss it by a rounding error.
const first_decade: Decade = List.filled_by(millimags_per_decade, step => {
  weight = shallowest_weight * F64(10).pow(F64(step) / F64(millimags_per_decade))
  weight.round().to_int(1_000_000, 9_999_999) else panic("the weight has seven digits")
})

pub fn millimag(magnitude: Magnitude) -> Millimag {
  claim never panics
  claim (F64(result) - magnitude * 1000.0).abs() <= 0.5001

  (magnitude * 1000.0).round().to_int(shallowest, deepest) else panic("the two ranges agree")
}

pub fn weight_of(depth: Millimag) -> Weight {
  claim never panics
  claim result == exact_weight(depth - shallowest)

  steps = depth - shallowest
  var weight = i128(first_decade[steps % millimags_per_decade])
  for decades in 0..steps / millimags_per_decade {
    invariant 0 < weight < 1 << (24 + 4 * decades)
    invariant weight == first_decade[steps % millimags_per_decade] * 10.power(decades)

    weight *= 10
  }

  weight
}

spec fn exact_weight(steps: Size) -> Int {
  first_decade[steps % millimags_per_decade] * 10.power(steps / millimags_per_decade)
}

pub proof fn deeper_never_weighs_less(shallow: Millimag, deep: Millimag) {
  require shallow <= deep
  claim weight_of(shallow) <= weight_of(deep)

  // A higher decade outweighs anything in a lower one, and within a decade the table is in order.
  spec low = (shallow - shallowest) / millimags_per_decade
  spec high = (deep - shallowest) / millimags_per_decade
  if low < high {
    prove 10 * 10.power(low) <= 10.power(high)
    prove exact_weight(shallow - shallowest) <= 10_000_000 * 10.power(low)
    prove exact_weight(deep - shallowest) >= 1_000_000 * 10.power(high)
  } else {
    prove first_decade[(shallow - shallowest) % millimags_per_decade]
      <= first_decade[(deep - shallowest) % millimags_per_decade]
  }
}

// How many thousandths of a magnitude deeper a stack has to go. One that's short by less than half
// a thousandth is still short, so the answer is never 0.
pub fn shortfall(reached: Weight, required: Weight) -> Int {
  require reached < required

  gap = F64(millimags_per_decade) * (F64(required) / F64(reached)).log10()
  max(gap.round().to_int() else panic("a ratio of weights is finite"), 1)
}
