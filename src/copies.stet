// Chooses the one depth that counts among an exposure's reprocessed copies.
import ./depth { Millimag }

// The width of a star's image, in arcseconds.
pub type Seeing = F64 where 0.0 < it and it.is_finite(), "must be above 0 arcseconds"

pub data Quality { depth: Millimag, seeing: Seeing? }

// The version of a row whose log has no such column.
pub const default_version = 1

// One copy of an exposure: what a version of the pipeline made of it. A rejection's version is none
// if its log didn't give one.
pub type Processing = accepted(version: Int, quality: Quality) | rejected(version: Int?)

// How good a copy has to be for the survey to use it.
pub data Cuts { max_seeing: Seeing? = none, min_depth: Millimag? = none }

// A copy whose seeing is unknown doesn't pass a cut on seeing.
fn Cuts.pass(self, quality: Quality) -> Bool {
  if @min_depth is some(least) and quality.depth < least { return false }
  limit = @max_seeing else return true
  quality.seeing is some(seeing) and seeing <= limit
}

// A rejection withdraws the copies of its own version and of earlier ones.
spec fn is_withdrawn(version: Int, copies: [Processing]) -> Bool {
  copies.any(
    other => other is :rejected(rejected_in) and (rejected_in else default_version) >= version
  )
}

// The depth that this copy offers, or none if it can't be used.
spec fn Processing.usable_depth(self, copies: [Processing], cuts: Cuts) -> Millimag? {
  :accepted(version, quality) = self else return none
  if cuts.pass(quality) and not is_withdrawn(version, copies) { quality.depth } else { none }
}

// The depth of the deepest usable copy. Taking the newest would let an accepted copy reduce depth.
pub fn counted_depth(copies: [Processing], cuts: Cuts) -> Millimag? {
  claim if result is not none { copies.any(one => one.usable_depth(copies, cuts) == result) }
  claim every one in copies {
    if one.usable_depth(copies, cuts) is some(offered) { result is some(best) and offered <= best }
  }

  // Credit is never given for more than one copy reached, or for a copy that was later rejected.
  claim if result is some(counted) {
    any one in copies {
      one is :accepted(version, quality) and quality.depth == counted and every other in copies {
        if other is :rejected(rejected_in) { (rejected_in else default_version) < version }
      }
    }
  }

  rejected_in = latest_rejection(copies)
  copies.filter_map(one => one.depth_after(rejected_in, cuts)).max()
}

fn latest_rejection(copies: [Processing]) -> Int? {
  claim every version: Int {
    (result is some(latest) and latest >= version) == is_withdrawn(version, copies)
  }

  copies
    .filter_map(one => if one is :rejected(version) { version else default_version } else { none })
    .max()
}

fn Processing.depth_after(self, rejected_in: Int?, cuts: Cuts) -> Millimag? {
  :accepted(version, quality) = self else return none
  if rejected_in is some(latest) and latest >= version { return none }
  if cuts.pass(quality) { quality.depth } else { none }
}

// Whether a rejection with no version may have been meant for a copy that it doesn't withdraw.
pub fn has_ambiguous_rejection(copies: [Processing]) -> Bool {
  claim if copies.has(:rejected(none)) and not result {
    every cuts: Cuts { counted_depth(copies, cuts) is none }
  }

  copies.has(:rejected(none))
    and copies.any(one => one is :accepted(version, _) and version > default_version)
}

pub proof fn an_accepted_copy_never_reduces_depth(
  before: [Processing],
  added: Processing,
  after: [Processing],
  cuts: Cuts,
) {
  require added is :accepted(_, _), after == before + [added]
  claim if counted_depth(before, cuts) is some(had) {
    counted_depth(after, cuts) is some(has) and has >= had
  }
}

pub proof fn repeats_and_order_change_nothing(a: [Processing], b: [Processing], cuts: Cuts) {
  require every one in a { b.has(one) }, every one in b { a.has(one) }
  claim counted_depth(a, cuts) == counted_depth(b, cuts)
}
