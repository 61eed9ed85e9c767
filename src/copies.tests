fn accepted(version: Int, millimags: Millimag, seeing: Seeing? = none) -> Processing {
  :accepted(version, Quality { depth: millimags, seeing })
}

expect counted_depth([], Cuts {}) is none
expect counted_depth([:rejected(1)], Cuts {}) is none

test "the deepest copy counts, whichever is newer" {
  expect counted_depth([accepted(1, 23_000), accepted(2, 23_200)], Cuts {}) == 23_200
  expect counted_depth([accepted(1, 23_200), accepted(2, 23_000)], Cuts {}) == 23_200
}

test "a rejection withdraws its own version and earlier ones, but not later ones" {
  expect counted_depth([accepted(1, 23_200), :rejected(each(1, 2))], Cuts {}) is none
  expect counted_depth([accepted(1, 23_200), :rejected(2), accepted(3, 23_000)], Cuts {}) == 23_000
}

test "a copy has to pass the cuts" {
  cuts = Cuts { max_seeing: 1.5, min_depth: 22_000 }
  expect counted_depth([accepted(1, 22_000, 1.5)], cuts) == 22_000
  expect counted_depth([accepted(1, 21_999, 1.5)], cuts) is none
  expect counted_depth([accepted(1, 22_000, 1.51)], cuts) is none
  expect counted_depth([accepted(1, 22_000)], cuts) is none
}

test "a copy that fails the cuts withdraws nothing" {
  copies = [accepted(1, 23_000, 1.0), accepted(2, 24_000, 2.0)]
  expect counted_depth(copies, Cuts { max_seeing: 1.5 }) == 23_000
}
