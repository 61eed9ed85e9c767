// Why no saved gain is ever stale, a deeper offer comes first and the offers' order doesn't matter.
part of picker

spec fn Entry.is_current(self, cells: [Cell]) -> Bool {
  @offer.would_gain(@gain, cells) and 0 <= @gain.finishes <= @gain.meets <= @gain.helps
}

spec fn Entry.is_well_formed(self) -> Bool {
  (every at in @offer.sees { @blocks.has(at / cells_per_block) })
    and @offer.sees.all_distinct(at => at)
}

spec fn Entry.touches(self, blocks: [Int]) -> Bool {
  any block in @blocks { blocks.has(block) }
}

proof fn untouched_entry_stays_current(entry: Entry, blocks: [Int], before: [Cell], after: [Cell]) {
  require entry.is_well_formed(), entry.is_current(before), not entry.touches(blocks)
  require before.size == after.size,
    every at, cell in after {
      blocks.has(at / cells_per_block) or identical(cell, before[at])
    }

  claim entry.is_current(after)

  prove every at in entry.offer.sees { identical(after.get(at), before.get(at)) }
}

// Each cell that counts for the shallower offer counts for the deeper one, which also wins a tie.
proof fn a_superseded_offer_is_outranked(shallow: Offer, deep: Offer, cells: [Cell]) {
  require shallow.sees.all_distinct(at => at)
  claim if deep.supersedes(shallow) { deep.outranks(shallow, cells) }

  if not deep.supersedes(shallow) { return }
  counts_no_more(
    shallow.sees,
    at => cells.get(at) is some(cell) and cell.is_finished_by(shallow.filter, shallow.weight),
    deep.sees,
    at => cells.get(at) is some(cell) and cell.is_finished_by(deep.filter, deep.weight),
  )
  counts_no_more(
    shallow.sees,
    at => cells.get(at) is some(cell) and cell.is_met_by(shallow.filter, shallow.weight),
    deep.sees,
    at => cells.get(at) is some(cell) and cell.is_met_by(deep.filter, deep.weight),
  )
  counts_no_more(
    shallow.sees,
    at => cells.get(at) is some(cell) and cell.is_helped_by(shallow.filter, shallow.weight),
    deep.sees,
    at => cells.get(at) is some(cell) and cell.is_helped_by(deep.filter, deep.weight),
  )
}

proof fn counts_no_more(few: [Int], f: fn(Int) -> Bool, many: [Int], g: fn(Int) -> Bool) {
  require few.all_distinct(at => at),
    every at in few {
      if f(at) { many.has(at) and g(at) }
    }

  claim few.count(f) <= many.count(g)

  pigeonhole(few.filter(f), at => at, many.filter(g))
}

// `pick` claims that no offer outranks the one that it takes, and that's true of only one.
pub proof fn the_order_of_offers_changes_no_pick(
  offers: [Offer],
  reordered: [Offer],
  best: Size,
  other_best: Size,
  cells: [Cell],
) {
  require is_permutation(offers, reordered), best < offers.size, other_best < reordered.size
  require every offer in offers { not offer.outranks(offers[best], cells) }
  require every offer in reordered { not offer.outranks(reordered[other_best], cells) }
  claim offers[best].id == reordered[other_best].id
}
