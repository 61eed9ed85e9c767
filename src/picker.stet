// Picks candidates one at a time, each the best given the picks before it.
part proofs/picker

import ./depth { Weight }
import ./needs { Cell, Gain }

// A usable candidate. `filter` is a position in the plan, and `sees` has positions in a list of
// cells, in rising order.
pub data Offer { id: Text, filter: Int, weight: Weight, sees: List<Int> }

pub spec fn Offer.finishes(self, cells: [Cell]) -> Int {
  @sees.count(at => cells.get(at) is some(cell) and cell.is_finished_by(@filter, @weight))
}

pub spec fn Offer.meets(self, cells: [Cell]) -> Int {
  @sees.count(at => cells.get(at) is some(cell) and cell.is_met_by(@filter, @weight))
}

pub spec fn Offer.helps(self, cells: [Cell]) -> Int {
  @sees.count(at => cells.get(at) is some(cell) and cell.is_helped_by(@filter, @weight))
}

pub spec fn Offer.would_gain(self, gain: Gain, cells: [Cell]) -> Bool {
  gain.finishes == @finishes(cells) and gain.meets == @meets(cells) and gain.helps == @helps(cells)
}

pub spec fn Offer.outranks(self, other: Offer, cells: [Cell]) -> Bool {
  if @finishes(cells) != other.finishes(cells) { return @finishes(cells) > other.finishes(cells) }
  if @meets(cells) != other.meets(cells) { return @meets(cells) > other.meets(cells) }
  if @helps(cells) != other.helps(cells) { return @helps(cells) > other.helps(cells) }
  if @weight != other.weight { return @weight > other.weight }
  @id < other.id
}

// Whether this is deeper than `other` in the same filter, and sees every cell that it does.
pub spec fn Offer.supersedes(self, other: Offer) -> Bool {
  @filter == other.filter and @weight > other.weight and every at in other.sees { @sees.has(at) }
}

// Whether `after` is what taking the offer makes of `before`.
pub spec fn Offer.transforms(self, before: [Cell], after: [Cell]) -> Bool {
  before.size == after.size and every at, cell in after {
    if @sees.has(at) {
      cell.follows(before[at], @filter, @weight)
    } else {
      identical(cell, before[at])
    }
  }
}

fn Offer.gain(self, cells: [Cell]) -> Gain {
  claim @would_gain(result, cells)
  claim 0 <= result.finishes <= result.meets <= result.helps

  var total = Gain {}
  for at in @sees { total.add(cells[at].gain(@filter, @weight)) }
  total
}

// A pick can raise another offer's gain as well as lower it, so every offer that shares a cell with
// it has to be counted again. To find those quickly, cells are grouped into blocks by position.
const cells_per_block = 64

data Entry { offer: Offer, blocks: List<Int>, gain: Gain }

fn Entry.new(take offer: Offer, cells: [Cell]) -> Entry {
  require every next in 1..offer.sees.size { offer.sees[next - 1] < offer.sees[next] }
  claim result.offer == old offer and result.is_well_formed() and result.is_current(cells)

  var blocks = List<Int>()
  for at in offer.sees {
    block = at / cells_per_block
    if blocks.last() != block { blocks.push(block) }
  }

  gain = offer.gain(cells)
  Entry { offer, blocks, gain }
}

fn find_best(entries: [Entry]) -> Int? {
  entries.find_min_by(entry => {
    Entry { offer, gain, .. } = entry
    (-gain.finishes, -gain.meets, -gain.helps, -offer.weight, offer.id[..])
  })
}

pub type Picker { cells: List<Cell>, left: List<Entry> }
  claim every entry in @left { entry.is_well_formed() and entry.is_current(@cells) }

pub spec fn Picker.offers(self) -> [Offer] { @left.map(entry => entry.offer) }

pub spec fn Picker.finished(self) -> Int { @cells.count(cell => cell.is_finished()) }

// It's fastest if cells that are close on the sky are close in the list.
pub fn Picker.new(take cells: List<Cell>, take offers: List<Offer>) -> Picker {
  claim result.cells == old cells and result.offers() == old offers

  var left = List<Entry>()
  for offer in take offers { left.push(Entry.new(offer, cells)) }
  Picker { cells, left }
}

pub data Pick { offer: Offer, gain: Gain }

// Takes the best offer and exposes its cells, or returns none if no offer helps any.
pub fn Picker.pick(edit self) -> Pick? {
  claim (result is none) == every entry in old @left { entry.offer.helps(old @cells) == 0 }
  claim if result is some(picked) {
    picked.offer.would_gain(picked.gain, old @cells)
      and picked.gain.helps > 0
      and every entry in old @left { not entry.offer.outranks(picked.offer, old @cells) }
  }

  // The night is never spent on an offer while a deeper one of the same cells is left.
  claim if result is some(picked) {
    every entry in old @left { not entry.offer.supersedes(picked.offer) }
  }

  // No offer is picked twice, or lost.
  claim if result is some(picked) {
    is_permutation(@offers() + [picked.offer], (old self).offers())
  }

  // The pick reaches just the cells that it sees, and finishes just as many as it says.
  claim if result is some(picked) { picked.offer.transforms(old @cells, @cells) }
  claim @finished() == (old self).finished() + (result?.gain.finishes else 0)

  best = try find_best(@left)
  if @left[best].gain.helps == 0 { return none }

  prove every entry in @left { not entry.offer.supersedes(@left[best].offer) } by {
    a_superseded_offer_is_outranked(@left[best].offer, entry.offer, @cells)
  }

  Entry { offer, blocks, gain } = @left.remove(best)
  spec before = @cells
  offer.expose(edit @cells)
  prove every entry in @left {
    if not entry.touches(blocks) { entry.is_current(@cells) }
  } by {
    untouched_entry_stays_current(entry, blocks, before, @cells)
  }

  recount(edit @left, blocks, @cells)
  prove identical(@offers(), (old self).offers().without(best))
  Pick { offer, gain }
}

fn Offer.expose(self, edit cells: [Cell]) {
  proved require @sees.all_distinct(at => at)
  claim @transforms(old cells, cells)
  claim cells.count(cell => cell.is_finished())
    == (old cells).count(cell => cell.is_finished()) + @finishes(old cells)

  for done, at in @sees {
    invariant every other, cell in cells {
      if @sees[..done].has(other) {
        cell.follows((old cells)[other], @filter, @weight)
      } else {
        identical(cell, (old cells)[other])
      }
    }

    cells[at].expose(@filter, @weight)
  }
}

fn recount(edit entries: [Entry], changed_blocks: [Int], cells: [Cell]) {
  proved require every entry in entries { entry.touches(changed_blocks) or entry.is_current(cells) }
  claim every at, entry in entries {
    identical(entry, Entry { ..(old entries)[at], gain: entry.gain }) and entry.is_current(cells)
  }

  var is_changed = List.filled(cells.size.ceil_div(cells_per_block), false)
  for block in changed_blocks { is_changed[block] = true }
  entries.parallel_each((_, edit entry) => {
    if entry.blocks.any(block => is_changed[block]) { entry.gain = entry.offer.gain(cells) }
  })
}
