// Picks candidates one at a time, each the best given the picks before it.
import ./depth { Weight }
import ./needs { Cell, Gain }

// A usable candidate. `filter` is a position in the plan, and `sees` has positions in a list of
// cells.
pub data Offer { id: Text, filter: Int, weight: Weight, sees: List<Int> }

fn Offer.gain(self, cells: [Cell]) -> Gain {
  var total = Gain {}
  for at in @sees { total.add(cells[at].gain(@filter, @weight)) }
  total
}

// A pick can raise another offer's gain as well as lower it, so every offer that shares a cell with
// it has to be counted again. To find those quickly, cells are grouped into blocks by position.
const cells_per_block = 64

data Entry { offer: Offer, blocks: List<Int>, gain: Gain }

fn Entry.new(take offer: Offer, cells: [Cell]) -> Entry {
  var blocks = List<Int>()
  for at in offer.sees {
    block = at / cells_per_block
    if blocks.last() != block { blocks.push(block) }
  }

  gain = offer.gain(cells)
  Entry { offer, blocks, gain }
}

fn find_best(entries: [Entry]) -> Int? {
  entries.find_min_by(
    entry => (-entry.gain.finishes, -entry.gain.meets, -entry.gain.helps, entry.offer.id[..])
  )
}

pub type Picker { cells: List<Cell>, left: List<Entry> }

// It's fastest if cells that are close on the sky are close in the list.
pub fn Picker.new(take cells: List<Cell>, take offers: List<Offer>) -> Picker {
  var left = List<Entry>()
  for offer in take offers { left.push(Entry.new(offer, cells)) }
  Picker { cells, left }
}

pub data Pick { offer: Offer, gain: Gain }

// Takes the best offer and exposes its cells, or returns none if no offer helps any.
pub fn Picker.pick(edit self) -> Pick? {
  best = try find_best(@left)
  if @left[best].gain.helps == 0 { return none }

  Entry { offer, blocks, gain } = @left.swap_remove(best)
  for at in offer.sees { @cells[at].expose(offer.filter, offer.weight) }
  recount(edit @left, blocks, @cells)
  Pick { offer, gain }
}

fn recount(edit entries: [Entry], changed_blocks: [Int], cells: [Cell]) {
  var is_changed = List.filled(cells.size.ceil_div(cells_per_block), false)
  for block in changed_blocks { is_changed[block] = true }
  entries.parallel_each((_, edit entry) => {
    if entry.blocks.any(block => is_changed[block]) { entry.gain = entry.offer.gain(cells) }
  })
}
