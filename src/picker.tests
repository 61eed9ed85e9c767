import ./needs { Need }

// Each cell needs a weight of 10 and one night, in each of two filters.
fn bare_cells() -> List<Cell> {
  need = Need { weight: 10, nights: 1, has_tonight: false }
  List.filled(300, Cell { needs: [need, need] })
}

fn offer(id: Str, filter: Int, weight: Weight, from: Int, count: Size) -> Offer {
  Offer { id, filter, weight, sees: List.filled_by(count, at => from + at) }
}

// Picks until nothing helps, and shows each pick's id and figures.
fn all_picks(take offers: List<Offer>) -> List<Text> {
  var picker = Picker.new(bare_cells(), offers), shown = List<Text>()
  while picker.pick() is some(pick) {
    shown.push("{pick.offer.id} {pick.gain.finishes} {pick.gain.meets} {pick.gain.helps}")
  }

  shown
}

expect all_picks([]).is_empty()

test "finishing outranks meeting, which outranks helping" {
  expect all_picks([
    offer("helps", 0, 1, from: 100, count: 200),
    offer("meets", 0, 10, from: 50, count: 20),
    offer("finishes", 1, 10, from: 29, count: 2),
    offer("opens", 0, 10, from: 0, count: 30),
  ]) == ["opens 0 30 30", "finishes 1 2 2", "meets 0 20 20", "helps 0 0 200"]
}

test "a tie goes to the first id in byte order" {
  ids = ["é", "a", "Z", "9", "10", "1"]
  offers = List.filled_by(ids.size, at => offer(ids[at], 0, 1, from: at, count: 1))
  expect all_picks(offers) == ids.reversed().map(id => "{id} 0 0 1")
}

test "an offer is picked once at most, and not if it no longer helps" {
  offers = ["a", "b", "c"].map(id => offer(id, 0, 5, from: 0, count: 7))
  expect all_picks(offers) == ["a 0 0 7", "b 0 7 7"]
}

test "a pick changes an offer that shares just one cell, at either end of a block" {
  shared = each(63, 64, 127, 128, 299)
  expect all_picks([
    offer("wide", 0, 10, from: 0, count: shared + 1),
    offer("next", 0, 1, from: shared, count: 1),
  ]) == ["wide 0 {shared + 1} {shared + 1}"]
}
