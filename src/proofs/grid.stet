// The arithmetic behind the claims that the grid has each cell once.
part of grid

proof fn has_one_number(cell: Tile, at: Int) {
  require 0 <= at < 12 * cell.nside * cell.nside
  claim (numbered_cell(cell.nside, at) == cell)
    == (at == (cell.face * cell.nside + cell.y) * cell.nside + cell.x)
}

proof fn two_digits(number: Int, base: Int, high: Int, low: Int) {
  require number >= 0, high >= 0, 0 <= low < base
  claim (number == high * base + low) == (number / base == high and number % base == low)
}

proof fn only_match(tiles: [Tile], position: Int, matches: fn(Tile) -> Bool) {
  require 0 <= position < tiles.size, every at, tile in tiles { matches(tile) == (at == position) }
  claim tiles.count(matches) == 1
}

proof fn divides_twice(number: Int, first: Int, second: Int) {
  require number >= 0, first > 0, second > 0
  claim number / first / second == number / (first * second)
}

// A tile's part holds a cell if the tile does, and the cell's place in it is the part's.
proof fn part_holds(tile: Tile, factor: Nside, part: Tile, cell: Tile) {
  require part.nside == tile.nside * factor, cell.nside % part.nside == 0
  claim cell.nside / part.nside > 0
  claim tile.holds(cell)
    == (cell.face == tile.face
      and cell.x / (cell.nside / part.nside) / factor == tile.x
      and cell.y / (cell.nside / part.nside) / factor == tile.y)

  spec width = cell.nside / part.nside
  prove cell.nside == (width * factor) * tile.nside
  divides_twice(cell.x, width, factor)
  divides_twice(cell.y, width, factor)
}

proof fn parts_share_out_cells(tile: Tile, factor: Nside, parts: [Tile], cell: Tile) {
  require parts.size == factor * factor, cell.nside % (tile.nside * factor) == 0
  require every at, part in parts {
    part.nside == tile.nside * factor
      and part.face == tile.face
      and part.x == tile.x * factor + at % factor
      and part.y == tile.y * factor + at / factor
  }

  claim parts.count(part => part.holds(cell)) == Int(tile.holds(cell))

  part_holds(tile, factor, parts[0], cell)
  spec width = cell.nside / (tile.nside * factor)
  spec x = cell.x / width
  spec y = cell.y / width
  spec position = y % factor * factor + x % factor
  prove every at, part in parts { part.holds(cell) == (tile.holds(cell) and at == position) } by {
    prove at / factor < factor
    two_digits(at, factor, y % factor, x % factor)
  }

  if tile.holds(cell) { only_match(parts, position, part => part.holds(cell)) }
}
