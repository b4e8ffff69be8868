// A grid of bits, nearly all of which are off. It's kept in tiles of 32 rows by 64 columns, so that
// to copy or merge a crowded one takes a step for each tile, and not for each row or each bit.
const tile_height = 32
const tile_width = 64

type Line = Int where 0 <= it < tile_height  // a row of a tile
type Bit = Int where 0 <= it < tile_width    // a column of a tile
type Tile = [u64; tile_height]

const blank: Tile = [0; tile_height]

// The tiles that are side by side, by how far across they are.
type Band = Map<Int, Tile>

// No tile is blank, and no band is empty. So two grids are equal if they have the same bits.
pub type Grid { bands: Map<Int, Band> }

pub fn Grid.new() -> Grid {
  claim every row: Int, column: Size { not result.has(row, column) }

  Grid { bands: Map() }
}

pub spec fn Grid.has(self, row: Int, column: Size) -> Bool {
  opaque

  @has_at(band_of(row), line_of(row), column / tile_width, column % tile_width)
}

spec fn Grid.has_at(self, down: Int, line: Line, across: Int, bit: Bit) -> Bool {
  @bands.get(down) is some(band) and band_has(band, line, across, bit)
}

spec fn band_has(band: Band, line: Line, across: Int, bit: Bit) -> Bool {
  band.get(across) is some(tile) and has_bit(tile[line], bit)
}

fn has_bit(word: u64, bit: Bit) -> Bool { (word >> bit) & 1 == 1 }

fn band_of(row: Int) -> Int { row.floor_div(tile_height) }

fn line_of(row: Int) -> Line { row.floor_mod(tile_height) }

// Returns the columns that a row has.
pub fn Grid.columns(self, row: Int) -> List<Size> {
  claim every column: Size { result.has(column) == @has(row, column) }

  band = @bands.get(band_of(row)) else return []
  line = line_of(row)
  var columns = List<Size>()
  for across, tile in band {
    invariant every c: Size {
      columns.has(c) == (not _rest.has(c / tile_width) and @has(row, c))
    }

    spec earlier = columns
    for bit in 0..tile_width {
      invariant every c: Size {
        columns.has(c)
          == (earlier.has(c)
            or (c / tile_width == across and c % tile_width < bit and @has(row, c)))
      }

      if has_bit(tile[line], bit) { columns.push(across * tile_width + bit) }
    }
  }

  columns
}

pub fn Grid.add(edit self, row: Int, column: Size) {
  claim every r: Int, c: Size {
    @has(r, c) == ((r == row and c == column) or (old self).has(r, c))
  }

  @add_word(band_of(row), line_of(row), column / tile_width, only(column % tile_width))
}

fn only(bit: Bit) -> u64 {
  claim every b: Bit { has_bit(result, b) == (b == bit) }

  u64(1) << bit
}

fn union(first: u64, second: u64) -> u64 {
  claim every b: Bit {
    has_bit(result, b) == (has_bit(first, b) or has_bit(second, b))
  }

  first | second
}

fn Grid.add_word(edit self, down: Int, line: Line, across: Int, word: u64) {
  claim every d: Int, l: Line, a: Int, b: Bit {
    @has_at(d, l, a, b)
      == ((old self).has_at(d, l, a, b)
        or (d == down and l == line and a == across and has_bit(word, b)))
  }

  if word == 0 { return }
  edit tile = @bands.get_or_insert_by(down, () => Map()).get_or_insert(across, blank)
  tile[line] = union(tile[line], word)
}

// Gives the target row each column that the source row has.
pub fn Grid.add_row(edit self, target: Int, source: Int) {
  claim every r: Int, c: Size {
    @has(r, c) == ((old self).has(r, c) or (r == target and (old self).has(source, c)))
  }

  band = copy @bands.get(band_of(source)) else return
  (down, line, from) = (band_of(target), line_of(target), line_of(source))
  for across, tile in band {
    invariant every d: Int, l: Line, a: Int, b: Bit {
      @has_at(d, l, a, b)
        == ((old self).has_at(d, l, a, b)
          or (d == down and l == line and not _rest.has(a) and band_has(band, from, a, b)))
    }

    @add_word(down, line, across, tile[from])
  }
}

pub fn Grid.clear_row(edit self, row: Int) {
  claim every r: Int, c: Size { @has(r, c) == (r != row and (old self).has(r, c)) }

  edit band = @bands.get(band_of(row)) else return
  clear_line(edit band, line_of(row))
  if band.is_empty() { @bands.swap_remove(band_of(row)) }
}

fn clear_line(edit band: Band, line: Line) {
  claim every l: Line, a: Int, b: Bit {
    band_has(band, l, a, b) == (l != line and band_has(old band, l, a, b))
  }

  for _, edit tile in band { tile[line] = 0 }
  band.retain((_, tile) => tile != blank)
}

pub fn Grid.add_all(edit self, other: Grid) {
  claim every r: Int, c: Size { @has(r, c) == ((old self).has(r, c) or other.has(r, c)) }

  for down, band in other.bands {
    invariant every d: Int, l: Line, a: Int, b: Bit {
      @has_at(d, l, a, b)
        == ((old self).has_at(d, l, a, b) or (not _rest.has(d) and other.has_at(d, l, a, b)))
    }

    add_band(edit @bands.get_or_insert_by(down, () => Map()), band)
  }
}

fn add_band(edit band: Band, other: Band) {
  claim every l: Line, a: Int, b: Bit {
    band_has(band, l, a, b) == (band_has(old band, l, a, b) or band_has(other, l, a, b))
  }

  for across, tile in other {
    invariant every l: Line, a: Int, b: Bit {
      band_has(band, l, a, b)
        == (band_has(old band, l, a, b) or (not _rest.has(a) and band_has(other, l, a, b)))
    }

    add_tile(edit band.get_or_insert(across, blank), tile)
  }
}

fn add_tile(edit tile: Tile, other: Tile) {
  claim every l: Line, b: Bit {
    has_bit(tile[l], b) == (has_bit((old tile)[l], b) or has_bit(other[l], b))
  }

  for line in 0..tile_height { tile[line] = union(tile[line], other[line]) }
}
