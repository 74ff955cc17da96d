// Finds the columns of a matrix of zeros and ones that are combinations of each other.

// The arithmetic is modulo this prime, so that it's exact and needs no tolerance. No dependency can
// be missed that way. A false one needs a determinant that's a multiple of the prime.
const prime = 2_147_483_647

type Residue = Int where 0 <= it < prime

// A row of the reduced echelon form. No other has anything in its pivot's column.
data Reduced { pivot: Int, cells: List<Residue> }

// Subtracts a multiple of `other`, to make the cell in its pivot's column zero.
fn eliminate(edit cells: List<Residue>, other: Reduced) {
  factor = cells[other.pivot]
  if factor == 0 { return }
  scale = other.cells[other.pivot]
  for at in 0..cells.size {
    cells[at] = (cells[at] * scale - other.cells[at] * factor).floor_mod(prime)
  }
}

// Each row lists the columns in which it has a one, and each column has at least one. Returns sets
// of columns, which may overlap, that are tied together by dependencies.
pub fn dependent_columns(rows: [List<Int>], width: Size) -> List<List<Int>> {
  var basis = List<Reduced>()
  for ones in rows {
    if basis.size == width { break }
    var cells = List<Residue>()
    cells.grow_by(width, 0)
    for column in ones { cells[column] = 1 }
    for other in basis { eliminate(edit cells, other) }
    added = Reduced { pivot: cells.find_where(cell => cell != 0) else continue, cells }
    for edit other in basis { eliminate(edit other.cells, added) }
    basis.push(added)
  }

  columns = List.filled_by(width, column => column)
  basis.map(row => columns.filter(column => row.cells[column] != 0)).filter(tied => tied.size > 1)
}
