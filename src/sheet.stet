// Reads a CSV file a row at a time, since a meter's may have millions.
import csv
import io
import ./units { Power, Time }

// Why a row can't be used.
pub data BadRow { reason: Text }

pub data BadLine { number: Int, reason: Text }

// Calls `handle` with each row's cells under the named columns, in that order and trimmed. The
// file may have other columns too.
pub fn each_row(path: Path, columns: [Str], handle: fn([Str]) fails BadRow) {
  var rows = csv.named_line_reader(',')
  io.reader(path).each_line(line => match rows.add_line(line) {
    :row => handle(cells_under(rows, columns)) catch e {
      fail BadLine { number: rows.line, reason: e.reason }
    }
    :need_input => {}
    :invalid(kind) => fail BadLine { number: rows.error_line(), reason: "{kind.message()}" }
  })

  if rows.end() is :invalid(kind) {
    fail BadLine { number: rows.error_line(), reason: "{kind.message()}" }
  }
}

fn cells_under(rows: csv.LineReader, columns: [Str]) -> List<Str> {
  var cells = List<Str>()
  for column in columns {
    at = rows.names.find_where(name => name.trim() == column)
      else fail BadRow { reason: "the header has no column named {column}" }
    cells.push(rows.row[at].trim())
  }

  cells
}

pub fn time_cell(cell: Str) -> Time {
  units.parse_seconds(cell) else fail BadRow { reason: "time_s isn't a number from -1e10 to 1e10" }
}

pub fn power_cell(cell: Str) -> Power {
  units.parse_milliwatts(cell)
    else fail BadRow { reason: "power_mw isn't a number from -1e9 to 1e9" }
}
