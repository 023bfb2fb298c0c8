// Reads the layers in a profile file, which is CSV with a header and a row for each layer.
import csv
import ./loose_csv
import ./snow { Layer }

pub const max_layers = 1_000

const columns = ["top_cm", "bottom_cm", "hardness", "grain_type", "grain_size_mm"]

// `line` is none if the problem is with the file as a whole.
pub data BadFile { line: Int?, problem: Text }

// The layers are returned in the file's order, and may not fit together.
pub fn read_layers(file: [u8]) -> List<Layer> {
  text = file.utf8() else fail BadFile { line: none, problem: "it isn't UTF-8 text" }
  layers = read_rows(text) catch csv.ParseError(e) {
    fail BadFile { line: e.line, problem: "{e.kind.message()}" }
  }

  if layers.is_empty() { fail BadFile { line: none, problem: "it has no layers" } }
  layers
}

// It has a cell for each of the header's names.
data Row { names: [Text], cells: [Text], line: Int } where names.size == cells.size

// `csv.named_reader` would refuse a repeated column that we don't read, and a short blank row.
fn read_rows(text: Str) -> List<Layer> {
  separator = loose_csv.separator_of(text, columns)
  strict = loose_csv.to_strict(text, separator)
  var rows = csv.reader(strict, separator), layers = List<Layer>()
  names = loose_csv.read_header(edit rows)
  for column in columns {
    if names.count(name => name == column) > 1 {
      fail BadFile { line: rows.line, problem: "two columns are named {column}" }
    }
  }

  while loose_csv.next_filled_row(edit rows) {
    if rows.row.size != names.size {
      problem = "the header has {names.size} cells, but this row has {rows.row.size}"
      fail BadFile { line: rows.line, problem }
    }

    if layers.size == max_layers {
      fail BadFile { line: none, problem: "it has more than {max_layers} layers" }
    }

    layers.push(read_layer(Row { names, cells: rows.row, line: rows.line }))
  }

  layers
}

fn read_layer(row: Row) -> Layer {
  depth_format = "from 0 to 10000, to at most 1 decimal place"
  top = read_cell(row, "top_cm", depth_format, snow.parse_depth)
  bottom = read_cell(row, "bottom_cm", depth_format, snow.parse_depth)
  if top >= bottom {
    problem = "its bottom at {bottom} cm isn't deeper than its top at {top} cm"
    fail BadFile { line: row.line, problem }
  }

  hardness =
    read_cell(row, "hardness", "F, 4F, 1F, P, K or I, with an optional + or -", snow.parse_hardness)
  grain_type = read_cell(row, "grain_type", "a code such as RG, SH or FCxr", snow.parse_grain_type)
  size_format = "empty, or from 0.01 to 1000, to at most 2 decimal places"
  grain_size = if cell(row, "grain_size_mm").is_empty() {
    none
  } else {
    some(read_cell(row, "grain_size_mm", size_format, snow.parse_grain_size))
  }

  Layer { top, bottom, hardness, grain_type, grain_size }
}

fn read_cell<T: Owned>(row: Row, column: Str, format: Str, parse: fn(Str) -> T?) -> T {
  parse(cell(row, column))
    else fail BadFile { line: row.line, problem: "{column} must be {format}" }
}

fn cell(row: Row, column: Str) -> Text {
  at = row.names.find(column) else fail BadFile { line: none, problem: "it has no column {column}" }
  row.cells[at].trim()
}
