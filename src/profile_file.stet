// Reads the layers in a profile file, which is CSV with a header and a row for each layer.
import csv
import ./snow { Layer }

pub const max_layers = 1_000
const max_columns = 100

// `line` is none if the problem is with the file as a whole.
pub data BadFile { line: Int?, problem: Text }

// The layers are returned in the file's order, and may not fit together.
pub fn read_layers(file: [u8]) -> List<Layer> {
  text = file.utf8() else fail BadFile { line: none, problem: "it isn't UTF-8 text" }
  layers = read_rows(text) catch csv.ParseError(e) {
    fail BadFile { line: e.line, problem: "{e.kind.message()}" }
  }

  if layers.is_empty() { fail BadFile { line: none, problem: "it has no layers" } }
  layers
}

fn read_rows(text: Str) -> List<Layer> {
  var rows = csv.named_reader(text, csv.guess_separator(text), max_columns), layers = List<Layer>()
  rows.rename_columns(name => name.trim().lower_ascii())
  while rows.next() {
    if rows.row.all(cell => cell.is_blank()) { continue }  // A spreadsheet may end with such rows.
    if layers.size == max_layers {
      fail BadFile { line: none, problem: "it has more than {max_layers} layers" }
    }

    layers.push(read_layer(rows))
  }

  layers
}

fn read_layer(row: csv.Reader) -> Layer {
  depth_format = "from 0 to 10000, to at most 1 decimal place"
  top = read_cell(row, "top_cm", depth_format, snow.parse_depth)
  bottom = read_cell(row, "bottom_cm", depth_format, snow.parse_depth)
  if top >= bottom {
    problem = "its bottom at {bottom} cm isn't deeper than its top at {top} cm"
    fail BadFile { line: row.line, problem }
  }

  hardness =
    read_cell(row, "hardness", "F, 4F, 1F, P, K or I, with an optional + or -", snow.parse_hardness)
  grain_type = read_cell(row, "grain_type", "a code such as RG, SH or FCxr", snow.parse_grain_type)
  size_format = "empty, or from 0.01 to 1000, to at most 2 decimal places"
  grain_size = if cell(row, "grain_size_mm").is_empty() {
    none
  } else {
    some(read_cell(row, "grain_size_mm", size_format, snow.parse_grain_size))
  }

  Layer { top, bottom, hardness, grain_type, grain_size }
}

fn read_cell<T: Owned>(row: csv.Reader, column: Str, format: Str, parse: fn(Str) -> T?) -> T {
  parse(cell(row, column))
    else fail BadFile { line: row.line, problem: "{column} must be {format}" }
}

fn cell(row: csv.Reader, column: Str) -> Text {
  text = row.get(column) else fail BadFile { line: none, problem: "it has no column {column}" }
  text.trim()
}
