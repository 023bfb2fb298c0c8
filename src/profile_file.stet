// Reads the layers in a profile file, which is CSV with a header and a row for each layer.
import csv
import ./snow { Layer }

pub const max_layers = 1_000
const max_columns = 100

const columns = ["top_cm", "bottom_cm", "hardness", "grain_type", "grain_size_mm"]
const separators: List<csv.Separator> = [',', ';', '\t', '|']

// `line` is none if the problem is with the file as a whole.
pub data BadFile { line: Int?, problem: Text }

// The layers are returned in the file's order, and may not fit together.
pub fn read_layers(file: [u8]) -> List<Layer> {
  text = file.utf8() else fail BadFile { line: none, problem: "it isn't UTF-8 text" }
  layers = read_rows(text) catch csv.ParseError(e) {
    fail BadFile { line: e.line, problem: "{e.kind.message()}" }
  }

  if layers.is_empty() { fail BadFile { line: none, problem: "it has no layers" } }
  layers
}

// It has a cell for each of the header's names.
data Row { names: [Text], cells: [Text], line: Int } where names.size == cells.size

// `csv.named_reader` would refuse a repeated column that we don't read, and a short blank row.
fn read_rows(text: Str) -> List<Layer> {
  separator = separator_of(text)
  strict = quote_cells(text, separator)
  var rows = csv.reader(strict, separator), layers = List<Layer>()
  names = read_header(edit rows)
  for column in columns {
    if names.count(name => name == column) > 1 {
      fail BadFile { line: rows.line, problem: "two columns are named {column}" }
    }
  }

  while next_filled_row(edit rows) {
    if rows.row.size != names.size {
      problem = "the header has {names.size} cells, but this row has {rows.row.size}"
      fail BadFile { line: rows.line, problem }
    }

    if layers.size == max_layers {
      fail BadFile { line: none, problem: "it has more than {max_layers} layers" }
    }

    layers.push(read_layer(Row { names, cells: rows.row, line: rows.line }))
  }

  layers
}

// The header settles it, since notes may be full of other punctuation. If none fits, the file is
// going to be refused, and a guess helps to say why.
fn separator_of(text: Str) -> csv.Separator {
  for separator in separators {
    strict = quote_cells(text, separator)
    var rows = csv.reader(strict, separator)
    names = read_header(edit rows) catch csv.ParseError(_) { continue }
    if columns.all(column => names.has(column)) { return separator }
  }

  csv.guess_separator(text)
}

// A quote is ordinary text in a cell that doesn't begin with one, as in `6" slab`. This puts quotes
// around such cells, which the reader needs. `csv.repair` skips one whose quote follows a space.
fn quote_cells(text: Str, separator: csv.Separator) -> Text {
  if not text.has('"') { return text }

  var rest = text.trim_prefix("\u{feff}")  // A byte-order mark isn't part of the first cell.
  var strict = Text(text[..text.size - rest.size])
  while not rest.is_empty() {
    piece = rest[..max(cell_size(rest, separator), 1)]  // a cell, or the byte that ends one
    if piece.has('"') and not piece.starts_with(`"`) {
      strict.add(`"` + piece.replace(`"`, `""`) + `"`)
    } else {
      strict.add(piece)
    }

    rest = rest[piece.size..]
  }

  strict
}

// How many bytes the cell at the start of this text takes up.
fn cell_size(text: Str, separator: csv.Separator) -> Size {
  is_quoted = text.starts_with(`"`)
  var is_open = false
  for at, byte in text.bytes {
    if is_quoted and byte == '"' { is_open = not is_open }
    if not is_open and (byte == separator or byte is '\r' | '\n') { return at }
  }

  text.size
}

// Returns the columns' names in lower case. A blank file has none.
fn read_header(edit rows: csv.Reader) -> List<Text> {
  rows.max_cells = max_columns
  if next_filled_row(edit rows) { rows.row.map(name => name.trim().lower_ascii()) } else { [] }
}

// Skips the blank rows that a spreadsheet may have. Returns false at the end of the file.
fn next_filled_row(edit rows: csv.Reader) -> Bool {
  while rows.next() {
    if not rows.row.all(cell => cell.is_blank()) { return true }
  }

  false
}

fn read_layer(row: Row) -> Layer {
  depth_format = "from 0 to 10000, to at most 1 decimal place"
  top = read_cell(row, "top_cm", depth_format, snow.parse_depth)
  bottom = read_cell(row, "bottom_cm", depth_format, snow.parse_depth)
  if top >= bottom {
    problem = "its bottom at {bottom} cm isn't deeper than its top at {top} cm"
    fail BadFile { line: row.line, problem }
  }

  hardness =
    read_cell(row, "hardness", "F, 4F, 1F, P, K or I, with an optional + or -", snow.parse_hardness)
  grain_type = read_cell(row, "grain_type", "a code such as RG, SH or FCxr", snow.parse_grain_type)
  size_format = "empty, or from 0.01 to 1000, to at most 2 decimal places"
  grain_size = if cell(row, "grain_size_mm").is_empty() {
    none
  } else {
    some(read_cell(row, "grain_size_mm", size_format, snow.parse_grain_size))
  }

  Layer { top, bottom, hardness, grain_type, grain_size }
}

fn read_cell<T: Owned>(row: Row, column: Str, format: Str, parse: fn(Str) -> T?) -> T {
  parse(cell(row, column))
    else fail BadFile { line: row.line, problem: "{column} must be {format}" }
}

fn cell(row: Row, column: Str) -> Text {
  at = row.names.find(column) else fail BadFile { line: none, problem: "it has no column {column}" }
  row.cells[at].trim()
}
