// CSV as people and their spreadsheets write it, with any of four separators, blank rows and stray
// quotes.
import csv

const max_columns = 100
const separators: List<csv.Separator> = [',', ';', '\t', '|']

// Returns the separator under which the header has all of these columns. The header settles it,
// since notes may be full of other punctuation. If none fits, the file is going to be refused, and
// a guess helps to say why.
pub fn separator_of(text: Str, columns: [Str]) -> csv.Separator {
  for separator in separators {
    // The separator decides where cells begin, and so which quotes are only text. So each try needs
    // its own rewriting. That's of the whole file, because the header's end isn't known until it's
    // been read: blank rows may come before it, and a quoted name may run over several lines.
    strict = to_strict(text, separator)
    var rows = csv.reader(strict, separator)
    names = read_header(edit rows) catch csv.ParseError(_) { continue }
    if columns.all(column => names.has(column)) { return separator }
  }

  csv.guess_separator(text)
}

// A quote is ordinary text in a cell that doesn't begin with one, as in `6" slab`. This puts quotes
// around such cells, which the reader needs. `csv.repair` skips one whose quote follows a space.
pub fn to_strict(text: Str, separator: csv.Separator) -> Text {
  if not text.has('"') { return text }

  var rest = text.trim_prefix("\u{feff}")  // A byte-order mark isn't part of the first cell.
  var strict = Text(text[..text.size - rest.size])
  while not rest.is_empty() {
    piece = rest[..max(cell_size(rest, separator), 1)]  // a cell, or the byte that ends one
    if piece.has('"') and not piece.starts_with(`"`) {
      strict.add(`"` + piece.replace(`"`, `""`) + `"`)
    } else {
      strict.add(piece)
    }

    rest = rest[piece.size..]
  }

  strict
}

// How many bytes the cell at the start of this text takes up.
fn cell_size(text: Str, separator: csv.Separator) -> Size {
  is_quoted = text.starts_with(`"`)
  var is_open = false
  for at, byte in text.bytes {
    if is_quoted and byte == '"' { is_open = not is_open }
    if not is_open and (byte == separator or byte is '\r' | '\n') { return at }
  }

  text.size
}

// Returns the columns' names in lower case. A blank file has none.
pub fn read_header(edit rows: csv.Reader) -> List<Text> {
  rows.max_cells = max_columns
  if next_filled_row(edit rows) { rows.row.map(name => name.trim().lower_ascii()) } else { [] }
}

// Skips the blank rows that a spreadsheet may have. Returns false at the end of the file.
pub fn next_filled_row(edit rows: csv.Reader) -> Bool {
  while rows.next() {
    if not rows.row.all(cell => cell.is_blank()) { return true }
  }

  false
}
