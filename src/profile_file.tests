import ./snow { Hardness }

const header = "top_cm,bottom_cm,hardness,grain_type,grain_size_mm\n"

const hoar = Layer {
  top: 35,
  bottom: 35.5,
  hardness: Hardness { hand_test: :fist, grade: :harder },
  grain_type: :surface_hoar,
  grain_size: 4.25,
}

expect read_layers("{header}35,35.5,F+,SH,4.25\n") == [hoar]
expect read_layers("{header}35,35.5,F+,SH,") == [Layer { ..hoar, grain_size: none }]

test "a spreadsheet's export is read, whatever its columns' order and case" {
  file = "\u{feff}Hardness; Top_cm;Notes;bottom_cm;grain_size_mm;grain_type\r\n"
    + "f+; 35 ;\"thin; upright\";35.5;4.25;SHsu\r\n;;;;;\r\n"
  expect read_layers(file) == [hoar]
}

test "other columns are ignored, even if two have the same name" {
  names = each("notes,notes", "Temp,temp")
  expect read_layers("{names},{header}-4,-3,35,35.5,F+,SH,4.25\n") == [hoar]
}

test "the commas in a note of two lines aren't taken for the separator" {
  note = each(",\n,a", "thin, upright\nsee photo, left")
  file = "top_cm;;bottom_cm;hardness;grain_type;grain_size_mm\n"
    + "35;\"{note}\";35.5;F+;SH;4.25\n".repeat(2)
  expect read_layers(file) == [hoar, hoar]
}

test "a file with a column missing is told which, whatever its separator" {
  note = each("", `6" slab`, ` "slab"`)
  file = "top_cm,bottom_cm,grain_type,note\n0,10,PP,{note}\n".replace(",", each(";", "\t", "|"))
  expect read_layers(file) fails BadFile { line: none, problem: "it has no column hardness" }
}

test "a blank row is skipped, however many cells it has" {
  expect read_layers("{header}35,35.5,F+,SH,4.25\n{each(" ", ",,", ",,,,,,")}\n") == [hoar]
}

test "any layers read back as they were written" (first: Layer, rest: List<Layer>) {
  layers = [first] + rest
  var file = copy header
  for layer in layers {
    size = layer.grain_size?.text() else ""
    file.add("{layer.top},{layer.bottom},{layer.hardness.code()},{layer.grain_type.code},{size}\n")
  }

  expect read_layers(file) == layers
}

// What a spreadsheet may have besides the layers. Names come from a short list, so that they
// repeat.
type ExtraName = notes | temperature | blank
data ExtraColumn { place: u8, name: ExtraName, cell: Text }
type ExtraColumns = List<ExtraColumn> where it.size <= 95
type Width = Int where 1 <= it <= 100
data BlankRow { place: u8, width: Width }

test "other columns and blank rows make no difference" (
  columns: ExtraColumns,
  blanks: List<BlankRow>,
) {
  plain = "{header}0,35,1F,RG,\n35,35.5,F+,SH,4.25"
  var rows = csv.rows(plain, ',')
  for column in columns {
    name = if column.name is :blank { "" } else { column.name.name }
    for at, edit row in rows {
      row.insert(Int(column.place) % (row.size + 1), if at == 0 { Text(name) } else { column.cell })
    }
  }

  for blank in blanks {
    rows.insert(Int(blank.place) % (rows.size + 1), List.filled(blank.width, " "))
  }

  var file = ""
  separator = each(csv.Separator(','), ';', '\t', '|')
  for row in rows { csv.add_exact_row(edit file, row, separator) }
  expect read_layers(file) == read_layers(plain)
}

// A note is drawn from the characters that mean something in CSV, and a few that don't.
type Note = List<u8> where it.size <= 8
const note_characters = ["\"", "\"", " ", "\t", ",", ";", "|", "\n", "\r", "6", "é"]

// Writes it as a person would, with quotes around it only if it can't do without them.
fn typed(note: Note, separator: Str) -> Text {
  text = note.map(pick => Text(note_characters[Int(pick) % note_characters.size])).join("")
  needs_quotes = text.starts_with("\"") or [separator, "\n", "\r"].any(it => text.contains(it))
  if needs_quotes { "\"{text.replace("\"", "\"\"")}\"" } else { text }
}

test "notes that are typed by hand make no difference, and a bad row keeps its line" (
  notes: [(Note, Note); 3],
) {
  (separator, line_end) = (each(",", ";", "\t", "|"), each("\n", "\r\n"))
  rows = [header.trim(), "0,35,1F,RG,", "35,35.5,F+,SH,4.25"]
  var file = Text(each("", "\u{feff}"))
  for at, (first, last) in notes {
    cells = [typed(first, separator), rows[at].replace(",", separator), typed(last, separator)]
    file.add("{cells.join(separator)}{line_end}")
  }

  expect read_layers(file) == read_layers(rows.join("\n"))
  expect read_layers(file.trim_suffix(line_end)) == read_layers(file)
  expect read_layers("{file}short") fails e and e.line == file.count("\n") + 1
}

test "a quote that follows a space doesn't begin its cell" {
  note = each(` "`, ` "wind slab"`, ` "wind" slab`, "\t\"")
  expect read_layers("note,{header}" + "{note},35,35.5,F+,SH,4.25\n".repeat(2)) == [hoar, hoar]
}

test "a cell that begins with a quote has to end with one, even if it's a ditto mark" {
  note = each(`"`, `"wind" slab`, `"6" slab"`, `"6" "slab"`)
  expect read_layers("note,{header}{note},35,35.5,F+,SH,4.25\n") fails e
    and e.line == 2
    and e.problem.contains("quote")
}

test "a column that's read may be there only once" {
  name = each("top_cm", "bottom_cm", " Hardness", "grain_type", "GRAIN_SIZE_MM")
  expect read_layers("{name},{header}1,35,35.5,F+,SH,4.25\n") fails e and e.line == 1
}

test "a decimal comma isn't taken for the end of a row" {
  expect read_layers("{header}35,35.5,F+,SH,4,25\n") fails e and e.line == 2
}

test "a bad row is refused with its line and what's wrong" {
  (row, words) = each(
    ("-1,20,F,PP,1", "top_cm"),
    (",20,F,PP,1", "top_cm"),
    ("10,20.05,F,PP,1", "bottom_cm"),
    ("10,1e300,F,PP,1", "bottom_cm"),
    ("20,10,F,PP,1", "bottom at 10.0 cm isn't deeper than its top at 20.0 cm"),
    ("10,10,F,PP,1", "isn't deeper"),
    ("10,20,soft,PP,1", "hardness"),
    ("10,20,F,powder,1", "grain_type"),
    ("10,20,F,PP,0", "grain_size_mm"),
    ("10,20,F,PP,1-2", "grain_size_mm"),
    ("10,20,F,PP", "cells"),
    ("10,20,F,\"PP,1", "quote"),
  )

  expect read_layers("{header}0,10,F,PP,1\n{row}\n") fails e
    and e.line == 3
    and e.problem.contains(words)
}

expect read_layers("") fails BadFile { line: none, problem: "it has no layers" }
expect read_layers(header) fails BadFile { line: none, problem: "it has no layers" }
expect read_layers([0xff, 0xd8]) fails BadFile { line: none, problem: "it isn't UTF-8 text" }

expect read_layers("top_cm,hardness\n0,F") fails BadFile {
  line: none,
  problem: "it has no column bottom_cm",
}

test "a file may have 1,000 layers, and no more" {
  expect read_layers(header + "0,1,F,PP,1\n".repeat(1_000)).size == 1_000
  expect read_layers(header + "0,1,F,PP,1\n".repeat(1_001)) fails BadFile { line: none, .. }
}

test "no bytes cause a panic" (bytes: List<u8>) {
  _ = read_layers(concat([each("", header), bytes])) catch _ {}
}
