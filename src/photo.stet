// The kinds of picture that a pit may have, all of which a browser can show.

pub table Format | media_type: Str {
  jpeg           | "image/jpeg"
  png            | "image/png"
  webp           | "image/webp"
}

// This goes by the file's first bytes, since a client can claim any content type.
pub fn format_of(file: [u8]) -> Format? {
  if file.starts_with([0xff, 0xd8, 0xff]) { return :jpeg }
  if file.starts_with([0x89, 'P', 'N', 'G', '\r', '\n', 0x1a, '\n']) { return :png }
  if file.starts_with("RIFF") and file.size >= 12 and file[8..].starts_with("WEBP") { return :webp }
  none
}

expect format_of([0xff, 0xd8, 0xff, 0xe0]) == :jpeg
expect format_of("RIFF1234WEBPVP8 ") == :webp
expect format_of("RIFF1234WAVE") is none
expect format_of("RIFF") is none
expect format_of("") is none
