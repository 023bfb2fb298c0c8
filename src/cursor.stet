// A place in the list of pits. Unlike one of the store's own cursors, a damaged one is noticed.
import codec
import sha256

// As `tx.new_id()` makes them.
const id_size = 32

// It's the id and a checksum, so it needs nothing stored, not even its pit. It isn't secret.
pub fn after(id: Str) -> Text { "{id}{codec.hex(sha256.sha256(id)[..4])}" }

// Returns the id that a cursor was made from, or none if the text isn't a whole cursor.
pub fn id_in(text: Str) -> Text? {
  id = text.first_bytes(id_size)
  if text == after(id) { Text(id) } else { none }
}
