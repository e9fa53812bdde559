// The names that requests use. Each one's limits are part of its type, so they're checked once,
// where it's read from a request or from the disk.

const max_name_size = 128

pub type WorkerName = Text where is_name(it)

// Every other worker is a copy.
pub const main_worker: WorkerName = "main"

// A name has no spaces or commas, since those separate names in the protocol.
fn is_name(text: Str) -> Bool {
  1 <= text.size <= max_name_size and text.bytes.all(byte => byte is '!'..='~' and byte != ',')
}
