// The names and numbers that requests use. Each one's limits are part of its type, so they're
// checked once, where it's read from a request or from the disk.

const max_name_size = 128

// How far through the change log something is. The log only grows, and all workers share it.
pub type Position = u64

// Later requests have higher ids.
pub type RequestId = Int

// Whoever a request is made for, such as one user of an app.
pub type Caller = Text where is_name(it)
pub type TableName = Text where is_name(it)
pub type WorkerName = Text where is_name(it)

// A copy's place among all those that have a token, in order of name.
pub type CopyNumber = Size

// Every other worker is a copy.
pub const main_worker: WorkerName = "main"

// A name has no spaces or commas, since those separate names in the protocol.
fn is_name(text: Str) -> Bool {
  1 <= text.size <= max_name_size and text.bytes.all(byte => byte is '!'..='~' and byte != ',')
}
