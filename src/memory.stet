// Shares out the memory below 70% of the limit. Marks stop growing first, and then large results
// are dropped, so that there's always room to read a worker's next line.
import runtime
import server/config as server_config

// A result of up to this size is never dropped, since even one on every connection takes little.
pub const max_small_result_size = 64 << 10

// A worker's connection is ended if there's no room to read its line, which may take 4 MiB.
const for_reading = 6 << 20
const for_results = 10 << 20

// A start has to need less room than new marks do, or a full relay couldn't be restarted.
const for_serving = for_reading + (2 << 20)  // for the largest result, and a little more

// Call this once the marks are loaded.
pub fn check_room_to_serve() {
  if not server_config.has_memory_for_growth(for_serving) {
    fail server_config.exit_error(
      2,
      "STET_MEMORY is too low: the saved marks have to stay 8 MiB short of 70% of it",
    )
  }
}

// A mark grows by up to 3 bytes each time its position gets 128 times larger, and may take a byte
// more once it has been loaded again. test/restarts.py measures how far this goes.
const growth_per_mark = 8

// Marks are never freed, so they have to leave room for the results that are under way, and for the
// relay to start again after they've all grown.
fn kept_from_marks(count: Size) -> Int {
  max(for_reading + for_results, for_serving + count * growth_per_mark)
}

pub fn has_room_for_marks(count: Size) -> Bool {
  server_config.has_memory_for_growth(kept_from_marks(count))
}

// This only sees the results that are under way while they're Frozen, so don't copy a large one.
pub fn has_room_for_result(size: Size) -> Bool {
  size <= max_small_result_size or server_config.has_memory_for_growth(for_reading + size)
}

// Writes that were given up hold memory until the main worker answers, and apps can leave any
// number behind. So before those take the room that reads and workers need, no more are sent.
pub fn has_room_for_write(abandoned_size: Int) -> Bool {
  abandoned_size <= 1 << 20 or server_config.has_memory_for_growth(for_serving)
}

const short_room = 1 << 20
const least_room = 64 << 10

// How much each of the history's two parts may take just now. It gives way well before new marks
// would be refused, and again before the largest result would be dropped.
pub fn room_for_history(mark_count: Size) -> Int {
  limit = runtime.read(:memory_limit) else return Int.max_value()
  usual_room = limit / 32
  if server_config.has_memory_for_growth(kept_from_marks(mark_count) + usual_room) {
    return usual_room
  }

  if server_config.has_memory_for_growth(for_serving + short_room) {
    short_room
  } else {
    least_room
  }
}
