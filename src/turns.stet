// The limits and the turns of the routes that read many runs: lists, open flags and releases.

import error
import server/http
import server/slots

// Writing out the largest list takes nearly all of the usual 250 ms, even on a fast machine.
pub const list_limits = http.Options { time_limit: 60s, cpu: 2s }

// A release is in memory as text too, and its changes hold two lists and all that differs.
pub const release_limits = http.Options { ..list_limits, memory: 1 << 30 }

// A list holds a database connection while it's built. So only a few are built at once, or a batch
// of analysis jobs would keep the crews waiting.
const max_lists_at_once = 4

pub fn in_turn<R>(work: fn() -> R fails error.Error) -> R {
  slots.run_when_free("lists", () => max_lists_at_once, 30s, work)
    else fail error.new(429, "Too many lists are being built. Try again soon.", code: "busy")
}
