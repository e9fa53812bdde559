// Why a line was refused. The client gets "ERR" and the case's name.
pub type Refusal =
  | bad           // The line isn't valid.
  | denied        // The token is wrong.
  | try_later     // The relay can't take this just now.
  | too_long      // The line is over its limit.
  | taken         // That worker is already connected.
  | no_such_copy  // No copy with that name has a token.
  | unavailable   // No connected worker could serve the request.
  | busy          // The caller's other requests kept one of its tables for too long.
  | timeout       // A read's worker didn't answer in time.
  | too_large     // A read's result was over the limit.
  | unknown       // A write may have taken effect. After any other refusal, it hasn't.
  | full          // There's no memory to remember another caller or table.
  | storage       // The relay couldn't save to its disk.

pub fn Refusal.line(self) -> Text { "ERR {@name}\n" }
