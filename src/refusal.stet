// Why a line was refused. The client gets "ERR" and the case's name.
pub type Refusal =
  | bad           // The line isn't valid.
  | denied        // The token is wrong.
  | try_later     // The relay can't take this just now.
  | too_long      // The line is over its limit.
  | taken         // That worker is already connected.
  | no_such_copy  // No copy with that name has a token.
  | storage       // The relay couldn't save to its disk.

pub fn Refusal.line(self) -> Text { "ERR {@name}\n" }
