# Notes

## Open questions
- **Is a table "seen" at the worker's position, even if that table hasn't changed lately?** The
  relay says yes, since it can't tell which tables the log's entries touch. So a read that joins
  `orders` and `users` moves the caller forward in both.
- **Does a write hold up a read that is sent behind it on the same connection?** It does. A
  connection carries one request at a time, so an app opens one for each that it has under way.
- **May the relay ever forget a caller?** It never does, since "never reads the past" has no end
  date. So a caller should be a user, and not a request or a short session.

## Rules that must always hold
1. I never read a table from a point earlier than one I've already written or seen there, on any
   connection, even if the relay has restarted.
2. A write to one table never holds up reads of another.
3. A copy that I've paused gets no new requests until I resume it, even if it dials in again or the
   relay restarts.
4. My write goes only to the main worker, and at most once. If nobody knows whether it happened, I'm
   told so, and my later reads still can't miss it.
5. A read goes to a copy whenever one is fresh enough, and waits only briefly for one that isn't.
6. A preview changes nothing, and accounts for every recent read.
