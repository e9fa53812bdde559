# Notes

## Open questions
- Should a preview's rounding keep to where each read could really go? Say that only `a` and `b`
  were fresh enough for one read, and only `c` and `d` for another. The four shares are equal, so
  the ticket gives both reads to `a` and `b`. A pause of `c` and `d` then takes a read from `b`, and
  gives main one that neither of them had. That read still counts as `moved`, and `to_main`.

## Rules that must always hold
1. I never read a table from a point earlier than one I've already written or seen there, on any
   connection, even if the relay has restarted. The positions in one stretch are the same point for
   that table. So while the workers report truthfully, I never read a table from before a change to
   it that I've written or seen, whatever order their reports come in and whatever gaps they leave.
2. A write to one table never holds up reads of another.
3. A copy that I've paused gets no new requests until I resume it, even if it dials in again or the
   relay restarts. Once I'm told `OK paused`, no caller is waiting for it. I can pause and resume
   even when the store is full.
4. My write goes only to the main worker, and at most once. If nobody knows whether it happened, I'm
   told so, and my later reads still can't miss it, even after a query fails or my app hangs
   up.
5. A read goes to a copy whenever one is fresh enough, and waits only briefly for one that isn't.
6. A preview changes nothing, and accounts for every recent read. Keeping track for it never delays
   or reroutes a read, and never costs a request.
7. A relay that says `listening` has the memory to serve its workers, an administrator and the
   callers that it knows, however many copies there are. The limit that the marks grew under is
   enough, for as much growth of the log as README.md says. No app or administrator takes a
   worker's connection.
8. A `QUIET` report never moves a mark, settles a doubt, makes a read need more than its marks, or
   affects what a read of other tables needs. With no reports, a read needs just its marks.
9. Once a handover gets `OK`, what I did in those tables under my old name doesn't vanish under my
   new one, even if the relay restarts.
10. A handover changes no marks but the new name's, on the listed tables. It never moves the new
    name's mark back or clears its doubt.

## Other rules
- An app is trusted to name its callers, and the same name is the same caller in every app. Callers'
  names are compared exactly, and tables' names without regard to case.
- A table is seen at the answer's position, even if it hasn't changed lately. So a read that joins
  `orders` and `users` moves the caller forward in both.
- A caller is never forgotten, so it should be a user, and not a request or a short session.
- One caller's requests run one at a time on each table, across all connections. One that waits for
  its turn longer than `--timeout` gets `busy`.
- Later requests may pass one that's waiting, until the earlier ones on its tables have ended. From
  then on, only reads may pass it, and only while it waits for a write or for a copy.
- A handover takes a turn at its tables under both names at once, as a write does under one. It
  holds neither name's tables while it waits, and "the earlier ones" are those of both names. It
  gets `busy` after one `--timeout` in all. If the two names are the same, it doesn't wait.
- Whether a handover would add a mark, and so can get `full`, is judged once it has its turn. One
  that would change no mark saves nothing, so it gets `OK` even on a full disk.
- If the disk fails partway through a save, a handover that gets `storage` may still have been
  saved, whole, as a request's marks may. That can only make the new name's reads fresher.
- An answer that moves a mark is shown only once the mark is on disk. All saves share one journal,
  so a slow disk slows both reads and writes. If the save fails, a read gets `storage`, but a write
  that has been answered is still confirmed.
- After a write whose position was never saved, that caller reads those tables only from the main
  worker, until it has answered from at least where it was when it was sent that job. That's its
  position as the job left the queue, whatever it reports afterward.
- A write's answer is passed on whatever its position, since the write has happened.
- A write that times out after it was sent keeps its tables from its caller until the main worker
  answers or leaves. One that's still queued when it times out, or when the main worker leaves, is
  never sent, though it too gets `unknown`.
- A write that was never sent leaves its tables in doubt too, if the main worker left while it was
  being saved or was queued, or it timed out in the queue.
- A request's age counts from when the relay starts on its line. One that's ended because its app
  hung up is sent the refusal that a timeout would give: `busy` if it was waiting for its turn, and
  otherwise `timeout` for a read and `unknown` for a write.
- A hang-up also stops the wait for a slow disk, unless a worker answered within the second. The
  request or handover then ends as if its save had failed, though it may still be saved.
- A worker that keeps reporting isn't dropped for a job that it hasn't answered.
- A read doesn't wait if no copy is serving. It gets `unavailable` if it then has no main worker,
  and so does a write.
- A read whose worker leaves, or answers from the past, moves on to one that it hasn't tried. A read
  that times out isn't tried again. Its late answer goes to no app, but can raise its worker's
  position, and a hung copy may still find that job on its connection after `OK paused`.
- A result that's too large fails only its own request: a read with `too_large`, and a write with
  `unknown`.
- A worker's latest `AT` counts even if it's lower, and an answer can only raise its position. `lag`
  is measured from the furthest worker that's connected.
- A `QUIET` report counts up to its sender's position as it arrives. The rest isn't kept for when
  the sender gets there, and a stretch stays as it is if its sender later goes back.
- Stretches that only lie side by side, such as 100 to 120 and 121 to 140, aren't joined, since the
  table may have changed between them. The later one is kept, even if it's the shorter.
- A table keeps its place among the 1,024 that have stretches until the relay restarts. A table
  that's listed twice in a report counts once.
- A read's need is worked out each time it's routed. Its job carries that need and its answer is
  judged by it, whatever is reported meanwhile. A write's job carries the whole mark.
- A worker has one connection at a time. A copy can be paused while it's offline, and every copy can
  be paused at once. The main worker can't be.
- In a preview, a copy was fresh enough in time if it met the read's need at any point in the wait,
  even if it then went back or left. A preview starts from nothing after a restart.
- A read that waits for a copy is first routed when that wait ends. So a preview allows for the
  reports that came while it really waited, and for none after that.
- A preview counts every read that was routed, even one that then failed, but not one that got
  `busy` or `full` first. Reads are counted by the second, so one may drop out after 59 seconds.
- When memory is within 16 MiB of 70% full, or within 8 MiB and 8 bytes for each mark, a request for
  a new caller or table gets `full`, and the others carry on. Results that are under way count too,
  until their apps have taken them.
- When it's within 6 MiB, a worker's answer of over 64 KiB fails its own request: a read with
  `try_later`, and a write with `unknown`. The worker stays connected. A `QUIET` report that's as
  long is still read.
- Writes that were sent and then given up hold memory until the main worker answers or leaves. While
  they hold over 1 MiB and memory is within 8 MiB of 70%, any new write gets `try_later`, so that
  reads and workers carry on. With full marks, that takes thousands of small ones, or about 100 of
  the largest.
- Full marks keep 8 bytes each for the log to grow. If nearly all of them, with very short names,
  move on by far more than ten thousand times, the limit has to be raised.
- Marks that an earlier version filled kept no such room, and may need a higher limit.
- A line may end in CR LF, so a query or a result loses a CR that's its last byte.
- A line that's malformed or too long ends its connection, and so do ten idle minutes.
- After SIGTERM, new requests get `try_later`, and those under way have two seconds to finish.
