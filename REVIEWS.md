# Reviews

Bugs 1 to 5 below have since been fixed. So have two of the owner's questions: a write that fails no
longer settles another's doubt, and one isn't sent long after its app has hung up.

## 2027-01-09, at 78db733

Two bugs. Both need many copies that lag by different amounts. In no run did a caller read the past
while the workers told the truth and the data was whole.

### Bugs

**1. With many copies, ordinary reads use up the memory. `PREVIEW` then fails, and once the marks
are full, known callers are cut off.**

Input: `STET_MEMORY=128M` and default options, with main and 20 copies named `replica-eu-west-00`
and so on. Each copy sends `AT` after a random 0 to 100 ms, is a random 0 to 100 ms behind a log
that grows by one each millisecond, and never goes back. Eight app connections send small requests
without a break, for 200 callers picked at random and one table. One in 20 is a write. That made
about 1,400 reads a second.

- (a) Start empty, and send `PREVIEW replica-eu-west-00` every 10 seconds.
- (b) Let each of the 200 read once, and let new callers read until `ERR full`. Then start the load,
  and send no preview.

Right: every preview and every known caller is answered. Rule 7 says that the relay has the memory
to serve "an administrator and the callers that it knows", and NOTES.md that when the marks are full
"the others carry on". README.md gives no limit on copies but the number of connections.

Seen:
- (a) The fifth preview got no reply, and its connection was reset. The log says `task stopped:
  Memory`. There were only about 200 marks. With full marks, 12 copies, four apps and `80M`, the
  same happened at about 900 reads a second.
- (b) In both of two runs, all eight apps' connections were reset after about 55 seconds, with no
  reply. For each, the log says `Panic … "the shared state can't grow, because the process is near
  its memory limit"`.
- With `1G`, a preview of that minute took 0.26 s, and the slowest request took 279 ms, where it was
  mostly under 100 ms. With 16 copies at `128M`, or 8 at `64M`, known callers carried on.

**2. A preview gives the first copies by name far too many reads, and can say that pausing a busy
copy would move none.**

Input: `--wait 0s --silence 1h`, with main at 200 and eight copies, `c01` to `c08`. Ann writes to
`t`, and main answers at 200. For each of the 70 ways to choose four copies, those four send
`AT 200`, the others send `AT 100`, and then Ann reads `t`. Send `PREVIEW c08`.

Right: `before` is 8 or 9 for every copy, and so is `moved`. README.md says that a preview shares
"each read evenly among the copies" that were fresh enough, and each copy was one of four for 35
reads. NOTES.md gives reads that don't divide evenly to the first names, but that can't fairly cover
half of all reads.

Seen: `reads=70 moved=0`, and `before` was 35, 20, 10, 4, 1, 0, 0 and 0. `c08` had really served 12,
the most of any. With six of twelve copies, it said `moved=0` of 924 for a copy that had served 105.
Copies needn't go back for this. Under the load of bug 1, at `1G`, the 20 copies behave alike, but
`before` ran from 11,264 for the first to 2,773 for the last. With 8 copies it was even within 10%.

### For the owner to decide

README.md or NOTES.md names each of these gaps. I tried them, and each could hurt a user.

- **Guests fill the marks for good.** NOTES.md says that a caller shouldn't be a short session, but
  README.md's handover example has a name for each guest, and `old` keeps its marks. At `64M`, about
  80,000 guests with five tables each filled them, and a new user then got `ERR full`. Should a
  guest's marks ever be dropped?
- **A write that fails can settle a doubt.** README.md doesn't say what position a failed write
  should be answered with, since it committed nothing. Ann's write got `ERR unknown`, and main came
  back at 201. It answered her next write with `ANSWER id 0 syntax error`. Her next read then went
  to east at 150, carrying 0, and so would miss the first write. Should workers be told to give
  their current position, or should such an answer settle nothing?
- **One position that's too high locks a caller out.** East answered a guest's read at 999999, with
  the log at 200. After a handover, Ann's reads of that table got `ERR unavailable`, even after a
  restart. No command clears a mark, so a log that's put back would do this to many callers.
- **One false `QUIET` shows the past.** After Ann's write at 201 and `QUIET 100 201 t`, east served
  her at 150. No command withdraws a stretch.
- **A journal that's cut short after a kill is taken as it is,** even with `DATA_THERE=1`. With the
  second half gone, the relay logged one line about 35 torn bytes, started, forgot a pause and let
  Ann read the past. After a clean stop, it refuses to start.
- **A join that's only waiting can hold up a read of another table.** Ann's read of
  `stock,orders,users` waited for a copy, and her read of `orders` passed it and then hung, as it
  would behind a write's lock. Once the join's wait was over, her read of `users` was held up too.
  NOTES.md allows this, but README.md names only a join that's running.

### Also tried, and nothing found

- Three random runs of 90 seconds, with 16 apps sharing 2, 4 and 12 callers, against a true history
  of the log. They mixed reads, writes, handovers, true reports, pauses, timeouts, workers that left
  or went back, and 169 kills or stops. No read missed a change, even after a handover or an unknown
  write. No write ran twice or after a refusal, and no paused copy served a read.
- Lines at and just over each limit, with LF and CR LF, cut short, pipelined, half closed, and with
  odd bytes. Malformed handovers, the largest position, and a worker that falls silent in mid-line.
- 1,000 connections at once for one caller, with reads, writes and handovers both ways: 4 s at most.
- Full marks at `64M` with only main, through two minutes of mixed load, large results and kills.
- A second relay on the same data, data reached through a link or replaced while in use, a journal
  that was emptied or had a bit flipped, and a file that couldn't grow during handovers.

## 2027-01-09, a second look, at cb0861b

The code is the same as above, so those two bugs are still open. This review looked at how
connections are shared out, at larger memory limits and longer waits, and at what follows a pause.
It found three more bugs. None of them lets a caller read the past.

### Bugs

**3. Writes to one locked table can shut out all reads, even after their app has hung up.**

Input: `STET_MEMORY=64M` and default options, with tokens for main, east and west. Main and east are
at 200, and keep reporting. `orders` is locked, so main answers no write to it. An app with just one
connection sends `WRITE user-0 orders q`, gives up after half a second, closes the connection and
opens another. It does that for 11 callers, and then signs in again to send `READ bo users q`.

Right: east answers the read. SPEC.md says that "a write to one table never holds up reads of
another". README.md lets apps have 11 connections, and they have none open.

Seen: every sign-in got `ERR try_later` for 25 seconds, until the first write timed out. It was the
same whether the app closed its connections or reset them.

**4. A third administrator takes the connection that's kept for the main worker.**

Input: `STET_MEMORY=64M`, with main, east and west connected, a pool of 11 apps, and two
administrators, such as a monitor and a dashboard. Main leaves, a third administrator signs in to
see why, and main dials in again.

Right: main gets `OK`. README.md says of connections that "one is kept for each worker".

Seen: the third administrator got `OK`, and main got `ERR try_later` on all 30 tries, a second
apart. A write got `ERR unavailable`. Main got in as soon as one administrator left.

**5. With full marks and a long `--wait`, keeping track for previews makes large results fail.**

Input: `STET_MEMORY=512M` and `--wait 5s`, with main and four copies that don't lag, so that no read
has a reason to wait. Callers and tables have names of 128 characters. New callers read 200 tables
each until `ERR full`, which took about 8,750. Then 30 apps send requests without a break, for a
known caller and one table at random. One in 20 is a write, and one in 100 has a result of 200 KB.
That made about 16,000 reads a second. No preview is sent.

Right: every request is answered. README.md says that full marks leave "room for about eight of the
largest results at once", and even 30 of these are only 6 MB. Rule 6 says that keeping track for a
preview never even delays a read.

Seen: within ten seconds, nearly every 200 KB result failed, and that went on to the end. In 40
seconds, 5,730 reads got `ERR try_later`, and 312 writes that main had confirmed got `ERR unknown`.
With the default `--wait`, the same load had no failure. It also happened at `1G` with two copies
and `--wait 10s`. It didn't with names of 36 characters, at `256M` or `512M`.

### For the owner to decide

- **A short pause can leave busy callers on the main worker for as long as they stay busy.** East
  and west were about 500 ms behind a growing log, and served every read of 20 callers who each read
  five times a second. I paused both for one second, and resumed them. In the next 20 seconds, all
  1,340 reads went to main, since each answer left a mark that no copy reached in time. There were
  no `QUIET` reports. README.md names this only as a limit of previews. Should it warn that `RESUME`
  may not bring the reads back?
- **A write can be sent long after its app has hung up.** While Ann's write to `t,u` was running,
  her `WRITE ann t,v SET x=1` waited for its turn, and its app closed the connection. Her later
  `WRITE ann v SET x=2` was confirmed. When the first write ended, main was sent `SET x=1`.
  README.md says that a write with no reply "may have happened", but not that it may be yet to
  happen. Should one that hasn't been sent be dropped?
- **A worker that's slow over one long line is dropped, with all of its jobs.** These are the
  listener's ways of holding off slow senders, so I don't count them as bugs. But NOTES.md says that
  a large result fails only its own request, and each time another caller's small write got
  `ERR unknown`. Should workers be exempt, or should README.md give these limits?
  - With `--timeout 5m`, main was dropped 30 seconds into an answer that was still arriving. That
    happened with 400 MB at 10 MB a second, and with 400 KB even under `--silence 1h`.
  - With full marks at `64M`, main and four copies each sent 900 KB of an answer and then stopped
    for two seconds. Main got `ERR try_later` and was dropped. With three copies, or with few marks,
    none was.
- **A copy that reports but never answers keeps getting reads.** With east as the only copy, five
  reads in a row got `ERR timeout` while main was idle, and `STATUS` said `serving`. NOTES.md allows
  this, and only a `PAUSE` ends it. Should reads avoid a copy whose jobs keep timing out?
- **Another spelling of a table is another table.** After Ann's write to `Orders` at 200, her reads
  of `public.orders` and `"orders"` were served by east at 1. Should README.md tell apps to use one
  spelling?

### Also tried, and nothing found

- 40 kills or stops under writes to 256 tables at a time, 16 of them while the journal was being
  rewritten. A sample of the confirmed marks was checked after each restart, and none was lost.
- Data from the build at a1abdc9, with a mark, a doubt and a pause. A file that couldn't grow and
  then could again. The relay frozen for 35 seconds with a write under way.
- Full marks at `64M`, `128M`, `256M` and `1G` with default options, under load, and then a kill and
  a restart at the same limit. That included 12 copies that all sent results of 1 MB, and four
  minutes with a new connection for each request.
- Up to 3,000 connections for one caller, with overlapping lists of tables, and 1,000 with handovers
  too. No request got `busy`. In the bursts, another caller waited about 200 ms at most.
- Two tokens for one worker, odd tokens and positions, very short and very long times, and 40
  refused apps that kept trying while main dialed in.
