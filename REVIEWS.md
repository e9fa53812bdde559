# Reviews

## 2027-01-09, at 78db733

Two bugs. Both need many copies that lag by different amounts. In no run did a caller read the past
while the workers told the truth and the data was whole.

### Bugs

**1. With many copies, ordinary reads use up the memory. `PREVIEW` then fails, and once the marks
are full, known callers are cut off.**

Input: `STET_MEMORY=128M` and default options, with main and 20 copies named `replica-eu-west-00`
and so on. Each copy sends `AT` after a random 0 to 100 ms, is a random 0 to 100 ms behind a log
that grows by one each millisecond, and never goes back. Eight app connections send small requests
without a break, for 200 callers picked at random and one table. One in 20 is a write. That made
about 1,400 reads a second.

- (a) Start empty, and send `PREVIEW replica-eu-west-00` every 10 seconds.
- (b) Let each of the 200 read once, and let new callers read until `ERR full`. Then start the load,
  and send no preview.

Right: every preview and every known caller is answered. Rule 7 says that the relay has the memory
to serve "an administrator and the callers that it knows", and NOTES.md that when the marks are full
"the others carry on". README.md gives no limit on copies but the number of connections.

Seen:
- (a) The fifth preview got no reply, and its connection was reset. The log says `task stopped:
  Memory`. There were only about 200 marks. With full marks, 12 copies, four apps and `80M`, the
  same happened at about 900 reads a second.
- (b) In both of two runs, all eight apps' connections were reset after about 55 seconds, with no
  reply. For each, the log says `Panic … "the shared state can't grow, because the process is near
  its memory limit"`.
- With `1G`, a preview of that minute took 0.26 s, and the slowest request took 279 ms, where it was
  mostly under 100 ms. With 16 copies at `128M`, or 8 at `64M`, known callers carried on.

**2. A preview gives the first copies by name far too many reads, and can say that pausing a busy
copy would move none.**

Input: `--wait 0s --silence 1h`, with main at 200 and eight copies, `c01` to `c08`. Ann writes to
`t`, and main answers at 200. For each of the 70 ways to choose four copies, those four send
`AT 200`, the others send `AT 100`, and then Ann reads `t`. Send `PREVIEW c08`.

Right: `before` is 8 or 9 for every copy, and so is `moved`. README.md says that a preview shares
"each read evenly among the copies" that were fresh enough, and each copy was one of four for 35
reads. NOTES.md gives reads that don't divide evenly to the first names, but that can't fairly cover
half of all reads.

Seen: `reads=70 moved=0`, and `before` was 35, 20, 10, 4, 1, 0, 0 and 0. `c08` had really served 12,
the most of any. With six of twelve copies, it said `moved=0` of 924 for a copy that had served 105.
Copies needn't go back for this. Under the load of bug 1, at `1G`, the 20 copies behave alike, but
`before` ran from 11,264 for the first to 2,773 for the last. With 8 copies it was even within 10%.

### For the owner to decide

README.md or NOTES.md names each of these gaps. I tried them, and each could hurt a user.

- **Guests fill the marks for good.** NOTES.md says that a caller shouldn't be a short session, but
  README.md's handover example has a name for each guest, and `old` keeps its marks. At `64M`, about
  80,000 guests with five tables each filled them, and a new user then got `ERR full`. Should a
  guest's marks ever be dropped?
- **A write that fails can settle a doubt.** README.md doesn't say what position a failed write
  should be answered with, since it committed nothing. Ann's write got `ERR unknown`, and main came
  back at 201. It answered her next write with `ANSWER id 0 syntax error`. Her next read then went
  to east at 150, carrying 0, and so would miss the first write. Should workers be told to give
  their current position, or should such an answer settle nothing?
- **One position that's too high locks a caller out.** East answered a guest's read at 999999, with
  the log at 200. After a handover, Ann's reads of that table got `ERR unavailable`, even after a
  restart. No command clears a mark, so a log that's put back would do this to many callers.
- **One false `QUIET` shows the past.** After Ann's write at 201 and `QUIET 100 201 t`, east served
  her at 150. No command withdraws a stretch.
- **A journal that's cut short after a kill is taken as it is,** even with `DATA_THERE=1`. With the
  second half gone, the relay logged one line about 35 torn bytes, started, forgot a pause and let
  Ann read the past. After a clean stop, it refuses to start.
- **A join that's only waiting can hold up a read of another table.** Ann's read of
  `stock,orders,users` waited for a copy, and her read of `orders` passed it and then hung, as it
  would behind a write's lock. Once the join's wait was over, her read of `users` was held up too.
  NOTES.md allows this, but README.md names only a join that's running.

### Also tried, and nothing found

- Three random runs of 90 seconds, with 16 apps sharing 2, 4 and 12 callers, against a true history
  of the log. They mixed reads, writes, handovers, true reports, pauses, timeouts, workers that left
  or went back, and 169 kills or stops. No read missed a change, even after a handover or an unknown
  write. No write ran twice or after a refusal, and no paused copy served a read.
- Lines at and just over each limit, with LF and CR LF, cut short, pipelined, half closed, and with
  odd bytes. Malformed handovers, the largest position, and a worker that falls silent in mid-line.
- 1,000 connections at once for one caller, with reads, writes and handovers both ways: 4 s at most.
- Full marks at `64M` with only main, through two minutes of mixed load, large results and kills.
- A second relay on the same data, data reached through a link or replaced while in use, a journal
  that was emptied or had a bit flipped, and a file that couldn't grow during handovers.
