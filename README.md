# Never Read the Past

A database relay that sends each read to a copy that's fresh enough for that caller and those
tables, while copies pause for maintenance.

The main worker and its copies dial in, and report how far through the change log they are. For each
caller and table, the relay saves a *mark*: the latest position that the caller has written or seen
there. A read goes to the least busy copy that has reached its marks. If none has, it waits briefly,
and then goes to the main worker. Queries and results pass through untouched. Workers can also
report that a table hasn't changed for a while, which lets a copy that's further back serve it.
When a guest signs in, an app can hand their marks over to their new name.

## Running it

Build it with `stet build`, which writes tmp/main. Tokens are comma-separated `name:token` pairs,
and real ones should be random. The worker named `main` is the main worker, and the rest are copies.

    export APP_TOKENS=shop:app-token-0123456789
    export ADMIN_TOKENS=dba:admin-token-0123456789
    export WORKER_TOKENS=main:main-token-0123456789,east:east-token-0123456789
    tmp/main --listen 127.0.0.1:7400

Marks and pauses are saved in the folder that `DATA` names, or ./data. If that's lost, or put back
to an earlier state, callers can read the past. So after the first run, set `DATA_THERE=1`, and the
relay won't start without it. There's no TLS, so keep the relay on a private network.

Marks are kept in memory too. `STET_MEMORY` sets the limit, which should be at least `64M`. New
marks stop 16 MiB short of 70% of it, which leaves room for about eight of the largest results at
once. A result of over 64 KiB that doesn't fit fails its own request.

The relay starts only if the marks that it has loaded are 8 MiB short of 70% of the limit, which
leaves room for the largest result. Otherwise it exits with code 2 before it says `listening`, names
`STET_MEMORY`, and loses nothing. A mark grows with its position, so new marks also stop while there
are still 8 bytes for each below that threshold. That keeps the limit that they grew under enough
until their positions have all grown ten thousand times, even with the shortest names. With names
like `user-1234567890` and `invoices`, it was enough for ten billion times. Marks that an earlier
version filled kept no such room, and may need a higher limit. The check at the start doesn't allow
for connections, which take about 15 KB each, or for the 0.4 MB that previews may keep at the least.
So with 16 copies or more, the largest result needs `1M` over the lowest limit for each 32 of them.

There's room for one connection for each 4 MB, as far as the limit on open files allows. One is kept
for each worker. Apps and administrators together may have the rest, which is 13 with `64M` and
three workers. Apps may have all but two of those, so that an administrator can get in. Any more get
`ERR try_later`. A client that connects and doesn't sign in can hold a free connection, even a
worker's, for five seconds.

| Option | Default | How long |
|-|-|-|
| `--wait` | 100ms | a read waits for a copy to catch up |
| `--timeout` | 30s | a request waits for its turn, and then for its worker's answer |
| `--silence` | 10s | a worker may say nothing before it's dropped |

Here are four connections, with `>` for a line to the relay. Ann writes an order. Her read of
`users` still uses the copy, but her read of `orders` goes to the main worker. Job ids will differ.
To type this by hand, add `--silence 1h --timeout 1h`.

    main  > WORKER main-token-0123456789 100
    main  < OK
    east  > WORKER east-token-0123456789 80
    east  < OK
    app   > APP app-token-0123456789
    app   < OK

    app   > WRITE ann orders INSERT INTO orders VALUES (7)
    main  < WRITE 1 0 INSERT INTO orders VALUES (7)
    main  > ANSWER 1 101 inserted
    app   < OK main 101 inserted

    app   > READ ann users SELECT name FROM users
    east  < READ 2 0 SELECT name FROM users
    east  > ANSWER 2 80 Ann
    app   < OK east 80 Ann

    app   > READ ann orders SELECT id FROM orders
    main  < READ 3 101 SELECT id FROM orders
    main  > ANSWER 3 101 7
    app   < OK main 101 7

    admin > ADMIN admin-token-0123456789
    admin < OK
    admin > PREVIEW east
    admin < OK 3
    admin < reads=2 moved=1 to_copies=0 to_main=1 refused=0
    admin < main before=1 after=2
    admin < east before=1 after=0
    admin > PAUSE east
    admin < OK paused

## The protocol

It's lines over TCP. The first line signs in, and gets `OK`. A refusal is `ERR word`, and
src/refusal.stet explains each word. A name is 1 to 128 visible ASCII characters, with no comma, and
a position is an unsigned 64-bit number.

### Apps: `APP token`

    READ caller table,table query
    WRITE caller table,table query

The reply is `OK worker position result`. A request has to list every table that its query touches,
up to 256, in a line of up to 64 KiB. A connection carries one request at a time, for any caller, so
use a pool. After `ERR unknown`, or no reply, a write may have happened. After any other refusal it
hasn't.

**Keep the connection open, in both directions, until the reply comes.** Once a request or a
handover is a second old and its app has closed or reset the connection, it ends as if it had timed
out, and the connection no longer counts. Closing only the sending side counts as closing, though a
request that's answered within the second still gets its reply. A write that was sent keeps its
tables and its doubt, one that wasn't is never sent, and later lines on that connection aren't run.
TCP can hide a close behind more than about 100 KB of such lines, and `--timeout` then applies. If
so many writes are given up that they fill the memory, new ones get `ERR try_later` until the main
worker catches up.

A read never waits for its turn behind a write to other tables, but such a write can still slow it,
in two ways. All saves share one journal, so a busy disk slows any read that moves a mark. And a
caller's read of `users` waits for their running join of `orders` and `users`, which may be waiting
for a write's lock in the database.

#### When a caller's name changes

    HANDOVER old new table,table

To the relay, a shopper who fills a basket as a guest and then signs in is two callers, so her
basket may seem to be empty. **Send `HANDOVER` at sign-in or sign-up, and wait for its `OK` before
the first request under the new name.** Send it after the old name's last request has had its reply,
and list every table that the old name may have written or read, up to 256 at a time.

    app   > WRITE guest-17 baskets INSERT INTO baskets VALUES ('bolts')
    app   < OK main 201 inserted
    app   > HANDOVER guest-17 ann baskets,products
    app   < OK
    app   > READ ann baskets SELECT item FROM baskets
    app   < OK main 201 bolts

- On each listed table where `old` has a mark, `new` gets a copy of it, in doubt or not. But `new`
  keeps its own position if that's later, and its own doubt, so it can't miss its own writes either.
- `OK` means that the marks are on disk, that there was nothing to hand over, or that the names are
  the same. No worker hears of it or has to be connected, and a preview doesn't count it.
- It happens once. `old` keeps its marks, and if it does anything more, that needs another handover.
- It waits while either name has a request running on those tables, and gets `busy` after
  `--timeout`. It gets `full` only if it would add a mark while the marks are full. It can also get
  `storage` or `try_later`. After a refusal or no reply, it's safe to send again.

### Workers: `WORKER token position`

| From | Line | Meaning |
|-|-|-|
| worker | `AT position` | It has applied the log this far. Send it often, since it's also the heartbeat |
| worker | `QUIET from to table,table` | Each of those tables is the same at every position from `from` to `to`, inclusive. It gets no reply |
| relay | `READ id need query` | A job, with the earliest position that it may be answered from |
| relay | `WRITE id mark query` | A job, with the caller's latest mark in its tables |
| worker | `ANSWER id position result` | The position that the query read from, or committed at. The line may be 1 MiB |

The relay's promises rest on these:
- All workers count positions in the same log, which never loses what was committed, and they report
  truthfully. The main worker's answers include every write that it has finished.
- A worker runs its jobs side by side, and answers each once, in any order, on the connection that
  it came by.
- A database error is a result like any other. **Answer a failed query with your current position.**
  After a write whose outcome is unknown, its caller reads those tables only from the main worker,
  until that answers from at least where it was when it was sent the job. An answer from below that
  is passed on like any other, but settles no earlier write's doubt. A write's answer always settles
  that write's own.
- Before the main worker dials in again, it finishes or aborts the writes from its last connection.

#### Tables that haven't changed

Any worker may send `QUIET`, even a paused copy, and none has to. It lists up to 256 tables, as a
request does. A malformed report, or one with `from` above `to`, gets `ERR bad`, ends the connection
and records nothing.

**A false report lets callers read the past,** and the relay can't tell. It stays until a later
stretch replaces it or the relay restarts. So count every change to a table, even one that a
trigger, a cascade or a migration made, and never put `from` before the position that the last one
committed at.

Say that `products` last changed at 100, Ann has seen it at 200, and east is at 150:

    main  > AT 200
    main  > QUIET 100 200 products
    app   > READ ann products SELECT name FROM products
    east  < READ 4 100 SELECT name FROM products
    east  > ANSWER 4 150 bolts
    app   < OK east 150 bolts

A reply still gives the worker's own position, so it may be lower than an earlier reply's. Ann's
mark stays at 200.

- Send `AT` first. A report doesn't move its sender's position, and counts only up to that position.
  If that leaves one position or none, it changes nothing.
- Report again as the log grows, as in `AT 220` and `QUIET 100 220 products`, since callers' marks
  move on with it. The relay keeps one *stretch* for each table. A report that shares a position
  with it is joined to it, so `QUIET 200 220 products` would do too. Otherwise the later one in the
  log is kept.
- Stretches are kept for the first 1,024 tables to get one, even when the marks are full, and
  further tables are ignored. They outlast their sender's connection, but not a restart of the
  relay.

If a caller's mark on a table lies within its stretch, a read needs only the stretch's start there,
and otherwise it needs the mark. The read's *need* is the highest over its tables. After a write
whose outcome is unknown, a table still needs its whole mark, and the main worker.

### Administrators: `ADMIN token`

| Command | Reply |
|-|-|
| `STATUS` | `OK n`, and a line for each worker, such as `east serving position=95 lag=5 load=0` |
| `TABLES` | `OK n`, and a line for each stretch in byte order of the lower-case names, such as `products from=100 to=200` |
| `PREVIEW copy,copy` | `OK n`, a summary, and each worker's share of the last minute's reads before and after such a pause |
| `PAUSE copy` | `OK draining` while a read that the copy was sent has neither been answered nor timed out, and `OK paused` once it's safe to stop. Repeat it to poll |
| `RESUME copy` | `OK serving`, or `OK offline` |

`load` counts every job that a worker hasn't answered, even one that has timed out. So a copy can be
`paused` with some load, which no caller is waiting for.

In a preview, `moved` is the reads that would leave those copies. They go `to_copies` or `to_main`,
or are `refused` if the main worker isn't connected. Both `before` and `after` share each read
evenly among the copies that would be serving:
- those that were fresh enough when it was first routed
- or else those that were fresh enough within `--wait` of its arrival, even after it was answered

Each copy's exact share of all the reads is rounded down. The spare reads go to the copies that lost
the most by that, and among equals to the first names. So unless it's an estimate, a share is within
one read of the exact one, though rounding may show a copy that stays as losing one. `moved` is
never less than what the main worker would gain.

A read that no such copy was fresh enough for is left to the main worker, and so is one that
followed a write whose outcome was unknown. "Fresh enough" means the need that the read had when it
was first routed. A preview doesn't wait, so it judges the latest reads by the positions that have
been reported so far. It has three limits:
- It doesn't allow for `QUIET` reports that came after a read was first routed, even ones that would
  have sent it to a copy within the wait.
- It can't know how a pause would change callers' later marks. A read that moves to a worker that's
  further ahead leaves a higher mark, which that caller's next read then needs.
- Where memory is short, it's an estimate. Following reads through their waits may take a 32nd of
  the memory limit, and so may the counts. They give way to requests: each has only 1 MiB once new
  marks are within a 32nd of being stopped, and 64 KiB when memory is within 9 MiB of 70%.
  - Each MiB follows about 5,700 reads, which makes 11,000 with `64M`. If more arrive within one
    `--wait`, the oldest are judged early, so `to_main` or `refused` can be too high.
  - Reads that came in the same second, and had the same fresh copies, are counted as one *group*.
    Each MiB holds about 5,200 groups, or fewer with over 64 copies. Up to that limit the counts are
    exact.

**When there are more groups than fit,** the second that has the most pairs off the rarer half of
its groups. Each pair is then counted as just one of the two, drawn at random in proportion to their
reads. `reads` stays exact and the shares still add up to it, and on average no copy gains or loses.
With full marks and 20 busy copies that lagged alike, each share came within about a tenth of their
average. With 64 KiB they're much rougher. The reply doesn't say when it's an estimate.

## What's proved, and what's tested

The proofs cover the relay's steps one at a time, and take the libraries' word for their tables and
saves. These are only tested, for every rule below:
- that the steps add up to the whole promise when requests run at the same time
- that lines are read and written correctly, and that each answer reaches the right request
- that what's saved reaches the disk, and outlasts a crash
- that a request which waits is woken, and gets its turn or `busy`

Proved:
- **Marks.** Once an answer about a table is recorded for a caller, no earlier position is fresh
  enough for them there, unless both lie in that table's stretch. No mark is ever removed or moved
  back. A write doesn't change the need of a read of other tables, or of another caller's read.
- **Every table counts.** None is dropped from a request's list. A read's answer is shown only once
  it's recorded for each of them. A write is queued only once each is recorded as *in doubt*, which
  keeps that caller's reads of it off the copies.
- **Doubts.** A write whose outcome is unknown stays in doubt until the caller's mark has reached
  it, whatever position their next read or write is answered from, so long as the main worker had
  reported that far when it was sent that job. That position is noted as the job is sent. That it
  stays with the job until the answer is recorded is only tested.
- **Reports.** True reports, in any order, never make a position fresh enough if it's from before a
  change that's recorded for the caller. Even a false report changes nothing that's saved, moves no
  worker, settles no doubt, makes no read need more than its marks, and leaves reads of other tables
  alone. With no reports, a read needs just its marks. That a report is kept and joined when it
  should be, for up to 1,024 tables, is only tested.
- **Handovers.** A handover succeeds only once the new name has the old name's marks on the listed
  tables. Each gets the later of the two positions, and is in doubt if either was, so nothing that
  was the past for either name there is fresh enough. No other mark changes. The marks are copied
  during its turn under both names, and taking that turn gives no worker a job and counts nothing
  for a preview.
- **Turns.** A request lines up behind its caller's others for just the tables that it lists, and
  only one that shares a table can hold it up. A read has its turn when it's queued for a worker,
  and a write before it's recorded as in doubt. It's only tested that each keeps its turn until its
  answer is saved, and that a write holds up no read of other tables by way of a request or a
  handover that's waiting between them.
- **Routing.** A read goes to a copy if, and only if, there's one that's connected, isn't paused,
  hasn't been tried for it and is fresh enough. Its job carries the need that was stored as it was
  queued, and a write's job carries the whole mark. An answer can only raise its worker's position.
- **Pauses.** A copy that's saved as paused is handed no job, even one that was already queued. Only
  the code for `PAUSE` and `RESUME` ends a pause, and changing one copy's leaves the others' alone.
  Both may use the store's reserve when it's full, as far as that goes. It's only tested that
  `PAUSE` saves the pause, and that `OK paused` means that no caller is waiting for the copy.
- **Writes.** A write is queued at most once, and only for the main worker. From then on its only
  refusal is `unknown`.
- **Queues.** A job leaves its worker's queue when it's sent, or when its request ends. A write that
  times out after it was sent keeps its tables. When a worker leaves, no request in its queues is
  left waiting for it. That the queues list the right requests at all times is only tested.
- **Previews.** A preview changes nothing. Its shares add up to the reads that were counted, and
  leave none on a copy in the plan. A read is left to the main worker only if no copy that would be
  serving was noted as fresh enough in time, and always then. All that it gains counts as moved. An
  estimate loses no read, and only counts one as another that really came. That it favors no copy is
  only tested. Counting the reads, noting those copies, the rest of the summary line and **that the
  shares are even** are only tested.
- **Memory.** A request or a handover gets `full` only if it needs a new mark, and such a handover
  saves nothing. It's only tested that `full` comes when it should, and which results are dropped.
  So is **that known callers and previews have enough memory.**

Checked each time, as the relay runs:
- A request or a handover starts only if no other of its caller's is running on one of its tables.
- A read's answer is shown only if it's fresh enough for every table in the request, as things stood
  when the read was last routed. One from the past is asked for again elsewhere. It's proved that
  this check is right and can't be skipped. That it uses the very need that the job carried is only
  tested.

The rest is only tested, on a simulated network and disk, against plain models, and on real sockets.
That includes sign-in, who gets a connection, apps that hang up, the length of waits and their
defaults, sharing the load, and surviving a full disk.

test/run.py fills a relay that has 64 MB, and checks that six known callers at a time carry on with
the largest requests and results, before and after a restart. It also checks that a full relay still
keeps 1,024 stretches and takes a handover that adds no mark, that it restarts after handovers have
filled it, and that apps can't crowd out the workers, by taking every connection or by leaving their
results unread. test/restarts.py fills the marks and moves them all on. It then checks that the
relay starts with the same limit, and serves at the lowest one that it starts with, even with 1,024
stretches. slow/large_memory.py repeats the last of each script's checks above, with 192 MB and 512
MB.

test/connections.py lets apps, administrators and workers come and go, and hangs up on requests at
each of their waits, and on 500 of the largest writes. test/previews.py checks that callers,
previews and the largest results are served while 20 or so copies lag, with full marks and near the
lowest limit that the relay starts with. slow/many_copies.py does that for over a minute, and with
512 MB.
