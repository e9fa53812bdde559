#!/usr/bin/env python3
"""Checks the built relay on real sockets: load, the largest lines, restarts and low memory.

The test runner starts this in an empty folder, and sets PROGRAM and PORT.
"""
import asyncio
import collections
import itertools
import os
import random
import resource
import subprocess
import time

PROGRAM, PORT = os.environ["PROGRAM"], int(os.environ["PORT"])
COMMAND = [PROGRAM, "--listen", f"127.0.0.1:{PORT}"]
MAX_REQUEST, MAX_SMALL_ANSWER, MAX_ANSWER = 64 << 10, 64 << 10, 1 << 20
LAGS = {"main": 0, "east": 0.02, "west": 0.5}  # in seconds


def token(name):
    return f"{name}-token-0123456789"


def long_name(number):
    return str(number).ljust(128, "x")


MOST_TABLES = ",".join(long_name(number) for number in range(256))


def tokens(workers):
    return {
        "APP_TOKENS": f"shop:{token('app')}",
        "ADMIN_TOKENS": f"dba:{token('admin')}",
        "WORKER_TOKENS": ",".join(f"{name}:{token(name)}" for name in workers),
    }


def start_relay(workers=LAGS, max_files=None, options=(), **settings):
    def limit_files():
        if max_files:
            resource.setrlimit(resource.RLIMIT_NOFILE, (max_files, max_files))

    relay = subprocess.Popen(
        [*COMMAND, *options],
        env=os.environ | tokens(workers) | settings,
        stdout=subprocess.PIPE,
        preexec_fn=limit_files,
    )
    assert relay.stdout.readline().startswith(b"listening")
    return relay


class Connection:
    @classmethod
    async def try_open(cls, greeting):
        """Returns None if the relay has no room for it."""
        self = cls()
        self.reader, self.writer = await asyncio.open_connection("127.0.0.1", PORT, limit=4 << 20)
        reply = await self.ask(greeting)
        assert reply in ["OK", "ERR try_later"], reply
        if reply == "OK":
            return self
        await self.close()
        return None

    @classmethod
    async def open(cls, greeting):
        self = await cls.try_open(greeting)
        assert self, f"no room for {greeting}"
        return self

    async def close(self):
        """Returns once the relay has closed its side too."""
        self.writer.write_eof()
        await self.reader.read()
        self.writer.close()

    def send(self, line):
        self.writer.write(f"{line}\n".encode())

    async def receive(self):
        return (await self.reader.readline()).decode().rstrip("\n")

    async def ask(self, line):
        self.send(line)
        return await self.receive()


class Worker:
    """A pretend database, whose log grows by one each microsecond.

    It echoes each query, except that `fill N` gets a line of N bytes. With `at`, it stays there.
    """

    def __init__(self, name, at=None):
        self.name, self.at, self.jobs, self.last_mark = name, at, 0, None

    def position(self):
        if self.at is not None:
            return self.at
        return int((time.monotonic() + 1 - LAGS.get(self.name, 0)) * 1e6)

    async def join(self):
        self.connection = await Connection.open(f"WORKER {token(self.name)} {self.position()}")
        self.tasks = [asyncio.create_task(self.report()), asyncio.create_task(self.serve())]
        return self

    async def report(self):
        while True:
            await asyncio.sleep(0.01)
            self.connection.send(f"AT {self.position()}")

    async def serve(self):
        while line := await self.connection.receive():
            _, job_id, mark, query = line.split(" ", 3)
            self.jobs, self.last_mark = self.jobs + 1, int(mark)
            start = f"ANSWER {job_id} {self.position()} "
            is_fill = query.startswith("fill ")
            self.connection.send(start.ljust(int(query[5:]), "x") if is_fill else start + query)

    def stop(self):
        for task in self.tasks:
            task.cancel()
        self.connection.writer.close()


async def open_app():
    return await Connection.open(f"APP {token('app')}")


async def open_all_apps():
    """Opens connections until the relay refuses one."""
    apps = []
    while app := await Connection.try_open(f"APP {token('app')}"):
        apps.append(app)
    return apps


async def run_load(seen, connections, requests):
    """Two connections share each caller. `seen` has the latest point for each caller and table."""
    served = collections.Counter()

    async def run_app(index):
        app, caller = await open_app(), f"user-{index // 2}"
        for step in range(requests):
            verb = "WRITE" if (index + step) % 10 == 0 else "READ"
            tables = ["orders", "users", "stock", "orders,users"][(index + step) % 4]
            keys = [(caller, table) for table in tables.split(",")]
            needed = max(seen[key] for key in keys)
            reply = await app.ask(f"{verb} {caller} {tables} q-{index}-{step}")
            assert reply.startswith("OK "), reply

            _, worker, position, body = reply.split()
            assert body == f"q-{index}-{step}" and int(position) >= needed, reply
            assert verb == "READ" or worker == "main"
            seen.update({key: max(seen[key], int(position)) for key in keys})
            served[worker] += 1
        app.writer.close()

    began = time.monotonic()
    await asyncio.gather(*(run_app(index) for index in range(connections)))
    print(f"{dict(served)} in {time.monotonic() - began:.1f} s")
    return served


async def check_pause_under_load(seen, east):
    admin = await Connection.open(f"ADMIN {token('admin')}")
    load = asyncio.create_task(run_load(seen, connections=200, requests=20))
    while east.jobs < 100 and not load.done():
        await asyncio.sleep(0.01)
    while await admin.ask("PAUSE east") != "OK paused":
        await asyncio.sleep(0.01)

    jobs = east.jobs
    await load
    assert east.jobs == jobs


async def check_largest_lines():
    app = await open_app()
    for verb in ["WRITE", "READ"]:
        start = f"{verb} {long_name(0)} {MOST_TABLES} "
        query = "q" * (MAX_REQUEST - len(start))
        assert (await app.ask(start + query)).split()[3] == query

    apps = [await open_app() for _ in range(50)]
    replies = await asyncio.gather(
        *(each.ask(f"READ big-{i} t fill {MAX_ANSWER}") for i, each in enumerate(apps))
    )
    assert all(reply.startswith("OK ") and len(reply) > MAX_ANSWER - 64 for reply in replies)

    # A result that's too large fails its own request, and its worker carries on.
    assert await app.ask(f"READ big t fill {MAX_ANSWER + 1}") == "ERR too_large"
    assert await app.ask(f"WRITE big t fill {8 * MAX_ANSWER}") == "ERR unknown"
    assert (await app.ask("READ big t q")).startswith("OK main ")
    assert await app.ask("READ big t ".ljust(MAX_REQUEST + 1, "q")) == "ERR too_long"


async def fill_memory(app):
    """Adds marks until new callers and new tables are all refused.

    Memory use wavers near the limit, so one refusal needn't be followed by another.
    """
    refusals = 0
    for number in range(4_000):
        requests = [
            f"WRITE {long_name(number)} {MOST_TABLES} q",
            f"WRITE {long_name(0)} {long_name(0)},new-{number} q",
            f"READ stranger-{number} orders q",
        ]
        replies = [await app.ask(request) for request in requests]
        assert all(reply.startswith("OK ") or reply == "ERR full" for reply in replies), replies
        assert number > 100 or "ERR full" not in replies
        refusals = refusals + 1 if replies == ["ERR full"] * 3 else 0
        if refusals == 100:
            return
    raise AssertionError("memory never ran short")


async def check_known_callers(apps):
    """Each app takes one of fill_memory's callers. A worker that's dropped stays away."""

    async def carry_on(number, app):
        start = f"{long_name(number)} {MOST_TABLES}"
        written = await app.ask(f"WRITE {start} q")
        assert written.startswith("OK main "), written
        read = await app.ask(f"READ {start} fill {MAX_ANSWER}")
        assert read.startswith("OK ") and len(read) > MAX_ANSWER - 64, read[:64]
        assert int(read.split()[2]) >= int(written.split()[2])

    for _ in range(3):
        await asyncio.gather(*(carry_on(number, app) for number, app in enumerate(apps)))

    admin = await Connection.open(f"ADMIN {token('admin')}")
    assert await admin.ask("PAUSE west") == "OK paused"
    assert await admin.ask("RESUME west") == "OK serving"
    assert await admin.ask("STATUS") == "OK 3"
    for name in LAGS:
        assert (await admin.receive()).startswith(f"{name} serving ")


async def check_slow_apps(apps):
    """All but one of the apps ask for the largest results, and don't read them for a while."""
    quick, *slow = apps
    for number, app in enumerate(slow, 1):
        app.writer.transport.pause_reading()
        for _ in range(8):
            app.send(f"READ {long_name(number)} {long_name(0)} fill {MAX_ANSWER}")

    await asyncio.sleep(1)
    written = await quick.ask(f"WRITE {long_name(0)} {long_name(0)} q")
    assert written.startswith("OK main "), written

    for app in slow:
        app.writer.transport.resume_reading()
        for _ in range(8):
            read = await app.receive()
            assert len(read) > MAX_ANSWER - 64 or read == "ERR try_later", read


async def check_low_memory():
    for is_restart in [False, True]:
        relay = start_relay(STET_MEMORY="64M", DATA="low-memory")
        try:
            workers = [await Worker(name).join() for name in LAGS]
            apps = [await open_app() for _ in range(6)]
            if not is_restart:
                await fill_memory(apps[0])

            await check_known_callers(apps)
            await check_slow_apps(apps + await open_all_apps())
            await check_known_callers(apps)
            for worker in workers:
                worker.stop()
        finally:
            relay.kill()
            relay.wait()


async def wait_until_stalled(workers):
    jobs = None
    while jobs != (jobs := sum(worker.jobs for worker in workers)):
        await asyncio.sleep(0.3)


async def check_any_results(seed, copies, memory):
    """With the marks full, a large result may fail its own request, and nothing else ever fails."""
    draw = random.Random(seed)
    names = ["main"] + [f"copy-{number}" for number in range(copies)]

    async def run_app(number, app):
        sizes = [100, MAX_SMALL_ANSWER, draw.randrange(100, MAX_ANSWER)] + [MAX_ANSWER] * 12
        requests = [(draw.choice(["READ", "WRITE"]), draw.choice(sizes)) for _ in range(12)]
        app.writer.transport.pause_reading()
        for verb, size in requests:
            app.send(f"{verb} {long_name(number)} {long_name(0)} fill {size}")
        if number > 0:
            await wait_until_stalled(workers)

        app.writer.transport.resume_reading()
        for verb, size in requests:
            reply = await app.receive()
            is_whole = reply.startswith("OK ") and len(reply) > size - 64
            refusal = "ERR try_later" if verb == "READ" else "ERR unknown"
            assert is_whole or (size > MAX_SMALL_ANSWER and reply == refusal), reply[:64]

    relay = start_relay(names, STET_MEMORY=memory, DATA=f"results-{seed}")
    try:
        workers = [await Worker(name).join() for name in names]
        apps = await open_all_apps()
        await fill_memory(apps[0])
        await asyncio.gather(*(run_app(number, app) for number, app in enumerate(apps)))

        admin = await Connection.open(f"ADMIN {token('admin')}")
        assert await admin.ask("STATUS") == f"OK {len(names)}"
        for _ in names:
            assert " serving " in await admin.receive()

        # The room comes back once the results have been read.
        read = await apps[0].ask(f"READ {long_name(0)} {long_name(0)} fill {MAX_ANSWER}")
        assert len(read) > MAX_ANSWER - 64, read
        for worker in workers:
            worker.stop()
    finally:
        relay.kill()
        relay.wait()


async def check_long_wait():
    """Following reads for previews leaves room for new callers, and loses count of none."""
    names = ["main"] + [long_name(number) for number in range(7)]
    relay = start_relay(names, options=["--wait=1h"], STET_MEMORY="64M", DATA="long-wait")
    try:
        workers = [await Worker(name, at=0).join() for name in names]  # No mark is saved at 0.

        async def run_app(app):
            for number in range(5_000):
                reply = await app.ask(f"READ user-{number} orders q")
                assert reply.startswith("OK "), reply

        await asyncio.gather(*[run_app(await open_app()) for _ in range(6)])
        admin = await Connection.open(f"ADMIN {token('admin')}")
        await admin.ask(f"PREVIEW {names[1]}")
        assert (await admin.receive()).startswith("reads=30000 ")
        for worker in workers:
            worker.stop()
    finally:
        relay.kill()
        relay.wait()


async def list_stretches():
    admin = await Connection.open(f"ADMIN {token('admin')}")
    count = int((await admin.ask("TABLES")).removeprefix("OK "))
    lines = [await admin.receive() for _ in range(count)]
    await admin.close()
    return lines


async def wait_until_read(worker):
    """Returns once the relay has read all that a worker has sent, and dropped nobody."""
    admin = await Connection.open(f"ADMIN {token('admin')}")
    for position in [worker.at - 1, worker.at]:
        worker.at, lines = position, []  # Its next heartbeat comes after the rest.
        while not any(f"{worker.name} serving position={position} " in line for line in lines):
            count = int((await admin.ask("STATUS")).removeprefix("OK "))
            lines = [await admin.receive() for _ in range(count)]
            assert not any(line.endswith(" offline") for line in lines), lines
    await admin.close()


def report_long_names(worker, count, start, end):
    names = [long_name(number) for number in range(count)]
    for first in range(0, count, 256):
        worker.connection.send(f"QUIET {start} {end} {','.join(names[first:first + 256])}")
    return names


async def check_reports_when_full():
    options = ["--wait=1s", "--silence=1h"]
    relay = start_relay(["main", "east"], options=options, STET_MEMORY="64M", DATA="reports")
    try:
        main, app = await Worker("main", at=200).join(), await open_app()
        assert await app.ask("READ ann orders,products q") == "OK main 200 q"
        main.stop()
        await asyncio.sleep(2)
        east = await Worker("east", at=150).join()

        too_many = ",".join(f"t{number}" for number in range(257))
        for report in ["200 100 products", "100 200", "100 200 products,", f"100 200 {too_many}"]:
            connection = await Connection.open(f"WORKER {token('main')} 200")
            assert await connection.ask(f"QUIET {report}") == "ERR bad"
            assert await connection.reader.read() == b""
            assert await list_stretches() == []

        main = await Worker("main", at=200).join()
        for number in itertools.count():
            reply = await app.ask(f"READ {long_name(number)} {MOST_TABLES} q")
            if reply == "ERR full":
                break
            assert reply.startswith("OK "), reply

        names = report_long_names(main, 1_023, 100, 150)
        main.connection.send("QUIET 100 150 products,orders")
        main.connection.send("QUIET 150 200 orders,products")
        await wait_until_read(main)
        expected = [f"{name} from=100 to=150" for name in sorted(names)]
        assert await list_stretches() == expected + ["products from=100 to=200"]
        assert await app.ask("READ ann products q") == "OK east 150 q"
        assert east.last_mark == 100

        # The longest line that a worker may send, with the most work for each name.
        start = "QUIET 50 100 products," + ",".join(f"{number:02x}" for number in range(255))
        main.connection.send(start + ",fe" * ((MAX_ANSWER - len(start)) // 3))
        await wait_until_read(main)
        assert await list_stretches() == expected + ["products from=50 to=200"]
        for worker in [main, east]:
            worker.stop()
    finally:
        relay.kill()
        relay.wait()


async def check_handovers_when_full():
    options = ["--wait=1s", "--silence=1h"]
    relay = start_relay(["main", "east"], options=options, STET_MEMORY="64M", DATA="handovers")
    try:
        main, east = await Worker("main", at=201).join(), await Worker("east", at=150).join()
        app = await open_app()
        assert await app.ask("WRITE guest baskets q") == "OK main 201 q"
        assert await app.ask("READ ann baskets q") == "OK east 150 q"
        await fill_memory(app)

        assert await app.ask("HANDOVER guest bo baskets") == "ERR full"
        assert await app.ask("HANDOVER nobody bo baskets") == "OK"
        assert await app.ask("HANDOVER guest ann baskets,stock") == "OK"
        assert await app.ask("HANDOVER guest ann baskets") == "OK"
        began = time.monotonic()
        assert await app.ask("READ ann baskets q") == "OK main 201 q"
        assert time.monotonic() - began > 0.9 and main.last_mark == 201

        # The largest handover moves 256 marks, and none if it would also add one.
        main.at, first, second = 202, long_name(0), long_name(1)
        assert await app.ask(f"WRITE {first} {MOST_TABLES} q") == "OK main 202 q"
        assert await app.ask(f"HANDOVER {first} {second} {long_name(255)},new-0") == "ERR full"
        assert await app.ask(f"WRITE {second} {long_name(255)} q") == "OK main 202 q"
        assert main.last_mark == 201
        assert await app.ask(f"HANDOVER {first} {second} {MOST_TABLES}") == "OK"
        assert await app.ask(f"WRITE {second} {long_name(254)} q") == "OK main 202 q"
        assert main.last_mark == 202
        for worker in [main, east]:
            worker.stop()
    finally:
        relay.kill()
        relay.wait()


async def check_filling_by_handovers():
    """Marks that handovers alone have filled leave room to restart, and none of them is lost."""
    known = []

    async def hand_over_until_full(app, numbers):
        for number in numbers:
            reply = await app.ask(f"HANDOVER guest {long_name(number)} {MOST_TABLES}")
            if reply == "ERR full":
                return
            assert reply == "OK", reply
            known.append(long_name(number))

    for is_restart in [False, True]:
        relay = start_relay(["main"], STET_MEMORY="64M", DATA="filled-by-handovers")
        try:
            main, apps = await Worker("main", at=201).join(), await open_all_apps()
            if is_restart:
                for caller in known:
                    assert await apps[0].ask(f"READ {caller} {long_name(255)} q") == "OK main 201 q"
                    assert main.last_mark == 201
            else:
                assert await apps[0].ask(f"WRITE guest {MOST_TABLES} q") == "OK main 201 q"
                numbers = itertools.count()
                await asyncio.gather(*(hand_over_until_full(app, numbers) for app in apps))
                assert len(known) > 100
            main.stop()
        finally:
            relay.kill()
            relay.wait()


async def check_full_pool():
    relay = start_relay(STET_MEMORY="64M", DATA="full-pool")
    try:
        apps = await open_all_apps()
        assert len(apps) == 11
        workers = [await Worker(name).join() for name in LAGS]
        admin = await Connection.open(f"ADMIN {token('admin')}")
        assert await admin.ask("PAUSE east") == "OK paused"
        assert (await apps[0].ask("WRITE ann orders q")).startswith("OK main ")
        for worker in workers:
            worker.stop()
    finally:
        relay.kill()
        relay.wait()


def check_no_room_for_apps():
    """It refuses to start, rather than turn every app away."""
    workers = ["main"] + [f"copy-{number}" for number in range(13)]
    settings = os.environ | tokens(workers) | {"STET_MEMORY": "64M"}
    ended = subprocess.run(COMMAND, env=settings, capture_output=True, timeout=10)
    assert ended.returncode == 2 and b"no room for apps" in ended.stderr, ended
    assert b"STET_MEMORY" in ended.stderr, ended


async def check_comings_and_goings(seed):
    """However many connections the apps take, each worker and an administrator can have one."""
    draw = random.Random(seed)
    workers = ["main"] + [f"copy-{number}" for number in range(draw.randrange(8))]
    limit = draw.choice([{"STET_MEMORY": "64M"}, {"STET_MEMORY": "128M"}, {"max_files": 128}])
    greetings = [f"WORKER {token(name)} 0" for name in workers] + [f"ADMIN {token('admin')}"]
    relay = start_relay(workers, DATA=f"comings-{seed}", **limit)
    try:
        apps, others = await open_all_apps(), {}
        assert len(apps) >= 6
        for _ in range(40):
            greeting = draw.choice(greetings)
            if greeting in others:
                await others.pop(greeting).close()
            else:
                others[greeting] = await Connection.open(greeting)

            # An app that hangs up makes room for another.
            await apps.pop(draw.randrange(len(apps))).close()
            apps += [await open_app()] + await open_all_apps()
    finally:
        relay.kill()
        relay.wait()


async def check_load_and_restart():
    seen = collections.defaultdict(int)
    relay = start_relay()
    try:
        workers = {name: await Worker(name).join() for name in LAGS}
        await check_pause_under_load(seen, workers["east"])
        await check_largest_lines()

        for worker in workers.values():
            worker.stop()
        relay.kill()
        relay.wait()
        relay = start_relay()
        workers = {name: await Worker(name).join() for name in LAGS}
        served = await run_load(seen, connections=200, requests=5)
        assert served["east"] == 0

        relay.terminate()
        assert await asyncio.to_thread(relay.wait, 20) == 0
    finally:
        relay.kill()


def run(check, seconds=100):
    asyncio.run(asyncio.wait_for(check, seconds))


def main():
    run(check_load_and_restart())
    run(check_low_memory())
    run(check_any_results(seed=0, copies=0, memory="64M"))
    run(check_any_results(seed=2, copies=6, memory="64M"))
    run(check_long_wait())
    run(check_reports_when_full())
    run(check_handovers_when_full())
    run(check_filling_by_handovers())
    run(check_full_pool())
    check_no_room_for_apps()
    for seed in range(8):
        run(check_comings_and_goings(seed))


if __name__ == "__main__":
    main()
