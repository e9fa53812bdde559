#!/usr/bin/env python3
"""Fills the built relay with marks, and restarts it with the same memory or with less.

The test runner starts this in an empty folder, and sets PROGRAM and PORT.
"""
import asyncio
import contextlib
import itertools
import os
import random
import subprocess

from run import (
    COMMAND, LAGS, MAX_ANSWER, MOST_TABLES, Connection, Worker, list_stretches, long_name, open_app,
    report_long_names, run, token, tokens, wait_until_read,
)


@contextlib.asynccontextmanager
async def cluster(data, megabytes, at):
    """Yields a relay's workers, all at one position, or None if it lacks the memory to start."""
    settings = os.environ | tokens(LAGS) | {"DATA": data, "STET_MEMORY": f"{megabytes}M"}
    with open(f"{data}.log", "w+") as log:
        relay = subprocess.Popen(COMMAND, env=settings, stdout=subprocess.PIPE, stderr=log)
        workers = []
        try:
            if relay.stdout.readline().startswith(b"listening"):
                print(f"{data} is listening with {megabytes}M")
                for name in LAGS:
                    workers.append(await asyncio.wait_for(Worker(name, at).join(), 20))
                yield workers
            else:
                assert relay.wait() == 2 and relay.stdout.read() == b""
                log.seek(0)
                messages = [line for line in log if not line.startswith(" ")]  # not the call stack
                assert "STET_MEMORY" in messages[-1], messages
                yield None
        finally:
            for worker in workers:
                worker.stop()
            relay.kill()
            relay.wait()


async def fill(caller_and_tables):
    """New callers read, eight at a time, until they're refused. Returns those that got a mark."""
    numbers, known = itertools.count(), []

    async def run_app(app):
        for number in numbers:
            reply = await app.ask(f"READ {caller_and_tables(number)} q")
            if reply == "ERR full":
                return await app.close()
            assert reply.startswith("OK "), reply
            known.append(caller_and_tables(number))

    await asyncio.gather(*[run_app(await open_app()) for _ in range(8)])
    return known


def longest_names(number):
    return f"{long_name(number)} {MOST_TABLES}"


async def check_mark(workers, caller_and_tables, mark):
    app = await open_app()
    reply = await app.ask(f"READ {caller_and_tables} q")
    assert reply.startswith("OK "), reply
    assert [worker.last_mark for worker in workers if worker.name == reply.split()[1]] == [mark]
    await app.close()


async def check_less_memory():
    async with cluster("less", 160, at=100):
        await fill(longest_names)
    for megabytes in [96, 64]:
        async with cluster("less", megabytes, at=100) as workers:
            assert not workers
    async with cluster("less", 160, at=100) as workers:
        await check_mark(workers, longest_names(0), 100)


async def check_pause_when_full():
    async with cluster("pause", 64, at=100):
        await fill(longest_names)
        admin = await Connection.open(f"ADMIN {token('admin')}")
        assert await admin.ask("PAUSE east") == "OK paused"
    async with cluster("pause", 64, at=100):
        await fill(longest_names)
        admin = await Connection.open(f"ADMIN {token('admin')}")
        assert await admin.ask("STATUS") == f"OK {len(LAGS)}"
        assert "east paused position=100 lag=0 load=0" in [await admin.receive() for _ in LAGS]
        assert await admin.ask("RESUME east") == "OK serving"


def drawn_names(seed, name_size):
    """Each caller has the same 256 tables. Short names in no order are the hardest to pack."""
    draw = random.Random(seed)
    order = draw.sample(range(256), 256)
    tables = ",".join(f"{number:x}".ljust(name_size, "x") for number in order)
    step = draw.getrandbits(32) | 1
    return lambda number: f"{number * step % 2**32:x}".ljust(name_size, "x") + f" {tables}"


async def check_serves(workers, caller_and_tables, mark):
    """An administrator and a known caller are served, with every stretch and the largest result."""
    await check_mark(workers, caller_and_tables, mark)
    report_long_names(workers[0], 1_024, 0, mark)
    await wait_until_read(workers[0])
    assert len(await list_stretches()) == 1_024

    app = await open_app()
    for verb in ["WRITE", "READ"]:
        reply = await app.ask(f"{verb} {caller_and_tables} fill {MAX_ANSWER}")
        assert reply.startswith("OK ") and len(reply) > MAX_ANSWER - 64, reply[:64]

    admin = await Connection.open(f"ADMIN {token('admin')}")
    assert await admin.ask("PAUSE west") == "OK paused"
    assert await admin.ask("RESUME west") == "OK serving"
    assert await admin.ask("STATUS") == f"OK {len(LAGS)}"
    for _ in LAGS:
        assert " serving " in await admin.receive()


async def read_all(known):
    """Each known caller reads again, eight at a time."""
    callers = iter(known)

    async def run_app(app):
        for caller_and_tables in callers:
            reply = await app.ask(f"READ {caller_and_tables} q")
            assert reply.startswith("OK "), reply
        await app.close()

    await asyncio.gather(*[run_app(await open_app()) for _ in range(8)])


async def check_every_limit(seed, name_size, megabytes, last_position):
    """The limit that the marks grew under is enough. So is any other that the relay starts with.

    A longer position takes more memory, so every mark moves on from 100 before the restarts.
    """
    data = f"limits-{seed}"
    async with cluster(data, megabytes, at=100) as workers:
        known = await fill(drawn_names(seed, name_size))
        for worker in workers:
            worker.at = last_position
        await read_all(known)

    async def starts_with(limit):
        async with cluster(data, limit, at=last_position) as workers:
            if workers:
                await check_serves(workers, known[0], last_position)
            return bool(workers)

    # This closes in on the lowest limit that it starts with, where it has the least to spare.
    too_low, enough = 8, megabytes
    assert await starts_with(enough), "the limit that the marks grew under isn't enough"
    assert not await starts_with(too_low)
    while enough - too_low > 1:
        middle = (too_low + enough) // 2
        too_low, enough = (too_low, middle) if await starts_with(middle) else (middle, enough)
    assert await starts_with(megabytes)


def main():
    run(check_every_limit(seed=0, name_size=128, megabytes=64, last_position=2**64 - 1))
    run(check_every_limit(seed=1, name_size=16, megabytes=64, last_position=1_000_000))
    run(check_every_limit(seed=2, name_size=1, megabytes=64, last_position=1_000_000))
    run(check_less_memory())
    run(check_pause_when_full())


if __name__ == "__main__":
    main()
