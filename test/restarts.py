#!/usr/bin/env python3
"""Fills the built relay with marks, and restarts it with the same memory or with less.

The test runner starts this in an empty folder, and sets PROGRAM and PORT.
"""
import asyncio
import contextlib
import itertools
import os
import subprocess

from run import COMMAND, LAGS, MOST_TABLES, Worker, long_name, open_app, run, tokens


@contextlib.asynccontextmanager
async def cluster(data, megabytes, at):
    """Yields a relay's workers, all at one position, or None if it rightly says that it won't start."""
    settings = os.environ | tokens(LAGS) | {"DATA": data, "STET_MEMORY": f"{megabytes}M"}
    with open(f"{data}.log", "w+") as log:
        relay = subprocess.Popen(COMMAND, env=settings, stdout=subprocess.PIPE, stderr=log)
        workers = []
        try:
            if relay.stdout.readline().startswith(b"listening"):
                print(f"{data} is listening with {megabytes}M")
                for name in LAGS:
                    workers.append(await asyncio.wait_for(Worker(name, at).join(), 20))
                yield workers
            else:
                assert relay.wait() == 2 and relay.stdout.read() == b""
                log.seek(0)
                assert "STET_MEMORY" in log.readlines()[-1]
                yield None
        finally:
            for worker in workers:
                worker.stop()
            relay.kill()
            relay.wait()


async def fill(caller_and_tables):
    """New callers read, eight at a time, until they're refused. Returns those that got a mark."""
    numbers, known = itertools.count(), []

    async def run_app(app):
        for number in numbers:
            reply = await app.ask(f"READ {caller_and_tables(number)} q")
            if reply == "ERR full":
                return await app.close()
            assert reply.startswith("OK "), reply
            known.append(caller_and_tables(number))

    await asyncio.gather(*[run_app(await open_app()) for _ in range(8)])
    return known


def longest_names(number):
    return f"{long_name(number)} {MOST_TABLES}"


async def check_mark(workers, caller_and_tables, mark):
    app = await open_app()
    reply = await app.ask(f"READ {caller_and_tables} q")
    assert reply.startswith("OK "), reply
    assert [worker.last_mark for worker in workers if worker.name == reply.split()[1]] == [mark]
    await app.close()


async def check_less_memory():
    async with cluster("less", 160, at=100):
        await fill(longest_names)
    for megabytes in [96, 64]:
        async with cluster("less", megabytes, at=100) as workers:
            assert not workers
    async with cluster("less", 160, at=100) as workers:
        await check_mark(workers, longest_names(0), 100)


def main():
    run(check_less_memory())


if __name__ == "__main__":
    main()
