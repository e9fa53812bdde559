#!/usr/bin/env python3
"""Checks the built relay on real sockets: load, the largest lines, a kill and a shutdown.

The test runner starts this in an empty folder, and sets PROGRAM and PORT.
"""
import asyncio
import collections
import os
import subprocess
import time

PROGRAM, PORT = os.environ["PROGRAM"], int(os.environ["PORT"])
MAX_REQUEST, MAX_ANSWER = 64 << 10, 1 << 20
LAGS = {"main": 0, "east": 0.02, "west": 0.5}  # in seconds


def token(name):
    return f"{name}-token-0123456789"


def start_relay():
    tokens = {
        "APP_TOKENS": f"shop:{token('app')}",
        "ADMIN_TOKENS": f"dba:{token('admin')}",
        "WORKER_TOKENS": ",".join(f"{name}:{token(name)}" for name in LAGS),
    }
    command = [PROGRAM, "--listen", f"127.0.0.1:{PORT}"]
    relay = subprocess.Popen(command, env=os.environ | tokens, stdout=subprocess.PIPE)
    assert relay.stdout.readline().startswith(b"listening")
    return relay


class Connection:
    @classmethod
    async def open(cls, greeting):
        self = cls()
        self.reader, self.writer = await asyncio.open_connection("127.0.0.1", PORT, limit=4 << 20)
        assert await self.ask(greeting) == "OK"
        return self

    def send(self, line):
        self.writer.write(f"{line}\n".encode())

    async def receive(self):
        return (await self.reader.readline()).decode().rstrip("\n")

    async def ask(self, line):
        self.send(line)
        return await self.receive()


class Worker:
    """A pretend database, whose log grows by one each microsecond.

    It echoes each query, except that `fill N` gets a line of N bytes.
    """

    def __init__(self, name):
        self.name, self.jobs = name, 0

    def position(self):
        return int((time.monotonic() + 1 - LAGS[self.name]) * 1e6)

    async def join(self):
        self.connection = await Connection.open(f"WORKER {token(self.name)} {self.position()}")
        self.tasks = [asyncio.create_task(self.report()), asyncio.create_task(self.serve())]
        return self

    async def report(self):
        while True:
            await asyncio.sleep(0.01)
            self.connection.send(f"AT {self.position()}")

    async def serve(self):
        while line := await self.connection.receive():
            _, job_id, _, query = line.split(" ", 3)
            self.jobs += 1
            start = f"ANSWER {job_id} {self.position()} "
            is_fill = query.startswith("fill ")
            self.connection.send(start.ljust(int(query[5:]), "x") if is_fill else start + query)

    def stop(self):
        for task in self.tasks:
            task.cancel()
        self.connection.writer.close()


async def open_app():
    return await Connection.open(f"APP {token('app')}")


async def run_load(seen, connections, requests):
    """Two connections share each caller. `seen` has the latest point for each caller and table."""
    served = collections.Counter()

    async def run_app(index):
        app, caller = await open_app(), f"user-{index // 2}"
        for step in range(requests):
            verb = "WRITE" if (index + step) % 10 == 0 else "READ"
            tables = ["orders", "users", "stock", "orders,users"][(index + step) % 4]
            keys = [(caller, table) for table in tables.split(",")]
            needed = max(seen[key] for key in keys)
            reply = await app.ask(f"{verb} {caller} {tables} q-{index}-{step}")
            assert reply.startswith("OK "), reply

            _, worker, position, body = reply.split()
            assert body == f"q-{index}-{step}" and int(position) >= needed, reply
            assert verb == "READ" or worker == "main"
            seen.update({key: max(seen[key], int(position)) for key in keys})
            served[worker] += 1
        app.writer.close()

    began = time.monotonic()
    await asyncio.gather(*(run_app(index) for index in range(connections)))
    print(f"{dict(served)} in {time.monotonic() - began:.1f} s")
    return served


async def check_pause_under_load(seen, east):
    admin = await Connection.open(f"ADMIN {token('admin')}")
    load = asyncio.create_task(run_load(seen, connections=200, requests=20))
    while east.jobs < 100 and not load.done():
        await asyncio.sleep(0.01)
    while await admin.ask("PAUSE east") != "OK paused":
        await asyncio.sleep(0.01)

    jobs = east.jobs
    await load
    assert east.jobs == jobs


async def check_largest_lines():
    app = await open_app()
    caller, tables = "c" * 128, ",".join(f"{i:03}".ljust(128, "t") for i in range(256))
    for verb in ["WRITE", "READ"]:
        start = f"{verb} {caller} {tables} "
        query = "q" * (MAX_REQUEST - len(start))
        assert (await app.ask(start + query)).split()[3] == query

    apps = [await open_app() for _ in range(50)]
    replies = await asyncio.gather(
        *(each.ask(f"READ big-{i} t fill {MAX_ANSWER}") for i, each in enumerate(apps))
    )
    assert all(reply.startswith("OK ") and len(reply) > MAX_ANSWER - 64 for reply in replies)

    # A result that's too large fails its own request, and its worker carries on.
    assert await app.ask(f"READ big t fill {MAX_ANSWER + 1}") == "ERR too_large"
    assert await app.ask(f"WRITE big t fill {8 * MAX_ANSWER}") == "ERR unknown"
    assert (await app.ask("READ big t q")).startswith("OK main ")
    assert await app.ask("READ big t ".ljust(MAX_REQUEST + 1, "q")) == "ERR too_long"


async def main():
    seen = collections.defaultdict(int)
    relay = start_relay()
    try:
        workers = {name: await Worker(name).join() for name in LAGS}
        await check_pause_under_load(seen, workers["east"])
        await check_largest_lines()

        for worker in workers.values():
            worker.stop()
        relay.kill()
        relay.wait()
        relay = start_relay()
        workers = {name: await Worker(name).join() for name in LAGS}
        served = await run_load(seen, connections=200, requests=5)
        assert served["east"] == 0

        relay.terminate()
        assert await asyncio.to_thread(relay.wait, 20) == 0
    finally:
        relay.kill()


asyncio.run(asyncio.wait_for(main(), 100))
