#!/usr/bin/env python3
"""Checks that the built relay serves its callers and previews while many copies lag.

The test runner starts this in an empty folder, and sets PROGRAM and PORT.
"""
import asyncio
import random
import re
import time

from restarts import cluster, fill, longest_names
from run import MAX_ANSWER, Connection, Worker, long_name, open_app, run, start_relay, token


class Replica(Worker):
    """The log grows by one each millisecond. A copy reports at random, from up to 100 behind."""

    def __init__(self, name, draw):
        super().__init__(name)
        self.draw, self.reached = draw, int(time.monotonic() * 1_000) - 100

    def position(self):
        return int(time.monotonic() * 1_000) if self.name == "main" else self.reached

    async def report(self):
        while True:
            await asyncio.sleep(self.draw.uniform(0, 0.1))
            behind = self.draw.randrange(101)
            self.reached = max(self.reached, int(time.monotonic() * 1_000) - behind)
            self.connection.send(f"AT {self.position()}")


async def preview(admin, plan):
    """Checks that a preview adds up, and returns `before` for each copy."""
    reply = await admin.ask(f"PREVIEW {plan}")
    assert reply.startswith("OK "), reply
    summary, *workers = [
        {key: int(value) for key, value in re.findall(r"(\w+)=(\d+)", await admin.receive())}
        for _ in range(int(reply[3:]))
    ]
    for side in ["before", "after"]:
        assert sum(worker[side] for worker in workers) == summary["reads"], (summary, workers)
    return [worker["before"] for worker in workers[1:]]


async def send_requests(app, draw, finish):
    while time.monotonic() < finish:
        verb = "WRITE" if draw.randrange(20) == 0 else "READ"
        reply = await app.ask(f"{verb} user-{draw.randrange(200)} t q")
        assert reply.startswith("OK "), reply


async def check_lagging_copies(name_size, is_full, seconds):
    """There are nine previews. Once they cover a minute, the copies' shares have to be alike."""
    draw = random.Random(0)
    copies = [f"replica-eu-west-{number:02}".ljust(name_size, "x") for number in range(20)]
    relay = start_relay(["main"] + copies, STET_MEMORY="128M", DATA=f"lagging-{is_full}")
    try:
        workers = [await Replica(name, draw).join() for name in ["main"] + copies]
        admin = await Connection.open(f"ADMIN {token('admin')}")
        if is_full:
            app = await open_app()
            for number in range(200):
                assert (await app.ask(f"READ user-{number} t q")).startswith("OK ")
            await app.close()
            await fill(longest_names)

        async def send_previews():
            for step in range(1, 10):
                await asyncio.sleep(seconds / 9)
                shares = await preview(admin, copies[0])
                average = sum(shares) / len(shares)
                if step * seconds / 9 >= 60:
                    assert all(abs(share - average) <= average / 4 for share in shares), shares

        apps, finish = [await open_app() for _ in range(8)], time.monotonic() + seconds
        await asyncio.gather(send_previews(), *(send_requests(app, draw, finish) for app in apps))
        for worker in workers:
            worker.stop()
    finally:
        relay.kill()
        relay.wait()


async def check_any_load(seed, megabytes, wait, seconds):
    """Whatever the copies do, keeping track of them fails no request, however little room there is.

    The marks are filled first, and then the relay is given the lowest limit that it starts with.
    """
    draw, data = random.Random(seed), f"any-load-{seed}"
    async with cluster(data, megabytes, at=100):
        known = [each.split(",")[0] for each in await fill(longest_names)]
    too_low, enough = 8, megabytes
    while enough - too_low > 1:
        middle = (too_low + enough) // 2
        async with cluster(data, middle, at=100) as workers:
            too_low, enough = (too_low, middle) if workers else (middle, enough)

    # The copies take all of the connections but six apps' and the two that are spare.
    copies = [long_name(number) for number in range(enough // 4 - 9)]
    for_connections = (len(copies) + 16) // 32  # as README.md advises
    settings = {"STET_MEMORY": f"{enough + for_connections}M", "DATA": data}
    relay = start_relay(["main"] + copies, options=[f"--wait={wait}"], **settings)
    try:
        workers = [await Worker(name, at=100).join() for name in ["main"] + copies]
        admin = await Connection.open(f"ADMIN {token('admin')}")

        async def run_app(app, finish):
            while time.monotonic() < finish:
                for worker in draw.sample(workers[2:], 2):  # The first copy is always fresh.
                    worker.connection.send(f"AT {draw.choice([draw.randrange(100), 100])}")
                reply = await app.ask(f"READ {draw.choice(known)} q")
                assert reply.startswith("OK "), reply

        apps = [await open_app() for _ in range(6)]
        for _ in range(4):
            await asyncio.gather(*(run_app(app, time.monotonic() + seconds / 4) for app in apps))
            await preview(admin, ",".join(draw.sample(copies, 2)))
            for verb in ["READ", "WRITE"]:
                reply = await apps[0].ask(f"{verb} {known[0]} fill {MAX_ANSWER}")
                assert reply.startswith("OK ") and len(reply) > MAX_ANSWER - 256, reply[:64]
        for worker in workers:
            worker.stop()
    finally:
        relay.kill()
        relay.wait()


def main():
    # Longer names run short of memory sooner. slow/many_copies.py has the full length.
    for is_full in [False, True]:
        run(check_lagging_copies(name_size=128, is_full=is_full, seconds=9))
    run(check_any_load(seed=0, megabytes=128, wait="100ms", seconds=6))
    run(check_any_load(seed=1, megabytes=64, wait="1h", seconds=6))


if __name__ == "__main__":
    main()
