#!/usr/bin/env python3
"""Checks who gets the built relay's connections, and that an app which hangs up gives its own back.

The test runner starts this in an empty folder, and sets PROGRAM and PORT.
"""
import asyncio
import contextlib
import itertools
import random
import socket
import struct

from restarts import fill, longest_names
from run import (
    LAGS, MAX_REQUEST, PORT, Connection, Worker, open_all_apps, open_app, run, start_relay, token,
)


@contextlib.contextmanager
def running_relay(data, wait="1s", **settings):
    options = [f"--wait={wait}", "--silence=1h"]
    relay = start_relay(options=options, DATA=data, **{"STET_MEMORY": "64M"} | settings)
    try:
        yield
    finally:
        relay.kill()
        relay.wait()


async def join(name, position):
    """Returns the connection of a worker that answers nothing by itself."""
    return await Connection.open(f"WORKER {token(name)} {position}")


async def expect_job(worker, expected):
    """Checks a worker's next job, whose id is left out, and returns the id."""
    verb, job_id, rest = (await worker.receive()).split(" ", 2)
    assert f"{verb} {rest}" == expected, (verb, rest)
    return job_id


def close(app):
    app.writer.close()


def reset(app):
    linger = struct.pack("ii", 1, 0)
    app.writer.get_extra_info("socket").setsockopt(socket.SOL_SOCKET, socket.SO_LINGER, linger)
    app.writer.transport.abort()


def close_sending_side(app):
    app.writer.write_eof()


async def check_locked_table(hang_up):
    with running_relay(f"locked-{hang_up.__name__}"):
        main, east, ids = await join("main", 200), await Worker("east", at=200).join(), []
        for number in range(11):
            app = await open_app()
            app.send(f"WRITE user-{number} orders w")
            ids.append(await expect_job(main, "WRITE 0 w"))
            await asyncio.sleep(0.5)
            hang_up(app)

        app = await open_app()
        assert await app.ask("READ bo users q") == "OK east 200 q"
        await app.close()
        await asyncio.sleep(2)
        apps = await open_all_apps()
        assert len(apps) == 11

        apps[0].send("READ user-0 orders q")
        job = asyncio.create_task(expect_job(main, "READ 0 q"))
        await asyncio.sleep(1.5)
        assert not job.done() and east.jobs == 1
        main.send(f"ANSWER {ids[0]} 201 done")
        main.send(f"ANSWER {await job} 201 rows")
        assert await apps[0].receive() == "OK main 201 rows"
        east.stop()


async def check_quick_answer():
    with running_relay("quick-answer"):
        east, app = await join("east", 200), await open_app()
        app.send("READ bo users q")
        close_sending_side(app)
        job_id = await expect_job(east, "READ 0 q")
        await asyncio.sleep(0.2)
        east.send(f"ANSWER {job_id} 200 rows")
        assert await app.reader.read() == b"OK east 200 rows\n"


async def check_every_wait(hang_up, delay):
    """Wherever a line is waiting when its app hangs up, it ends as a timeout would end it."""
    with running_relay(f"waits-{hang_up.__name__}-{delay}", wait="1h"):
        main, east, writer = await join("main", 200), await join("east", 150), await open_app()
        writer.send("WRITE ann fresh w")
        main.send(f"ANSWER {await expect_job(main, 'WRITE 0 w')} 201 done")
        assert await writer.receive() == "OK main 201 done"
        writer.send("WRITE ann locked w")
        locked_id = await expect_job(main, "WRITE 0 w")

        refusals = {
            "READ ann locked q": "busy",  # These four wait for their turns.
            "WRITE ann locked w": "busy",
            "HANDOVER ann bo locked": "busy",
            "HANDOVER bo ann locked": "busy",
            "READ ann fresh q": "timeout",  # It waits for a copy.
            "READ bo users sent": "timeout",
            "WRITE bo orders sent": "unknown",
        }
        apps = {line: await open_app() for line in refusals}
        for line, app in apps.items():
            app.send(f"{line}\nWRITE cy stock later")
        await expect_job(east, "READ 0 sent")
        await expect_job(main, "WRITE 0 sent")
        await asyncio.sleep(delay)
        for app in apps.values():
            hang_up(app)
        await asyncio.sleep(2)

        # The writer has stayed, so it keeps its connection, and gets its answer.
        others = await open_all_apps()
        assert len(others) == 10, len(others)
        if hang_up is close_sending_side:
            for line, app in apps.items():
                assert await app.reader.read() == f"ERR {refusals[line]}\n".encode(), line
        east.send("AT 202")
        main.send(f"ANSWER {locked_id} 202 done")
        assert await writer.receive() == "OK main 202 done"

        # Nothing else has been sent or handed over.
        writer.send("READ bo locked next")
        await expect_job(east, "READ 0 next")
        others[0].send("WRITE ann locked next")
        await expect_job(main, "WRITE 202 next")


async def check_writes_pile_up():
    """However many of the largest writes are given up, the workers and reads are still served."""
    with running_relay("pile-up", STET_MEMORY="256M"):
        main = await Worker("main", at=200).join()
        reader, *writers = await fill(longest_names)
        main.stop()
        await asyncio.sleep(0.5)
        main, east = await join("main", 200), await Worker("east", at=200).join()
        reading, ids, replies = await open_app(), [], []

        async def take_jobs():
            while line := await main.receive():
                ids.append(line.split()[1])

        async def give_up(caller_and_tables):
            app = await open_app()
            app.send(f"WRITE {caller_and_tables} ".ljust(MAX_REQUEST, "w"))
            close_sending_side(app)
            replies.append(await app.reader.read())
            close(app)

        taking = asyncio.create_task(take_jobs())
        for _ in range(10):
            await asyncio.gather(*(give_up(writers.pop()) for _ in range(50)))
            assert await reading.ask(f"READ {reader} q") == "OK east 200 q" and not taking.done()
        assert replies.count(b"ERR unknown\n") == len(ids) >= 50
        assert replies.count(b"ERR try_later\n") == 500 - len(ids)

        # Writes are taken again once the main worker has caught up.
        taking.cancel()
        for job_id in ids:
            main.send(f"ANSWER {job_id} 200 done")
        await asyncio.sleep(1)
        reading.send(f"WRITE {reader} w")
        main.send(f"ANSWER {await expect_job(main, 'WRITE 200 w')} 201 done")
        assert await reading.receive() == "OK main 201 done"
        east.stop()


async def expect_refusal(role):
    """Returns the connection, whose own side is still open."""
    reader, writer = await asyncio.open_connection("127.0.0.1", PORT)
    writer.write(f"{role.upper()} {token(role)}\n".encode())
    assert await reader.readline() == b"ERR try_later\n"
    assert await reader.read() == b""
    return writer


async def open_admins(count):
    return [await Connection.open(f"ADMIN {token('admin')}") for _ in range(count)]


async def check_third_administrator():
    with running_relay("third-administrator"):
        main, *copies = [await join(name, 200) for name in LAGS]
        apps, admins = [await open_app() for _ in range(11)], await open_admins(2)
        await main.close()
        refused = await expect_refusal("admin")

        main = await join("main", 200)
        apps[0].send("WRITE ann orders w")
        main.send(f"ANSWER {await expect_job(main, 'WRITE 0 w')} 201 done")
        assert await apps[0].receive() == "OK main 201 done"


async def check_many_administrators():
    with running_relay("many-administrators"):
        clients = [await open_app() for _ in range(5)] + await open_admins(8)
        refused = [await expect_refusal(role) for role in ["admin", "app"]]
        workers = [await join(name, 200) for name in LAGS]


async def check_any_crowd(seed):
    """Whoever comes and goes, a worker always gets in, and anyone else just if there's room."""
    draw = random.Random(seed)
    workers = ["main"] + [f"copy-{number}" for number in range(draw.randrange(8))]
    megabytes = draw.choice([64, 96, 128])
    max_clients = megabytes // 4 - len(workers)
    with running_relay(f"crowd-{seed}", workers=workers, STET_MEMORY=f"{megabytes}M"):
        present = []
        for _ in range(300):
            if present and draw.random() < 0.3:
                await present.pop(draw.randrange(len(present)))[1].close()
                continue

            names = [name for name, _ in present]
            name = draw.choice(["app"] * (1 + seed) + ["admin", draw.choice(workers)])
            if name in workers:
                if name not in names:
                    present.append((name, await join(name, 0)))
                continue

            has_room = names.count("app") + names.count("admin") < max_clients
            if name == "app":
                has_room = has_room and names.count("app") < max_clients - 2
            connection = await Connection.try_open(f"{name.upper()} {token(name)}")
            assert bool(connection) == has_room, (name, names)
            if connection:
                present.append((name, connection))


def main():
    run(check_third_administrator())
    run(check_many_administrators())
    for seed in range(8):
        run(check_any_crowd(seed))
    for hang_up in [close, reset]:
        run(check_locked_table(hang_up))
    run(check_quick_answer())
    run(check_writes_pile_up())
    for hang_up, delay in itertools.product([close, reset, close_sending_side], [0.1, 1.2]):
        run(check_every_wait(hang_up, delay))


if __name__ == "__main__":
    main()
