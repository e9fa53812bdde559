#!/usr/bin/env python3
"""Checks who gets the built relay's connections, and that an app which hangs up gives its own back.

The test runner starts this in an empty folder, and sets PROGRAM and PORT.
"""
import asyncio
import contextlib
import socket
import struct

from run import Connection, Worker, open_all_apps, open_app, run, start_relay, token


@contextlib.contextmanager
def running_relay(data, **settings):
    options = ["--wait=1s", "--silence=1h"]
    relay = start_relay(options=options, DATA=data, **{"STET_MEMORY": "64M"} | settings)
    try:
        yield
    finally:
        relay.kill()
        relay.wait()


async def join(name, position):
    """Returns the connection of a worker that answers nothing by itself."""
    return await Connection.open(f"WORKER {token(name)} {position}")


async def expect_job(worker, expected):
    """Checks a worker's next job, whose id is left out, and returns the id."""
    verb, job_id, rest = (await worker.receive()).split(" ", 2)
    assert f"{verb} {rest}" == expected, (verb, rest)
    return job_id


def close(app):
    app.writer.close()


def reset(app):
    linger = struct.pack("ii", 1, 0)
    app.writer.get_extra_info("socket").setsockopt(socket.SOL_SOCKET, socket.SO_LINGER, linger)
    app.writer.transport.abort()


def close_sending_side(app):
    app.writer.write_eof()


async def check_locked_table(hang_up):
    with running_relay(f"locked-{hang_up.__name__}"):
        main, east, ids = await join("main", 200), await Worker("east", at=200).join(), []
        for number in range(11):
            app = await open_app()
            app.send(f"WRITE user-{number} orders w")
            ids.append(await expect_job(main, "WRITE 0 w"))
            await asyncio.sleep(0.5)
            hang_up(app)

        app = await open_app()
        assert await app.ask("READ bo users q") == "OK east 200 q"
        await app.close()
        await asyncio.sleep(2)
        apps = await open_all_apps()
        assert len(apps) == 11

        apps[0].send("READ user-0 orders q")
        job = asyncio.create_task(expect_job(main, "READ 0 q"))
        await asyncio.sleep(1.5)
        assert not job.done() and east.jobs == 1
        main.send(f"ANSWER {ids[0]} 201 done")
        main.send(f"ANSWER {await job} 201 rows")
        assert await apps[0].receive() == "OK main 201 rows"
        east.stop()


async def check_quick_answer():
    with running_relay("quick-answer"):
        east, app = await join("east", 200), await open_app()
        app.send("READ bo users q")
        close_sending_side(app)
        job_id = await expect_job(east, "READ 0 q")
        await asyncio.sleep(0.2)
        east.send(f"ANSWER {job_id} 200 rows")
        assert await app.reader.read() == b"OK east 200 rows\n"


def main():
    for hang_up in [close, reset]:
        run(check_locked_table(hang_up))
    run(check_quick_answer())


if __name__ == "__main__":
    main()
