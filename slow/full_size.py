#!/usr/bin/env python3
"""Runs the built server at sizes that take too long for test/. All of it takes half an hour.

Run it in an empty folder, with PROGRAM and PORT set as for test/. Name cases to run just those.
The first three are test/damage.py's and test/memory.py's own cases, with larger arguments.
"""
import datetime
import os
import sys
import time
from concurrent.futures import ThreadPoolExecutor
from pathlib import Path

sys.path.insert(0, str(Path(__file__).resolve().parent.parent / "test"))
import damage
import memory
from harness import BLOCK, MIB, NO_GRACE, Client, Server, data_size, date, listed, wait_until

GIB = 1024 * MIB


def damaged():
    for choice in [False, True]:
        damage.sending_it_again(None, 64 * MIB, 200 * MIB, is_emptied=choice)
        damage.carrying_on_regardless(None, 64 * MIB, 200 * MIB, choice, idle_seconds=120)


def backlog():
    memory.importing_a_backlog("256M", 2 * GIB, nights=200)


def most_points():
    months = [datetime.date(1996 + n // 12, n % 12 + 1, 28) for n in range(270)]
    weeks = [datetime.date(2025, 12, 31) - datetime.timedelta(weeks=n) for n in range(310)]
    days = [datetime.date(2026, 1, 7) + datetime.timedelta(n) for n in range(366)]
    memory.long_histories("256M", 4096, months + weeks[::-1] + days)


def discarding():
    for is_killed in [False, True]:
        with Server(*NO_GRACE) as server:
            with Client() as client:
                client.ask(f"CREATE vm {GIB} {BLOCK} 7 0 0")
                client.begin("vm", 0)
                client.write(0, os.urandom(GIB))
                client.ask("MARK m")

            with Client() as client:
                client.ask(f"CREATE other {3 * GIB} {BLOCK} 7 0 0")
                client.seal_noise("other", 0, 0, 3 * GIB)
                client.ask("DISCARD vm")

            began = time.monotonic()
            if is_killed:
                server.restart(*NO_GRACE)
            wait_until(lambda: data_size() < 3100 * MIB, 120, "the room didn't come back")
            print(f"a discarded GiB came back in {time.monotonic() - began:.0f} s")


def busy_night():
    """Ann's grace periods end on time while Bob rewrites 1,000 volumes."""
    size = 12 * MIB

    def bobs_night(number, night):
        with Client("bob") as client:
            if night == 0:
                client.ask(f"CREATE v{number} {size} {BLOCK} 1 0 0")
            client.begin(f"v{number}", night)
            client.write(0, os.urandom(size))
            client.ask("SEAL")

    def restore_first_night(client, name):
        client.ask(f"CREATE {name} 2048 512 1 0 0")
        client.seal_noise(name, 0, 0, 2048)
        client.restore_disk(name, 0)
        return time.monotonic()

    with Server("--restore-grace", "5"), ThreadPoolExecutor(100) as pool, Client() as client:
        list(pool.map(bobs_night, range(1000), [0] * 1000))
        nights = [pool.submit(bobs_night, number, 1) for number in range(1000)]
        while not all(night.done() for night in nights):
            name = os.urandom(8).hex()
            restore_first_night(client, f"deleted-{name}")
            time.sleep(7)
            client.ask(f"DELETE deleted-{name} {date(0)}")

            ended = restore_first_night(client, name)
            client.seal_noise(name, 1, 0, 2048)
            seconds = ended + 65 - time.monotonic()
            wait_until(lambda: listed(name) == [str(date(1))], seconds, "the expired point stayed")
            print(f"the expired point went {time.monotonic() - ended:.0f} s after its restore")

        for night in nights:
            night.result()


if __name__ == "__main__":
    for case in [damaged, backlog, most_points, discarding, busy_night]:
        if case.__name__ in sys.argv[1:] or not sys.argv[1:]:
            began = time.monotonic()
            case()
            print(f"{case.__name__} passed in {time.monotonic() - began:.0f} s", flush=True)
