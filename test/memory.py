#!/usr/bin/env python3
"""Runs the built server with little memory. slow/full_size.py runs these at larger sizes."""
from harness import (
    BLOCK, MIB, NO_GRACE, Client, Server, data_size, date, days, listed, noise, wait_until,
)


def importing_a_backlog(memory, size, nights):
    """Nights expire faster than they're swept, while the first sweep crosses the whole disk."""
    tail = 4 * MIB
    with Server(*NO_GRACE, memory=memory), Client() as client:
        client.ask(f"CREATE vm {size} {BLOCK} 7 0 0")
        for night in range(nights):
            start = 0 if night < 2 else size - tail
            client.seal_noise("vm", night, start, size - start)

        kept = range(nights - 7, nights)
        assert listed("vm") == days(kept)
        head = noise(1, size)[:-tail]
        for night in kept:
            assert client.restore_disk("vm", night) == head + noise(night, tail)


def points_expiring_together(memory, size, block, nights):
    """Every night is restored, so they all leave their grace period together after a restart."""
    with Server(memory=memory) as server:
        client = Client()
        client.ask(f"CREATE vm {size} {block} 7 0 0")
        for night in range(nights):
            client.seal_noise("vm", night, 0, size)
            assert client.restore_disk("vm", night) == noise(night, size)

        bob = Client("bob")
        bob.ask(f"CREATE v {size} {block} 1 0 0")
        bob.seal_noise("v", 0, 0, size)

        server.restart("--restore-grace", "1")
        kept = range(nights - 7, nights)
        wait_until(lambda: listed("vm") == days(kept), 61, "the expired points stayed")
        client = Client()
        for night in range(nights, nights + 3):
            client.seal_noise("vm", night, 0, size)
        for night in range(nights - 4, nights + 3):
            assert client.restore_disk("vm", night) == noise(night, size)

        client.ask(f"CREATE last {BLOCK} {BLOCK} 1 0 0")
        Client("bob").ask(f"DELETE v {date(0)}")

        def has_shrunk():
            # Only a deletion makes the store give back what the sweeps have freed so far.
            client.ask(f"DELETE last\nCREATE last {BLOCK} {BLOCK} 1 0 0")
            assert client.input.readline() == b"OK\n"
            return data_size() < 7 * size + 8 * MIB

        wait_until(has_shrunk, 120, "the room didn't come back")


def long_histories(memory, block, dates):
    """Each of 512 blocks changes in every point, under the longest name. The last has marks."""
    name, size = "n" * 64, 512 * block
    with Server(*NO_GRACE, memory=memory), Client() as client:
        client.ask(f"CREATE {name} {size} {block} 366 366 366")
        for night, day in enumerate(dates):
            client.ask(f"BEGIN {name} {day} {dates[night - 1] if night > 0 else ''}")
            if night == len(dates) - 1:
                client.ask("MARK m")
            client.write(0, noise(night, size))
            if night == len(dates) - 1:
                client.ask("MARK n")
            client.ask("SEAL")

        assert listed(name) == [str(day) for day in dates]
        for night in [0, len(dates) - 1]:
            disk = client.restore_disk(name, (dates[night] - date(0)).days)
            assert disk == noise(night, size)

        client.ask(f"DELETE {name} {dates[-1]}")
        client.ask(f"CREATE {name} {size} {block} 1 0 0")


if __name__ == "__main__":
    points_expiring_together("256M", 4 * MIB, BLOCK, nights=70)
    points_expiring_together("48M", MIB // 2, MIB // 2, nights=150)
    importing_a_backlog("96M", 384 * MIB, nights=60)
    long_histories("48M", 512, [date(night) for night in range(150)])
