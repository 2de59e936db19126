#!/usr/bin/env python3
"""Runs the built server with little memory. slow/full_size.py runs these at larger sizes."""
import random

from harness import MIB, Client, Server, data_size, date, wait_until

BLOCK = 65536


def noise(night, size):
    """Yields a night's random bytes, a piece at a time."""
    rng = random.Random(night)
    for start in range(0, size, MIB):
        yield rng.randbytes(min(MIB, size - start))


def seal(client, volume, night, start, size):
    client.begin(volume, night)
    client.send(f"WRITE {start} {size}")
    for piece in noise(night, size):
        client.socket.sendall(piece)
    client.ask("SEAL")


def listed(volume):
    with Client() as client:
        return client.ask(f"LIST {volume}")[2:]


def days(nights):
    return [str(date(night)) for night in nights]


def importing_a_backlog(memory, size, nights):
    """Nights expire faster than they're swept, while the first sweep crosses the whole disk."""
    tail = 4 * MIB
    with Server("--restore-grace", "0", memory=memory), Client() as client:
        client.ask(f"CREATE vm {size} {BLOCK} 7 0 0")
        for night in range(nights):
            start = 0 if night < 2 else size - tail
            seal(client, "vm", night, start, size - start)

        kept = range(nights - 7, nights)
        assert listed("vm") == days(kept)
        head = b"".join(noise(1, size))[:-tail]
        for night in kept:
            assert client.restore_disk("vm", night) == head + b"".join(noise(night, tail))


def points_expiring_together(memory, size, block, nights):
    """Every night is restored, so they all leave their grace period together after a restart."""
    with Server(memory=memory) as server:
        client = Client()
        client.ask(f"CREATE vm {size} {block} 7 0 0")
        for night in range(nights):
            seal(client, "vm", night, 0, size)
            assert client.restore_disk("vm", night) == b"".join(noise(night, size))

        bob = Client("bob")
        bob.ask(f"CREATE v {size} {block} 1 0 0")
        seal(bob, "v", 0, 0, size)

        server.restart("--restore-grace", "1")
        kept = range(nights - 7, nights)
        wait_until(lambda: listed("vm") == days(kept), 61, "the expired points stayed")
        client = Client()
        for night in range(nights, nights + 3):
            seal(client, "vm", night, 0, size)
        for night in range(nights - 4, nights + 3):
            assert client.restore_disk("vm", night) == b"".join(noise(night, size))

        client.ask(f"CREATE last {BLOCK} {BLOCK} 1 0 0")
        Client("bob").ask(f"DELETE v {date(0)}")

        def has_shrunk():
            # Only a deletion makes the store give back what the sweeps have freed so far.
            client.ask(f"DELETE last\nCREATE last {BLOCK} {BLOCK} 1 0 0")
            assert client.input.readline() == b"OK\n"
            return data_size() < 7 * size + 8 * MIB

        wait_until(has_shrunk, 120, "the room didn't come back")


def long_histories(memory, block, dates):
    """Each of 512 blocks changes in every point, under the longest name. The last has marks."""
    name, size = "n" * 64, 512 * block
    with Server("--restore-grace", "0", memory=memory), Client() as client:
        client.ask(f"CREATE {name} {size} {block} 366 366 366")
        for night, day in enumerate(dates):
            client.ask(f"BEGIN {name} {day} {dates[night - 1] if night > 0 else ''}")
            if night == len(dates) - 1:
                client.ask("MARK m")
            client.write(0, b"".join(noise(night, size)))
            if night == len(dates) - 1:
                client.ask("MARK n")
            client.ask("SEAL")

        assert listed(name) == [str(day) for day in dates]
        for night in [0, len(dates) - 1]:
            disk = client.restore_disk(name, (dates[night] - date(0)).days)
            assert disk == b"".join(noise(night, size))

        client.ask(f"DELETE {name} {dates[-1]}")
        client.ask(f"CREATE {name} {size} {block} 1 0 0")


if __name__ == "__main__":
    points_expiring_together("256M", 4 * MIB, BLOCK, nights=70)
    points_expiring_together("48M", MIB // 2, MIB // 2, nights=150)
    importing_a_backlog("96M", 384 * MIB, nights=60)
    long_histories("48M", 512, [date(night) for night in range(150)])
