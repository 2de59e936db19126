#!/usr/bin/env python3
"""Runs the built server at real sizes, over real sockets.

DISK_MIB sets the size of the large disk, and BLOCK_SIZE its block size. NIGHTS sets how many points
are in a grace period at once.
"""
import os
import random
import time
from concurrent.futures import ThreadPoolExecutor
from pathlib import Path

from harness import (
    BLOCK, MIB, NO_GRACE, PORT, Client, Server, data_size, date, days, launch, listed, wait_until,
)

LARGE_SIZE = int(os.environ.get("DISK_MIB", 128)) * MIB
LARGE_BLOCK = int(os.environ.get("BLOCK_SIZE", BLOCK))
NIGHTS = int(os.environ.get("NIGHTS", 200))
PATTERNS = random.Random(1).randbytes(2 * MIB)


def pattern(night, start, length):
    """Bytes that differ from one night to the next, and from one place to another. They're quick
    to make, so they don't slow what's being timed."""
    offset = (night * 7919 + start // 512) % MIB
    return PATTERNS[offset : offset + length]


def large_disk(restart, size, block):
    """A full upload, a killed one, nights that change a tenth and fold the oldest, and a DELETE."""
    rng = random.Random(2)
    client = Client()
    client.ask(f"CREATE large {size} {block} 2 0 0")

    # For each night, the night that last wrote each block, or None if it's empty.
    nights = [[0] * (size // block)]
    began = time.monotonic()
    client.begin("large", 0)
    client.send(f"WRITE 0 {size}")
    for start in range(0, size, block):
        client.socket.sendall(pattern(0, start, block))
    client.ask("SEAL")
    print(f"full upload: {size / MIB / (time.monotonic() - began):.0f} MiB/s")

    client.begin("large", 1)
    for start in range(0, size // 4, block):
        client.write(start, pattern(99, start, block))
    restart()

    client = Client()
    assert listed("large") == days([0])
    for night in range(1, 4):
        began = time.monotonic()
        disk = list(nights[-1])
        client.begin("large", night)
        for at in rng.sample(range(len(disk)), len(disk) // 10):
            disk[at] = night if rng.random() < 0.8 else None
            if disk[at] is None:
                client.send(f"EMPTY {at * block} {block}")
            else:
                client.write(at * block, pattern(night, at * block, block))
        client.ask("SEAL")
        nights.append(disk)
        print(f"night {night}: {time.monotonic() - began:.1f} s")

    for wanted, held in [(3, None), (2, None), (3, 2), (2, 3)]:
        began = time.monotonic()
        disk = [-1] * len(nights[0]) if held is None else list(nights[held])
        for start, record in client.restore("large", wanted, held):
            at = start // block
            if isinstance(record, int):
                disk[at : at + record // block] = [None] * (record // block)
            else:
                assert disk[at] != nights[wanted][at], "a block that's the same was sent"
                assert record == pattern(nights[wanted][at], start, block)
                disk[at] = nights[wanted][at]
        assert disk == nights[wanted]
        print(f"restore of {wanted} from {held}: {time.monotonic() - began:.1f} s")

    check_room_comes_back(restart, "large", size)


def check_room_comes_back(restart, volume, size):
    """Deletes a volume. The files shrink by its size, though the server is killed meanwhile."""
    restart(*NO_GRACE)  # Its restores' grace periods would hold up the DELETE.
    client, newest, before, began = Client(), listed(volume)[-1], data_size(), time.monotonic()
    client.ask(f"DELETE {volume} {newest}")
    print(f"DELETE: {time.monotonic() - began:.3f} s")

    restart()
    seconds = began + 120 - time.monotonic()
    wait_until(lambda: data_size() <= before - size * 0.9, seconds, "the room didn't come back")
    print(f"its room came back: {time.monotonic() - began:.1f} s")


def carrying_on(restart, size, block):
    """A full upload that's killed and then taken over, and a restore that's cut off."""
    step, last = size // 16, size - block
    client = Client()
    client.ask(f"CREATE carried {size} {block} 1 0 0")

    # The marks' replies are read afterward.
    began = time.monotonic()
    client.begin("carried", 0)
    for start in range(0, last, block):
        if start % step == 0:
            client.send(f"MARK {start}")
        client.write(start, pattern(0, start, block))
    client.send(f"MARK {last}")
    assert client.input.read(17 * 3) == b"OK\n" * 17
    print(f"marked upload: {size / MIB / (time.monotonic() - began):.0f} MiB/s")
    restart()

    began = time.monotonic()
    old = Client()
    assert old.ask(f"RESUME carried {date(0)}") == [str(last)]
    old.ask("MARK again")
    print(f"resuming near the end: {time.monotonic() - began:.3f} s")
    for start in range(0, size // 4, block):
        old.write(start, pattern(99, start, block))

    client = Client()
    assert client.ask(f"RESUME carried {date(0)}") == ["again"]
    client.write(last, pattern(0, last, block))
    client.ask("SEAL")
    old.send("SEAL")
    assert old.input.readline() == b"ERR replaced\n"

    records = client.restore("carried", 0)
    assert next(records) == (0, size)
    for start in range(0, 10 * block, block):
        assert next(records) == (start, pattern(0, start, block))
    client.close()

    client = Client()
    client.begin("carried", 1)
    client.send(f"EMPTY 0 {size}")
    client.ask("SEAL")
    for offset in [10 * block, last]:
        began = time.monotonic()
        records = client.restore("carried", 0, offset=offset)
        assert next(records) == (offset, size - offset)
        for start in range(offset, size, block):
            assert next(records) == (start, pattern(0, start, block))
        assert list(records) == []
        print(f"restore from offset {offset}: {time.monotonic() - began:.3f} s")


def undoing_whole_disks():
    """All of a 64 MiB disk is overwritten after a mark, twice."""
    size, block = 64 * MIB, BLOCK
    client = Client()
    client.ask(f"CREATE undone {size} {block} 7 0 0")
    client.begin("undone", 0)
    client.write(0, b"a" * size)
    client.ask("SEAL")
    client.begin("undone", 1)
    client.send(f"EMPTY 0 {block}")
    client.write(block, b"b" * 100)
    client.ask("MARK m")
    client.write(0, b"x" * size)
    client.send(f"EMPTY {size // 2} {size // 2}\nEMPTY {size} 1")
    assert client.input.readline() == b"ERR range\n"

    client = Client()
    assert client.ask(f"RESUME undone {date(1)}") == ["m"]
    client.write(0, b"y" * size)
    client.close()

    client = Client()
    assert client.ask(f"RESUME undone {date(1)}") == ["m"]
    client.write(block + 100, b"c" * 100)
    client.ask("SEAL")
    changed = b"b" * 100 + b"c" * 100 + b"a" * (block - 200)
    assert list(client.restore("undone", 1, 0)) == [(0, block), (block, changed)]


def deleting(restart):
    """A 64 MiB volume's name is used again at once, with and without a crash in between."""
    size, block = 64 * MIB, BLOCK
    for name in ["reused", "crashed"]:
        client = Client()
        client.ask(f"CREATE {name} {size} {block} 7 0 0")
        for night, letter in enumerate([b"a", b"b"]):
            client.begin(name, night)
            client.write(0, letter * size)
            client.ask("SEAL")

        delete, again = f"DELETE {name} {date(1)}", f"CREATE {name} 2048 512 1 0 0\nLIST {name}"
        if name == "crashed":
            client.ask(delete)
            restart()
            client = Client()
            client.ask(again)
        else:
            client.ask(f"{delete}\n{again}")
            assert client.input.readline() == b"OK\n"
        assert client.input.readline() == b"OK 2048 512\n"

        client.begin(name, 0)
        client.write(512, b"c" * 100)
        client.ask("SEAL")
        assert list(client.restore(name, 0)) == [(0, 2048), (512, b"c" * 100 + bytes(412))]


def largest_disk(block):
    """The largest size that's allowed, with data only in its last block."""
    size, name = 1 << 50, f"sparse{block}"
    client = Client()
    client.ask(f"CREATE {name} {size} {block} 366 366 366")
    client.begin(name, 0)
    client.write(size - 1, b"z")
    client.ask("SEAL")
    client.begin(name, 1)
    client.send(f"EMPTY 0 {size}")
    client.ask("SEAL")
    assert list(client.restore(name, 0)) == [(0, size), (size - block, bytes(block - 1) + b"z")]
    assert list(client.restore(name, 1, 0)) == [(size - block, block)]
    assert list(client.restore(name, 1, 0, offset=size - block)) == [(size - block, block)]
    assert list(client.restore(name, 0, offset=size)) == []

    client.begin(name, 2)
    client.write(size - 1, b"y")
    client.ask("MARK m")
    client.send(f"EMPTY 0 {size}")
    client.ask("MARK n")
    client = Client()
    assert client.ask(f"RESUME {name} {date(2)}") == ["n"]
    client.ask("SEAL")
    assert list(client.restore(name, 2, 1)) == []

    # A volume that was never restored has no grace period to hold up its DELETE.
    name += "-deleted"
    client.ask(f"CREATE {name} {size} {block} 366 366 366")
    client.begin(name, 0)
    client.write(size - 1, b"z")
    client.ask("SEAL")
    client.ask(f"DELETE {name} {date(0)}")
    client.ask(f"CREATE {name} {size} {block} 1 0 0")
    client.begin(name, 0)
    client.ask("SEAL")
    assert list(client.restore(name, 0)) == [(0, size)]


def busy_client(number):
    """Uploads and restores its own volume, while the others do the same."""
    name = f"busy{number}"
    client = Client()
    client.ask(f"CREATE {name} {MIB} 4096 2 1 1")
    for night in range(10):
        block = pattern(night, number * 512, 4096)
        client.begin(name, night)
        client.write(0, block)
        client.ask("SEAL")
        assert list(client.restore(name, night)) == [(0, MIB), (0, block)]


def grace_periods(restart, nights):
    """Every night is restored and expires. They all outlast a crash, and then go by themselves."""
    client = Client()
    client.ask("CREATE graced 512 512 1 0 0")
    for night in range(nights):
        began = time.monotonic()
        client.begin("graced", night)
        client.write(0, pattern(night, 0, 512))
        client.ask("SEAL")
        assert list(client.restore("graced", night)) == [(0, 512), (0, pattern(night, 0, 512))]
    print(f"a night and its restore, with {nights} points kept: {time.monotonic() - began:.2f} s")

    restart("--restore-grace", "604800")
    client = Client()
    assert listed("graced") == days(range(nights))
    assert list(client.restore("graced", 0, nights - 1)) == [(0, pattern(0, 0, 512))]

    restart("--restore-grace", "1")
    wait_until(lambda: listed("graced") == days([nights - 1]), 61, "the expired points stayed")
    client = Client()
    newest = pattern(nights - 1, 0, 512)
    assert list(client.restore("graced", nights - 1)) == [(0, 512), (0, newest)]


def second_server():
    """One that's started on the same data gives up, and the first carries on."""
    with Client() as client:
        client.ask("CREATE contested 512 512 1 0 0")
        client.seal_noise("contested", 0, 0, 512)
    second = launch(PORT + 1)
    try:
        assert second.wait(60) == 3
    finally:
        second.kill()
    assert listed("contested") == days([0])


def private_files():
    """The machine's other users can't open anything that the server has saved."""
    paths = [Path("data"), *Path("data").rglob("*")]
    assert any(path.is_file() for path in paths)
    for path in paths:
        assert path.stat().st_mode & 0o077 == 0, f"{path} has mode {path.stat().st_mode:o}"


def main():
    with Server() as server:
        large_disk(server.restart, LARGE_SIZE, LARGE_BLOCK)
        carrying_on(server.restart, LARGE_SIZE, LARGE_BLOCK)
        undoing_whole_disks()
        deleting(server.restart)
        for block in [512, MIB // 2]:
            largest_disk(block)
        with ThreadPoolExecutor(20) as pool:
            list(pool.map(busy_client, range(20)))
        grace_periods(server.restart, NIGHTS)
        second_server()
        server.stop()
        private_files()


if __name__ == "__main__":
    main()
