#!/usr/bin/env python3
"""Flips a bit in the built server's files. slow/full_size.py runs these at larger sizes."""
import os
import random
import shutil
import time
from pathlib import Path

from harness import BLOCK, MIB, NO_GRACE, Client, Server, begin_line, data_size, date, wait_until

DAMAGED_BYTE = 10_486_760


def try_night(owner, volume, night, disk, is_emptied=False):
    """Returns whether the night was sealed. The only other answer that's allowed is ERR down."""
    with Client(owner) as client:
        client.send(begin_line(volume, night))
        if is_emptied:
            client.send(f"EMPTY 0 {len(disk)}")
        client.write(0, disk)
        client.send("SEAL")
        reply = client.input.readline()
        if reply == b"OK\n":
            reply = client.input.readline()
        assert reply in [b"OK\n", b"ERR down\n"], reply
        return reply == b"OK\n"


def first_nights(anns, bobs):
    for owner, volume, disk, days in [("ann", "vm", anns, 7), ("bob", "v", bobs, 1)]:
        with Client(owner) as client:
            client.ask(f"CREATE {volume} {len(disk)} {BLOCK} {days} 0 0")
        assert try_night(owner, volume, 0, disk)


def damage(server, disk):
    """Returns the damaged file's path, and what it held."""
    server.stop()
    needle = disk[DAMAGED_BYTE : DAMAGED_BYTE + 32]
    [path] = [path for path in Path("data").rglob("*.table") if needle in path.read_bytes()]
    good = path.read_bytes()
    at = good.find(needle)
    path.write_bytes(good[:at] + bytes([good[at] ^ 1]) + good[at + 1 :])
    server.start(*NO_GRACE)
    return path, good


def restored(owner, volume, night):
    with Client(owner) as client:
        return client.restore_disk(volume, night)


def sending_it_again(memory, anns_size, bobs_size, is_emptied):
    """The operator then puts back a good copy of the file."""
    anns, bobs = os.urandom(anns_size), os.urandom(bobs_size)
    with Server(*NO_GRACE, memory=memory) as server:
        first_nights(anns, bobs)
        path, good = damage(server, anns)

        assert not try_night("ann", "vm", 1, anns, is_emptied)
        with Client() as client:
            assert client.ask("LIST vm") == [str(anns_size), str(BLOCK), str(date(0))]
        assert restored("bob", "v", 0) == bobs

        server.stop()
        path.write_bytes(good)
        server.start(*NO_GRACE)
        for owner, volume, disk in [("ann", "vm", anns), ("bob", "v", bobs)]:
            assert try_night(owner, volume, 1, disk)
            assert restored(owner, volume, 1) == disk


def carrying_on_regardless(memory, anns_size, bobs_size, is_deleted, idle_seconds):
    """If Ann leaves her volume alone, only the store's merging can find the damage. The operator
    then starts afresh."""
    anns, bobs = os.urandom(anns_size), os.urandom(bobs_size)
    with Server(*NO_GRACE, memory=memory) as server:
        first_nights(anns, bobs)
        damage(server, anns)
        if is_deleted:
            with Client() as client:
                client.ask(f"DELETE vm {date(0)}")
                client.send(f"CREATE vm {anns_size} {BLOCK} 7 0 0")
                assert client.input.readline() == b"ERR down\n"

        newest = 0
        for tried in range(29):
            if tried == 20:
                server.restart(*NO_GRACE)
            disk = os.urandom(bobs_size)
            if try_night("bob", "v", newest + 1, disk):
                newest, bobs = newest + 1, disk

        assert restored("bob", "v", newest) == bobs
        time.sleep(idle_seconds)
        print(f"{newest} nights were sealed, and the files take {data_size() // MIB} MiB")
        assert newest < 20, "nights went on, though the store couldn't merge its files"
        assert data_size() < 10 * bobs_size

        server.stop()
        shutil.move("data", "damaged")
        server.start(*NO_GRACE)
        first_nights(anns, bobs)
        assert restored("ann", "vm", 0) == anns and restored("bob", "v", 0) == bobs

        server.restart(*NO_GRACE, "--data", "damaged")
        assert restored("bob", "v", newest) == bobs
        server.kill()
        shutil.rmtree("damaged")


def another_owners_requests():
    """Once Ann's restore has met damage, Bob's nights are refused, and nothing else of his is."""
    anns = os.urandom(64 * MIB)
    with Server(*NO_GRACE) as server:
        with Client() as client:
            client.ask(f"CREATE vm {len(anns)} {BLOCK} 7 0 0")
        assert try_night("ann", "vm", 0, anns)
        with Client("bob") as client:
            client.ask("CREATE p 512 512 1 0 0")
            client.begin("p", 0)
            client.ask("MARK m")
        damage(server, anns)

        with Client() as client:
            client.send(f"RESTORE vm {date(0)}")
            assert client.input.read().endswith(b"ERR down\n")
        for request, reply in [
            (f"RESUME p {date(0)}", ["ERR", "down"]),
            ("DISCARD p", ["OK"]),
            ("CREATE q 512 512 1 0 0", ["OK"]),
            (begin_line("q", 0), ["ERR", "down"]),
            ("DELETE q", ["OK"]),
        ]:
            with Client("bob") as client:
                client.send(request)
                assert client.read_words() == reply, request


def any_bit(seed):
    """A night gets ERR down, or every block that it sent restores. The blocks compress well, so
    much of the file is their histories, and a later night has replaced some of those."""
    rng, count = random.Random(seed), 300
    kinds = [rng.randbytes(16) * 32 for _ in range(4)]
    with Server(*NO_GRACE) as server:
        with Client() as client:
            client.ask(f"CREATE vm {count * 512} 512 7 0 0")
            assert try_night("ann", "vm", 0, kinds[0] * count)
            client.ask("CREATE scrap 9 512 1 0 0")
            client.ask("DELETE scrap")  # This has the store write its rows to a table.
        wait_until(lambda: data_size() > 0, 60, "no table was written")
        time.sleep(0.1)
        assert try_night("ann", "vm", 1, kinds[1] * rng.choice([0, count]))

        server.stop()
        path = max(Path("data").rglob("*.table"), key=lambda path: path.stat().st_size)
        table = bytearray(path.read_bytes())
        table[rng.randrange(len(table))] ^= 1 << rng.randrange(8)
        path.write_bytes(table)
        if not server.try_to_start(*NO_GRACE):
            assert server.process.wait(30) == 4
            return "didn't start"

        sent = [rng.choice(kinds) for _ in range(rng.choice([rng.randrange(1, count), count]))]
        is_sealed = try_night("ann", "vm", 2, b"".join(sent))
        with Client() as client:
            assert len(client.ask("LIST vm")[2:]) == (3 if is_sealed else 2)
            if not is_sealed:
                return "refused"

            records = client.restore("vm", 2)
            assert next(records) == (0, count * 512)
            for at, block in enumerate(sent):
                assert next(records) == (at * 512, block)
        return "sealed"


if __name__ == "__main__":
    for choice in [False, True]:
        sending_it_again("128M", 16 * MIB, 32 * MIB, is_emptied=choice)
        carrying_on_regardless("128M", 16 * MIB, 32 * MIB, is_deleted=choice, idle_seconds=2)
    another_owners_requests()
    outcomes = [any_bit(seed) for seed in range(60)]
    assert "sealed" in outcomes and "refused" in outcomes
