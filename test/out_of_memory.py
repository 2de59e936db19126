#!/usr/bin/env python3
"""Runs the built server with too little memory for what it's asked to do."""
import contextlib
import time
from concurrent.futures import ThreadPoolExecutor

from harness import BLOCK, MIB, NO_GRACE, Client, Full, Server, noise


def too_little_for_a_batch():
    """The store opens in this much, and takes small nights, but a batch of 4 MiB doesn't fit."""
    size = 64 * MIB
    with Server(*NO_GRACE, memory="32M"):
        with Client() as client:
            client.ask(f"CREATE vm {size} {BLOCK} 7 0 0")
            client.begin("vm", 0)
            client.write(0, noise(0, size))
            client.send("SEAL")
            assert client.input.readline() == b"ERR full\n"

        time.sleep(1)
        with Client() as client:
            client.seal_noise("vm", 0, 0, BLOCK)


def too_many_connections():
    """256 MB has room for ten, and for another once one of those has closed."""
    with Server(*NO_GRACE, memory="256M"):
        clients = [Client() for _ in range(10)]
        with contextlib.suppress(Full):
            Client()
            raise AssertionError("an eleventh connection signed in")

        clients.pop().close()
        time.sleep(1)
        Client().close()


def crowding(memory_mib, block):
    """As many clients as the server takes upload and restore at once, and some read slowly. Each
    request is done or gets ERR full."""
    size = 16 * MIB
    disk = noise(0, size)

    def upload(client, name):
        client.ask(f"CREATE {name} {size} {block} 1 0 0")
        client.begin(name, 0)
        client.write(0, disk)
        client.ask("SEAL")

    def use(number):
        with contextlib.suppress(Full), Client() as client:
            if number % 3 == 0:
                return upload(client, f"v{number}")
            records = client.restore("vm", 0)
            assert next(records) == (0, size)
            time.sleep(number % 3 * 0.1)
            assert b"".join(payload for _, payload in records) == disk

    with Server(*NO_GRACE) as server:
        upload(Client(), "vm")
        server.memory = f"{memory_mib}M"
        server.restart(*NO_GRACE)
        with ThreadPoolExecutor(memory_mib // 24) as pool:
            list(pool.map(use, range(24)))


if __name__ == "__main__":
    too_little_for_a_batch()
    too_many_connections()
    for memory_mib in [32, 48, 72]:
        for block in [4096, BLOCK, MIB // 2]:
            crowding(memory_mib, block)
