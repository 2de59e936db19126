"""The built server, a client for it, and the other helpers that the scripts share.

PROGRAM is the server and PORT is a free port. The data goes in the current folder.
"""
import contextlib
import datetime
import os
import random
import shutil
import socket
import subprocess
import time
from pathlib import Path

MIB = 1 << 20
BLOCK = 65536
NO_GRACE = ["--restore-grace", "0"]
PORT = int(os.environ["PORT"])
TOKENS = {owner: os.urandom(16).hex() for owner in ["ann", "bob"]}


def launch(port, flags=(), memory=None):
    env = {**os.environ, "TOKENS": ",".join(map(":".join, TOKENS.items()))}
    if memory:
        env["STET_MEMORY"] = memory
    return subprocess.Popen(
        [os.environ["PROGRAM"], "--listen", f"127.0.0.1:{port}", *flags],
        env=env,
        stdout=subprocess.PIPE,
        umask=0,  # so that only the server's own choice makes its files private
    )


class Server:
    """Runs for the length of a `with`, on data of its own."""

    def __init__(self, *flags, memory=None):
        self.flags, self.memory = flags, memory

    def __enter__(self):
        assert not Path("data").exists(), "run this in an empty folder"
        self.start(*self.flags)
        return self

    def __exit__(self, *_):
        self.kill()
        shutil.rmtree("data")

    def start(self, *flags):
        assert self.try_to_start(*flags)

    def try_to_start(self, *flags):
        self.process = launch(PORT, flags, self.memory)
        return self.process.stdout.readline().startswith(b"listening")

    def stop(self):
        self.process.terminate()
        assert self.process.wait(30) == 0

    def kill(self):
        self.process.kill()
        self.process.wait()

    def restart(self, *flags):
        self.kill()
        self.start(*flags)


class Full(Exception):
    """The reply was ERR full."""


class Client:
    def __init__(self, owner="ann"):
        self.socket = socket.create_connection(("127.0.0.1", PORT), timeout=300)
        self.input = self.socket.makefile("rb")
        self.ask(f"AUTH {TOKENS[owner]}")

    def __enter__(self):
        return self

    def __exit__(self, *_):
        self.close()

    def send(self, line, payload=b""):
        self.socket.sendall(line.encode() + b"\n" + payload)

    def read_words(self):
        line = self.input.readline()
        if line == b"ERR full\n":
            raise Full
        return line.decode().split()

    def ask(self, line):
        self.send(line)
        reply = self.read_words()
        assert reply[:1] == ["OK"], f"{line} got {reply}"
        return reply[1:]

    def write(self, start, payload):
        self.send(f"WRITE {start} {len(payload)}", payload)

    def begin(self, volume, night):
        self.ask(begin_line(volume, night))

    def seal_noise(self, volume, night, start, size):
        """Seals a night that writes `noise(night, size)` at `start`."""
        self.begin(volume, night)
        self.send(f"WRITE {start} {size}")
        for piece in noise_pieces(night, size):
            self.socket.sendall(piece)
        self.ask("SEAL")

    def close(self):
        self.input.close()
        self.socket.close()

    def restore(self, volume, night, held=None, offset=None):
        """Yields (start, bytes) for each write, and (start, length) for each empty range."""
        days = f"{date(night)} {'' if held is None else date(held)}"
        self.ask(f"RESTORE {volume} {days} {'' if offset is None else f'FROM {offset}'}")
        while (words := self.read_words()) != ["END"]:
            start, length = int(words[1]), int(words[2])
            yield start, self.input.read(length) if words[0] == "WRITE" else length

    def restore_disk(self, volume, night):
        records = self.restore(volume, night)
        disk = bytearray(next(records)[1])
        for start, block in records:
            disk[start : start + len(block)] = block
        return disk


def date(night):
    return datetime.date(2020, 1, 1) + datetime.timedelta(night)


def days(nights):
    return [str(date(night)) for night in nights]


def begin_line(volume, night):
    """Begins a night on top of the one before. The first is night 0."""
    return f"BEGIN {volume} {date(night)} {date(night - 1) if night > 0 else ''}"


def listed(volume):
    with Client() as client:
        return client.ask(f"LIST {volume}")[2:]


def noise(night, size):
    """A night's random bytes, which the store can't compress."""
    return b"".join(noise_pieces(night, size))


def noise_pieces(night, size):
    rng = random.Random(night)
    for start in range(0, size, MIB):
        yield rng.randbytes(min(MIB, size - start))


def data_size():
    """The store may remove a file at any time."""
    total = 0
    for path in Path("data").rglob("*.table"):
        with contextlib.suppress(FileNotFoundError):
            total += path.stat().st_size
    return total


def wait_until(is_true, seconds, failure):
    deadline = time.monotonic() + seconds
    while not is_true():
        assert time.monotonic() < deadline, failure
        time.sleep(0.1)
