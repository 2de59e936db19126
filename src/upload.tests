import random
import tasks
import server/scenarios { close, write_bytes }
import ./client {
  ask, connect, large_layout, large_size, restart, send, with_volume, write, write_large,
}

with scenarios

test "a night is listed only once it's sealed, and then survives a power failure" {
  with_volume(() => {
    connect("a")
    expect send("a", "BEGIN vm 2020-01-01\n{write(510, "abcd")}EMPTY 0 1600\n") == "OK\n"
    expect ask("LIST vm\n") == "OK 1600 512\n"
    expect send("a", "SEAL\n") == "OK\n"

    restart(:power_loss)
    expect ask("LIST vm\n") == "OK 1600 512 2020-01-01\n"
  })
}

test "a night has to build on the newest point, and come after it" {
  with_volume(() => {
    expect ask("BEGIN vm 2020-01-02 2020-01-01\n") == "ERR stale\n"
    expect ask("BEGIN vm 2020-01-01\nSEAL\nBEGIN vm 2020-01-03 2020-01-01\nSEAL\n")
      == "OK\n".repeat(4)
    expect ask("BEGIN vm 2020-01-04\n") == "ERR stale\n"
    expect ask("BEGIN vm 2020-01-04 2020-01-01\n") == "ERR stale\n"
    expect ask("BEGIN vm 2020-01-03 2020-01-03\n") == "ERR past\n"
    expect ask("BEGIN vm 2020-01-02 2020-01-03\n") == "ERR past\n"
    expect ask("BEGIN vm 9999-12-31 2020-01-03\n") == "ERR future\n"
    expect ask("BEGIN other 2020-01-04\n") == "ERR no_volume\n"
  })
}

test "a week that spans the new year keeps one point" {
  client.without_grace("512 512 1 2 0", () => {
    for days in ["2020-12-27", "2020-12-31 2020-12-27", "2021-01-03 2020-12-31"] {
      expect ask("BEGIN vm {days}\nSEAL\n") == "OK\nOK\n"
    }

    expect ask("LIST vm\n") == "OK 512 512 2020-12-27 2021-01-03\n"
    expect ask("BEGIN vm 2021-01-04 2021-01-03\nSEAL\n") == "OK\nOK\n"
    expect ask("LIST vm\n") == "OK 512 512 2021-01-03 2021-01-04\n"
  })
}

test "the seal that follows a rejected record isn't run" {
  with_volume(() => {
    (record, reason) = each(
      ("WRITE 1599 2\nab", "range"),
      ("EMPTY 1601 0\n", "range"),
      ("EMPTY -1 2\n", "bad"),
      ("WRITE 0 1\ntoo long\n", "bad"),
      ("LIST vm\n", "bad"),
    )
    connect("a")
    reply = write_bytes("a", "BEGIN vm 2020-01-01\n{record}SEAL\n", 5s)
    expect reply.bytes() == "OK\nERR {reason}\n"
    expect reply.is_closed()
    expect ask("LIST vm\n") == "OK 1600 512\n"
  })
}

test "the bytes that follow a rejected BEGIN aren't taken for commands" {
  with_volume(() => {
    expect ask("BEGIN other 2020-01-01\n{write(0, "CREATE other 9 512 1 0 0\n")}SEAL\n")
      == "ERR no_volume\n"
    expect ask("LIST other\n") == "ERR no_volume\n"
  })
}

test "a night whose connection is lost partway through a write isn't listed" {
  with_volume(() => {
    connect("a")
    expect send("a", "BEGIN vm 2020-01-01\nWRITE 0 100\nSEAL\n") == "OK\n"
    close("a")
    expect ask("LIST vm\n") == "OK 1600 512\n"
  })
}

test "repeating BEGIN tells a client that lost its connection whether the night was sealed" {
  with_volume(() => {
    (last_line, answer) = each(("SEAL\n", "ERR stale\n"), ("SEA", "OK\n"))
    connect("a")
    expect send("a", client.begin(1)) == "OK\n"
    scenarios.set_disk_fault(:slow(2s))
    expect write_bytes("a", write(0, "a") + last_line, 100ms).bytes() == ""
    close("a")

    // LIST can't tell, since a seal may still be on its way to the disk.
    expect ask("LIST vm\n") == "OK 1600 512\n"
    scenarios.set_disk_fault(:ok)
    var reply = ask(client.begin(1))
    while reply == "ERR busy\n" { reply = ask(client.begin(1)) }
    expect reply == answer
  })
}

test "an uploader that's silent for 10 minutes loses its night, and frees the volume" {
  with_volume(() => {
    connect("dead")
    last_words = each("", write(0, "a"), "WRITE 0 2\na")
    expect send("dead", client.begin(1) + last_words) == "OK\n"
    scenarios.wait(9m + 50s)
    expect ask(client.begin(1)) == "ERR busy\n"

    scenarios.wait(20s)
    client.upload(1, [])
    expect ask("RESTORE vm 2020-01-01\n") == "OK 1600\nEMPTY 0 1600\nEND\n"
    expect write_bytes("dead", "SEAL\n", 5s).is_closed()
  })
}

test "an empty record keeps a quiet upload alive" {
  with_volume(() => {
    connect("a")
    expect send("a", client.begin(1)) == "OK\n"
    for _ in 0..2 {
      scenarios.wait(9m)
      expect send("a", "EMPTY 0 0\n") == ""
    }

    expect send("a", "SEAL\n") == "OK\n"
  })
}

test "when two clients begin a night at once, only one gets the volume" {
  with_volume(() => {
    for name in ["a", "b"] { connect(name) }
    replies = simulate(only: [], () => tasks.map(["a", "b"], name => send(name, client.begin(1))))
    expect replies.sorted() == ["ERR busy\n", "OK\n"]

    // The loser's connection has ended, which mustn't abandon the winner's night.
    expect send(if replies[0] == "OK\n" { "a" } else { "b" }, "SEAL\n") == "OK\n"
  })
}

test "writes and empties of any range of bytes restore as they would on a plain disk" (seed: u64) {
  with_volume(() => {
    var rng = random.new(seed), nights: List<List<u8>> = [List.filled(1_600, u8(0))]
    edges = [0, 1, 300, 511, 512, 513, 1_024, 1_535, 1_536, 1_599, 1_600]
    for night in 1..=3 {
      var disk = copy nights[night - 1], records = List<Text>()
      for _ in 0..4 {
        (a, b) = (edges[rng.below(edges.size)], edges[rng.below(edges.size)])
        (from, to, is_write) = (min(a, b), max(a, b), rng.below(3) > 0)
        for i in from..to {
          disk[i] = if is_write { u8('a' + rng.below(26)) } else { 0 }
        }

        records.push(
          if is_write {
            write(from, disk[from..to].utf8_lossy())
          } else {
            "EMPTY {from} {to - from}\n"
          }
        )
      }

      client.upload(night, records)
      nights.push(disk)
    }

    (wanted, held) = (1 + rng.below(3), 1 + rng.below(3))
    expect client.restore(wanted, held, nights[held]) == nights[wanted]
    expect client.restore(wanted, none, List.filled(1_600, u8('?'))) == nights[wanted]
  })
}

test "a range with more blocks than a batch is emptied to its end" {
  with_volume(large_layout(daily: 7), () => {
    client.upload(1, [write_large("a")])
    client.upload(2, ["EMPTY 0 {large_size}\n"])
    expect ask("RESTORE vm 2020-01-02 2020-01-01\n")
      == "OK {large_size}\nEMPTY 0 {large_size}\nEND\n"
  })
}
