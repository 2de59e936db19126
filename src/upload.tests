import tasks
import server/scenarios { close, power_loss, start, write_bytes }
import ./client { ask, connect, send, with_volume, write }

with scenarios

test "a night is listed only once it's sealed, and then survives a power failure" {
  with_volume(() => {
    connect("a")
    expect send("a", "BEGIN vm 2020-01-01\n{write(510, "abcd")}EMPTY 0 1600\n") == "OK\n"
    expect ask("LIST vm\n") == "OK 1600 512\n"
    expect send("a", "SEAL\n") == "OK\n"

    power_loss()
    start([])
    expect ask("LIST vm\n") == "OK 1600 512 2020-01-01\n"
  })
}

test "a night has to build on the newest point, and come after it" {
  with_volume(() => {
    expect ask("BEGIN vm 2020-01-02 2020-01-01\n") == "ERR stale\n"
    expect ask("BEGIN vm 2020-01-01\nSEAL\nBEGIN vm 2020-01-03 2020-01-01\nSEAL\n")
      == "OK\n".repeat(4)
    expect ask("BEGIN vm 2020-01-04\n") == "ERR stale\n"
    expect ask("BEGIN vm 2020-01-04 2020-01-01\n") == "ERR stale\n"
    expect ask("BEGIN vm 2020-01-03 2020-01-03\n") == "ERR past\n"
    expect ask("BEGIN vm 2020-01-02 2020-01-03\n") == "ERR past\n"
    expect ask("BEGIN vm 9999-12-31 2020-01-03\n") == "ERR future\n"
    expect ask("BEGIN other 2020-01-04\n") == "ERR no_volume\n"
  })
}

test "the seal that follows a rejected record isn't run" {
  with_volume(() => {
    (record, reason) = each(
      ("WRITE 1599 2\nab", "range"),
      ("EMPTY 1601 0\n", "range"),
      ("EMPTY -1 2\n", "bad"),
      ("WRITE 0 1\ntoo long\n", "bad"),
      ("LIST vm\n", "bad"),
    )
    connect("a")
    reply = write_bytes("a", "BEGIN vm 2020-01-01\n{record}SEAL\n", 5s)
    expect reply.bytes() == "OK\nERR {reason}\n"
    expect reply.is_closed()
    expect ask("LIST vm\n") == "OK 1600 512\n"
  })
}

test "the bytes that follow a rejected BEGIN aren't taken for commands" {
  with_volume(() => {
    expect ask("BEGIN other 2020-01-01\n{write(0, "CREATE other 9 512 1 0 0\n")}SEAL\n")
      == "ERR no_volume\n"
    expect ask("LIST other\n") == "ERR no_volume\n"
  })
}

test "a night whose connection is lost partway through a write isn't listed" {
  with_volume(() => {
    connect("a")
    expect send("a", "BEGIN vm 2020-01-01\nWRITE 0 100\nSEAL\n") == "OK\n"
    close("a")
    expect ask("LIST vm\n") == "OK 1600 512\n"
  })
}

test "when two clients begin a night at once, only one gets the volume" {
  with_volume(() => {
    for name in ["a", "b"] { connect(name) }
    replies = simulate(only: [], () => tasks.map(["a", "b"], name => send(name, client.begin(1))))
    expect replies.sorted() == ["ERR busy\n", "OK\n"]

    // The loser's connection has ended, which mustn't abandon the winner's night.
    expect send(if replies[0] == "OK\n" { "a" } else { "b" }, "SEAL\n") == "OK\n"
  })
}
