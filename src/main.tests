// These tests run the real main on a simulated network, disk and clock.
import tasks
import server/scenarios { checkpoint, close, power_loss, send_sigterm, start, write_bytes }
import ./client { ask, connect, send }

with scenarios

fn with_server(scenario: fn()) { scenarios.run(main, settings: client.settings, scenario) }

test "a volume is created once, and survives a power failure" {
  with_server(() => {
    expect ask("LIST vm\n") == "ERR no_volume\n"
    expect ask("CREATE vm 2000 512 7 4 12\n") == "OK\n"
    power_loss()
    start([])
    expect ask("CREATE vm 9 512 1 0 0\n") == "ERR exists\n"
    expect ask("LIST vm\n") == "OK 2000 512\n"
  })
}

test "nothing runs without a valid token" {
  with_server(() => {
    greeting = each("", "AUTH\n", "AUTH token-that-eve-has\n")
    reply = write_bytes("eve", "{greeting}CREATE vm 2000 512 7 4 12\n", 5s)
    expect reply.bytes() == "ERR denied\n"
    expect reply.is_closed()
  })
}

test "each owner has volumes of their own" {
  with_server(() => {
    expect ask("CREATE vm 2000 512 7 4 12\n") == "OK\n"
    connect("bob", owner: "bob")
    expect send("bob", "LIST vm\n") == "ERR no_volume\n"
    connect("bob again", owner: "bob")
    expect send("bob again", "CREATE vm 9 512 1 0 0\n") == "OK\n"
    expect ask("LIST vm\n") == "OK 2000 512\n"
  })
}

test "a bad line closes the connection, and the lines after it aren't run" {
  with_server(() => {
    for line in [
      "HELLO",
      "LIST a/b",
      "LIST {"a".repeat(2_000)}",
      "CREATE vm 0 512 1 0 0",
      "CREATE vm 99999999999999999999 512 1 0 0",
      "CREATE vm 9 511 1 0 0",
      "CREATE vm 9 512 0 1 1",
      "CREATE vm 9 512 1 367 -1",
    ] {
      connect("a")
      reply = write_bytes("a", "{line}\nCREATE vm 9 512 1 0 0\n", 5s)
      expect reply.bytes() == "ERR bad\n"
      expect reply.is_closed()
      close("a")
    }

    expect ask("LIST vm\n") == "ERR no_volume\n"
  })
}

test "when two clients create the same volume at once, only one succeeds" {
  with_server(() => {
    for client in ["a", "b"] { connect(client) }
    replies =
      simulate(only: [], () => tasks.map(["a", "b"], c => send(c, "CREATE vm 9 512 1 0 0\n")))
    expect replies.sorted() == ["ERR exists\n", "OK\n"]
  })
}

test "a shutdown doesn't wait for an idle client" {
  with_server(() => {
    connect("a")
    since = checkpoint()
    send_sigterm()
    expect since.exit_codes() == [0]
    expect checkpoint().at - since.at < 1000
  })
}
