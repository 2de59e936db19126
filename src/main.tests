// These tests run the real main on a simulated network, disk and clock.
import fake_net
import net
import random
import tasks
import server/scenarios { checkpoint, close, send_sigterm, write_bytes }
import ./client {
  ask, batch, connect, large_blocks, large_layout, large_size, put_each, restart, restore, send,
  upload, with_volume, write, write_large,
}
import ./volume

with scenarios

fn with_server(scenario: fn()) { scenarios.run(main, settings: client.settings, scenario) }

test "a volume is created once, and survives a power failure" {
  with_server(() => {
    expect ask("LIST vm\n") == "ERR no_volume\n"
    expect ask("CREATE vm 2000 512 7 4 12\n") == "OK\n"
    restart(:power_loss)
    expect ask("CREATE vm 9 512 1 0 0\n") == "ERR exists\n"
    expect ask("LIST vm\n") == "OK 2000 512\n"
  })
}

test "nothing runs without a valid token" {
  with_server(() => {
    greeting = each("", "AUTH\n", "AUTH token-that-eve-has\n")
    reply = write_bytes("eve", "{greeting}CREATE vm 2000 512 7 4 12\n", 5s)
    expect reply.bytes() == "ERR denied\n"
    expect reply.is_closed()
  })
}

// Runs a server on which Ann has this token.
fn with_anns_token(token: Str, scenario: fn()) {
  tokens = "TOKENS=ann:{token},bob:token-that-bob-has"
  scenarios.run(main, settings: ["--listen", "127.0.0.1:8090", tokens], scenario)
}

test "a passphrase can sign in, and so can the longest token that TOKENS takes" {
  token: Text = each("correct horse battery staple", "x".repeat(16_384))
  with_anns_token(token, () => { expect send("ann", "AUTH {token}\n") == "OK\n" })
}

test "any token that the server starts with signs in its owner, and only if it's exact" (
  seed: u64,
) {
  var rng = random.new(seed)
  pieces = ["a", "Z", "7", " ", "  ", ":", "/", "+", "=", "é", "AUTH "]
  middle = List.filled_by(rng.below(1 << rng.below(12)), _ => pieces[rng.below(pieces.size)])
  token = "<{middle.join("")}>"
  with_anns_token(token, () => {
    expect send("ann", "AUTH {token}\nCREATE vm 9 512 1 0 0\n") == "OK\nOK\n"
    expect send("padded", " AUTH\t {token} \r\nLIST vm\n") == "OK\nOK 9 512\n"
    expect send("bob", "AUTH token-that-bob-has\nLIST vm\n") == "OK\nERR no_volume\n"
    for i, line in ["AUTH{token}", "AUTH {token} x", "AUTH {token[1..]}", "AUTH < {token[1..]}"] {
      expect send("eve {i}", "{line}\n") == "ERR denied\n"
    }
  })
}

// Returns the reply to AUTH, on a new connection from this address.
fn sign_in_from(address: Str, token: Str) -> Text {
  fake_net.at(address)
  socket = net.connect("127.0.0.1", scenarios.port)
  socket.add("AUTH {token}\n".bytes)
  (socket.next() else panic("no reply")).utf8_lossy()
}

test "a public address that keeps guessing is throttled, which locks out nobody's long token" {
  with_server(() => {
    (guesser, neighbor) = (fake_net.nth_address(1), fake_net.nth_address(3))
    for _ in 0..30 { expect sign_in_from(guesser, "guess") == "ERR denied\n" }
    expect sign_in_from(guesser, "guess") == "ERR throttled\n"
    expect sign_in_from(guesser, "token-that-ann-has") == "OK\n"
    expect sign_in_from(neighbor, "guess") == "ERR denied\n"

    scenarios.wait(2s)
    expect sign_in_from(guesser, "guess") == "ERR denied\n"
    expect sign_in_from(guesser, "guess") == "ERR throttled\n"
  })
}

test "a client that doesn't sign in is disconnected after 10 seconds" {
  with_server(() => {
    expect not write_bytes("a", "AU", 9s).is_closed()
    expect write_bytes("a", "", 2s).is_closed()
  })
}

test "each owner has volumes of their own" {
  with_server(() => {
    expect ask("CREATE vm 2000 512 7 4 12\n") == "OK\n"
    connect("bob", owner: "bob")
    expect send("bob", "LIST vm\n") == "ERR no_volume\n"
    connect("bob again", owner: "bob")
    expect send("bob again", "CREATE vm 9 512 1 0 0\n") == "OK\n"
    expect ask("LIST vm\n") == "OK 2000 512\n"
  })
}

test "a bad line closes the connection, and the lines after it aren't run" {
  with_server(() => {
    for line in [
      "HELLO",
      "LIST a/b",
      "LIST {"a".repeat(2_000)}",
      "CREATE vm 0 512 1 0 0",
      "CREATE vm 99999999999999999999 512 1 0 0",
      "CREATE vm 9 511 1 0 0",
      "CREATE vm 9 524289 1 0 0",
      "CREATE vm 9 512 0 1 1",
      "CREATE vm 9 512 1 367 -1",
    ] {
      connect("a")
      reply = write_bytes("a", "{line}\nCREATE vm 9 512 1 0 0\n", 5s)
      expect reply.bytes() == "ERR bad\n"
      expect reply.is_closed()
      close("a")
    }

    expect ask("LIST vm\n") == "ERR no_volume\n"
  })
}

test "when two clients create the same volume at once, only one succeeds" {
  with_server(() => {
    for client in ["a", "b"] { connect(client) }
    replies =
      simulate(only: [], () => tasks.map(["a", "b"], c => send(c, "CREATE vm 9 512 1 0 0\n")))
    expect replies.sorted() == ["ERR exists\n", "OK\n"]
  })
}

test "a second server on the same data exits with code 3, and the first carries on" {
  client.without_grace("2000 512 7 0 0", () => {
    upload(1, [])
    expect scenarios.run_command("--listen 127.0.0.1:8091").exit_code == 3
    expect ask("LIST vm\n") == "OK 2000 512 2020-01-01\n"
  })
}

fn main_then_report_privacy() -> u8 {
  exit_code = main()
  Log.line("new files are private: {FileInfo.are_new_files_private()}")
  exit_code
}

// The store makes its own files private whatever main does, and test/run.py checks those.
test "any other file that the server's process might create is private too" {
  scenarios.run(main_then_report_privacy, settings: client.settings, () => {
    since = checkpoint()
    send_sigterm()
    expect since.was_logged("new files are private: true")
  })
}

test "a shutdown doesn't wait for an idle client" {
  with_server(() => {
    connect("a")
    since = checkpoint()
    send_sigterm()
    expect since.exit_codes() == [0]
    expect checkpoint().at - since.at < 1000
  })
}

// A disk whose blocks are filled with these letters, where "0" is an empty block.
fn disk(letters: Str) -> List<u8> {
  letters.bytes.flat_map(letter => List.filled(512, if letter == '0' { u8(0) } else { letter }))
}

// This runs many times, each with a different fault inside `simulate`: a crash, a power loss, a
// full disk or a failed sync, during the upload, the seal or the folding of night 1.
test "whatever fails, a night is sealed whole or not at all, and the other points are unchanged" {
  with_volume("1536 512 2 0 0", () => {
    upload(1, [write(0, "a".repeat(1_536))])
    upload(2, ["EMPTY 512 512\n"])
    connect("a")
    reply = simulate(() => {
      replies = send("a", "{client.begin(3)}{write(0, "c".repeat(512))}EMPTY 1024 512\nSEAL\n")
      scenarios.wait(1s)
      replies
    })

    close("a")
    was_lost = ask("LIST vm\n") == "OK 1536 512 2020-01-01 2020-01-02\n"
    if was_lost {
      expect reply != "OK\nOK\n"
      expect restore(1, none, disk("???")) == disk("aaa")
      upload(3, [])
      expect restore(3, none, disk("???")) == disk("a0a")
    } else {
      expect restore(3, none, disk("???")) == disk("c00")
      expect restore(3, 2, disk("a0a")) == disk("c00")
    }

    restart(:power_loss)
    in_grace = if was_lost { " 2020-01-01" } else { "" }
    expect ask("LIST vm\n") == "OK 1536 512{in_grace} 2020-01-02 2020-01-03\n"
    expect restore(2, none, disk("???")) == disk("a0a")
  })
}

test "a restore that races with the seal that expires its point is either whole or refused" {
  client.without_grace("1536 512 1 0 0", () => {
    upload(1, [write(0, "a".repeat(512))])
    for name in ["reader", "writer"] { connect(name) }
    expect send("writer", "{client.begin(2)}EMPTY 0 1536\n") == "OK\n"
    (restored, sealed) = simulate(only: [], () => {
      tasks.all(() => send("reader", "RESTORE vm 2020-01-01\n"), () => send("writer", "SEAL\n"))
    })

    expect sealed == "OK\n"
    expect restored == "ERR no_point\n"
      or restored == "OK 1536\nEMPTY 0 1536\n{write(0, "a".repeat(512))}END\n"
    expect ask("LIST vm\n") == "OK 1536 512 2020-01-02\n"
  })
}

// ## Freeing space

test "no bytes stay stored that were undone, overwritten after a mark or discarded" {
  with_volume(large_layout(daily: 7), () => {
    marked = "{client.begin(1)}{write_large("a")}MARK m\n"
    expect ask(marked + write_large("x")) == "OK\nOK\n"

    again = "RESUME vm 2020-01-01\n{write_large("y")}"
    (requests, replies, count) = each(
      ("", "", large_blocks),
      ("{again}EMPTY 0 512\nMARK n\n", "OK m\nOK\n", large_blocks - 1),
      ("{again}EMPTY 0 1024\nSEAL\n", "OK m\nOK\n", large_blocks - 2),
      ("{client.begin(1)}{write(0, "b")}SEAL\n", "OK\nOK\n", 1),
      ("DISCARD vm\n", "OK\n", 0),
    )
    connect("a")
    expect client.send_until("a", requests, replies, timeout: 5s) == replies
    client.expect_stored_count(count)
  })
}

// ## A change that's saved late
// The store may save overlapping changes in either order, but the simulated one doesn't. So these
// tests run the server beside a task that thins Ann's vm late, once she creates the volume "cue".

fn anns(name: volume.Name) -> volume.VolumeId { volume.VolumeId { owner: "ann", name } }

fn has_cue() -> Bool { database.state().volume_ids().has(anns("cue")) }

fn main_with_late_thinning(is_declared: Bool) -> u8 {
  settings = set_up()
  with Log = damage.LogWatcher {},
      saved_state.Store = saved_state_disk.open_in(database, settings.data, store_options),
      Notes = Notebook(settings.grace_period),
      Thinnings = UnderWay() {
    tasks.cancel_when(
      () => serve(settings),
      () => {
        thin_late(is_declared)
        _ = tasks.sleep(forever)
      },
    )
  }

  0
}

// The change knows of no download. Unless it's declared, no download knows of it either.
fn thin_late(is_declared: Bool) {
  if has_cue() { return }  // This is a restart.
  while not has_cue() {
    if tasks.sleep(100ms) is not :woke { return }
  }

  thinning: thinnings.Thinning? = if is_declared { thinnings.Thinning(anns("vm")) } else { none }
  if tasks.sleep(3s) is :woke { state.commit((draft, _) => draft.thin(anns("vm"), [])) }
  _ = take thinning
}

test "a restore's grace isn't lost to a change that set out before it and is saved after it" {
  scenarios.run(() => main_with_late_thinning(is_declared: true), settings: client.settings, () => {
    expect ask("CREATE vm 512 512 1 0 0\n") == "OK\n"
    upload(1, [write(0, "a".repeat(512))])
    expect ask("CREATE cue 512 512 1 0 0\n") == "OK\n"
    scenarios.wait(1s)
    expect restore(1, none, disk("?")) == disk("a")

    scenarios.wait(5s)
    restart(:power_loss)
    upload(2, ["EMPTY 0 512\n"])
    expect restore(1, none, disk("?")) == disk("a")
  })
}

test "a restore whose point has gone stops, and sends no other night's bytes and no END" {
  settings = client.settings + ["--restore-grace", "0"]
  scenarios.run(() => main_with_late_thinning(is_declared: false), settings: settings, () => {
    expect ask("CREATE vm {large_size} 512 1 0 0\n") == "OK\n"
    upload(1, [write_large("1")])
    client.crash_on_full_disk(next_night: 2)
    slow = client.stall("RESTORE vm 2020-01-01\n")
    scenarios.wait(1s)

    scenarios.set_disk_fault(:ok)
    night = "{client.begin(2)}{write_large("2")}SEAL\n"
    expect scenarios.becomes_true(30s, () => ask(night) == "OK\nOK\n")
    expect ask("CREATE cue 512 512 1 0 0\n") == "OK\n"
    scenarios.wait(5s)

    page = put_each("1", end: batch)
    expect client.read_rest(slow)
      == "OK\nOK {large_size}\nEMPTY 0 {large_size}\n{page}ERR no_point\n"
  })
}
