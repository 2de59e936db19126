// These tests run the real main. A disk is shown as a letter for each block, and "0" is an empty
// one.
import random
import sim
import tasks
import server/scenarios { becomes_true, close, kill, power_loss, set_disk_fault, start, wait }
import ./client {
  ask, batch, begin, connect, expect_replies, expect_stored_count, four_blocks, large_layout,
  large_size, noise, point, put, put_each, race, restart, restore_large, send, Stop, upload,
  with_volume, write, write_large,
}

with scenarios

const create_vm = "CREATE vm {four_blocks}\n"

fn seal_ab00() { upload(1, [put(0, "a"), put(1, "b")]) }

fn seal_two_nights() {
  seal_ab00()
  upload(2, [put(0, "c"), put(3, "d")])
}

// Seals the first night of a volume, with these letters in its first two blocks.
fn seal_first(name: Str, letters: Str, owner: Str = "ann") {
  records = put(0, letters[..1]) + put(1, letters[1..])
  expect ask("BEGIN {name} 2020-01-01\n{records}SEAL\n", owner) == "OK\nOK\n"
}

fn expect_first(name: Str, letters: Str, owner: Str = "ann") {
  records = put(0, letters[..1]) + put(1, letters[1..])
  expect ask("RESTORE {name} 2020-01-01\n", owner) == "OK 2048\nEMPTY 0 2048\n{records}END\n"
}

// Returns the moment that the request gets "OK", before any work that follows it is done.
fn ask_briefly(request: Str) {
  expect client.read_first(client.stall(request), 6) == "OK\nOK\n"
}

// One of the ways is not to restart at all.
fn restart_in_each_way() {
  if each(false, true) { restart(each(Stop.all)) }
}

test "a deleted volume is gone and its blocks are freed, however the server then stops" {
  with_volume(four_blocks, () => {
    seal_two_nights()
    ask_briefly("DELETE vm 2020-01-02\n")
    restart_in_each_way()
    for request in [
      "LIST vm",
      "RESTORE vm 2020-01-02",
      "BEGIN vm 2020-01-03 2020-01-02",
      "RESUME vm 2020-01-03",
      "DISCARD vm",
      "DELETE vm 2020-01-02",
    ] {
      expect ask("{request}\n") == "ERR no_volume\n"
    }

    expect_stored_count(0)
  })
}

test "DELETE has to name the newest point, or none if there is none" {
  with_volume(four_blocks, () => {
    seal_two_nights()
    for words in ["vm", "vm 2020-01-01", "vm 2020-01-03"] {
      expect ask("DELETE {words}\n") == "ERR stale\n"
    }

    for words in ["", "vm soon", "vm 2020-01-02 2020-01-01", "a/b"] {
      expect ask("DELETE {words}\n") == "ERR bad\n"
    }

    expect ask("LIST vm\n") == "OK 2048 512 2020-01-01 2020-01-02\n"
    expect point(2) == "cb0d"

    expect ask("CREATE new {four_blocks}\nDELETE new 2020-01-01\n") == "OK\nERR stale\n"
    expect ask("DELETE new\n") == "OK\n"
  })
}

test "an upload holds up a DELETE, but a paused night goes with its volume" {
  with_volume(four_blocks, () => {
    seal_ab00()
    connect("a")
    expect send("a", begin(2) + put(2, "x")) == "OK\n"
    expect ask("DELETE vm 2020-01-01\n") == "ERR busy\n"
    expect ask("DELETE vm\n") == "ERR stale\n"
    expect send("a", "MARK m\n") == "OK\n"
    expect send("a", put(3, "y").repeat(each(0, batch)) + "EMPTY 2048 1\n") == "ERR range\n"

    expect ask("DELETE vm 2020-01-01\n") == "OK\n"
    expect ask("{create_vm}RESUME vm 2020-01-02\n") == "OK\nERR no_mark\n"
    expect ask("BEGIN vm 2020-01-02\nSEAL\n") == "OK\nOK\n"
    expect point(2) == "0000"
    expect_stored_count(0)
  })
}

fn seal_large_nights() {
  for night, letter in ["a", "b"] { upload(night + 1, [write_large(letter)]) }
}

test "a deleted volume's name can be used again at once, and nothing of the old one shows" {
  with_volume(large_layout(daily: 7), () => {
    seal_large_nights()
    again = "CREATE vm 2048 512 1 0 0\nLIST vm\n"
    if each(false, true) {
      ask_briefly("DELETE vm 2020-01-02\n")
      restart(:kill)
      expect_replies(again, "OK\nOK 2048 512\n")
    } else {
      expect_replies("DELETE vm 2020-01-02\n{again}", "OK\nOK\nOK 2048 512\n")
    }

    upload(1, [write(512, "c".repeat(100))])
    restored = "OK 2048\nEMPTY 0 2048\n{write(512, "c".repeat(100) + "\u{0}".repeat(412))}END\n"
    expect ask("RESTORE vm 2020-01-01\n") == restored
    wait(10m, jumps: 4)
    expect ask("RESTORE vm 2020-01-01\n") == restored
    expect_stored_count(1)
  })
}

test "a held day means the new volume's point, even if a deleted one had that day too" {
  layout = "1024 512 7 0 0"
  client.without_grace(layout, () => {
    upload(1, [write(0, "o".repeat(1_024))])
    expect_replies("{delete_vm}CREATE vm {layout}\n", "OK\nOK\n")
    upload(1, [write(0, "n".repeat(1_024))])
    upload(2, [put(0, "m")])
    expect ask("RESTORE vm 2020-01-02 2020-01-01\n") == "OK 1024\n{put(0, "m")}END\n"
    expect ask("RESTORE vm 2020-01-02\n")
      == "OK 1024\nEMPTY 0 1024\n{put(0, "m")}{put(1, "n")}END\n"
  })
}

test "freeing a large volume carries on after a restart, with no request" {
  with_volume(large_layout(daily: 7), () => {
    seal_large_nights()
    ask_briefly("DELETE vm 2020-01-02\n")
    restart_in_each_way()
    expect_stored_count(0)
  })
}

test "deleting a volume changes no other, of mine or of another owner's" {
  with_volume(four_blocks, () => {
    expect ask("CREATE vm2 {four_blocks}\n") == "OK\n"
    for name in ["vm", "vm2"] { seal_first(name, "ab") }
    expect ask("DELETE vm 2020-01-01\n", "bob") == "ERR no_volume\n"
    expect ask(create_vm, "bob") == "OK\n"
    seal_first("vm", "ab", "bob")

    // Their grace periods don't hold this up, either.
    if each(false, true) {
      expect_first("vm2", "ab")
      expect_first("vm", "ab", "bob")
    }

    expect ask("DELETE vm 2020-01-01\n") == "OK\n"
    wait(10m, jumps: 4)
    expect_first("vm2", "ab")
    expect_first("vm", "ab", "bob")
    expect_stored_count(4)
  })
}

test "a volume can be deleted on a full disk, which frees its blocks" {
  with_volume(four_blocks, () => {
    expect ask("CREATE vm2 {four_blocks}\n") == "OK\n"
    seal_first("vm", "ab")
    seal_first("vm2", "cd")
    client.fill_disk()
    expect ask("BEGIN vm2 2020-01-02 2020-01-01\n") == "ERR full\n"

    expect ask("DELETE vm 2020-01-01\n") == "OK\n"
    expect_first("vm2", "cd")
    expect_stored_count(2)
  })
}

// The space that the store's files take, apart from what it holds in reserve.
fn table_bytes() -> Int {
  var total = 0
  scenarios.main_host().edit_disk(disk => {
    for name, bytes in disk.files {
      if name.ends_with(".table") { total += bytes.size }
    }
  })

  total
}

// vm holds a first night that's sealed if the request is a DELETE, and otherwise paused.
fn expect_room_back_on_full_disk(request: Str) {
  (small, large) = (4 << 20, 12 << 20)
  with_volume("{small} 65536 7 0 0", () => {
    expect ask("CREATE vm2 {large} 65536 7 0 0\n") == "OK\n"
    ending = if request.starts_with("DELETE") { "SEAL" } else { "MARK m" }
    for (name, size, last_line) in [("vm", small, ending), ("vm2", large, "SEAL")] {
      night = "BEGIN {name} 2020-01-01\n{write(0, noise(size, size))}{last_line}\n"
      expect_replies(night, "OK\nOK\n")
    }

    wait(1m)
    before = table_bytes()
    client.fill_disk()
    ask_briefly(request)
    restart_in_each_way()
    expect becomes_true(1m, () => table_bytes() <= before - small)

    night = "BEGIN vm2 2020-01-02 2020-01-01\n{write(0, noise(0, small / 2))}SEAL\n"
    client.expect_recovery(1m)
    expect_replies(night, "OK\nOK\n")
  })
}

test "a full server gets a deleted volume's room back, even if more data stays than went" {
  set_time_limit(120s)
  expect_room_back_on_full_disk("DELETE vm 2020-01-01\n")
}

test "it gets a discarded night's room back too" {
  set_time_limit(120s)
  expect_room_back_on_full_disk("DISCARD vm\n")
}

fn fresh_block(edit rng: random.Rng) -> Text { noise(rng.below(1 << 48), 512) }

test "what I give up to make room leaves the files, whatever comes before and after" (seed: u64) {
  var rng = random.new(seed)
  with_volume(four_blocks, () => {
    sealed = List.filled_by(4, _ => fresh_block(edit rng))
    upload(1, [write(0, sealed.join(""))])

    // Some writes put the sealed bytes back, and some follow the last mark.
    var given_up = List<Text>(), records = "MARK m\n", replies = "OK\nOK\n"
    for _ in 0..rng.below(8) {
      block = rng.below(4)
      match rng.below(4) {
        0 => {
          records.add("MARK m\n")
          replies.add("OK\n")
        }
        1 => records.add(write(block * 512, sealed[block]).repeat(batch))
        else => {
          given_up.push(fresh_block(edit rng))
          records.add(write(block * 512, given_up[given_up.size - 1]).repeat(batch))
        }
      }
    }

    expect_replies("{begin(2)}{records}EMPTY 2048 1\n", "{replies}ERR range\n")
    if rng.below(4) == 0 {
      ask_briefly(delete_vm)
      given_up.extend(sealed)
    } else {
      ask_briefly("DISCARD vm\n")
    }

    match rng.below(4) {
      0 => kill()
      1 => power_loss()
      2 => _ = ask("{begin(2)}MARK n\n")
      else => {}
    }

    if not scenarios.program_is_running() { start([]) }
    wait(1m)
    for bytes in given_up { expect scenarios.count_files_containing(bytes[..32]) == 0 }
  })
}

test "a deleted volume stops counting toward the owner's 1,000 at once" {
  with_volume(four_blocks, () => {
    requests = List.filled_by(999, n => "CREATE v{n} {four_blocks}\n").join("")
    expect_replies(requests, "OK\n".repeat(999))

    extra = "CREATE extra {four_blocks}\n"
    expect ask(extra) == "ERR too_many\n"
    seal_ab00()
    expect ask("DELETE vm 2020-01-01\n{extra}{create_vm}") == "OK\nOK\nERR too_many\n"
  })
}

// ## Restores

test "a download holds up a DELETE, and so does its grace period, so it can be repeated" {
  with_volume(large_layout(daily: 7), () => {
    seal_large_nights()
    slow = client.stall("RESTORE vm 2020-01-01\n")
    expect ask("DELETE vm 2020-01-01\n") == "ERR stale\n"
    expect ask("DELETE vm 2020-01-02\n") == "ERR busy\n"

    _ = take slow
    restart_in_each_way()
    wait(59m, jumps: 4)
    expect ask("DELETE vm 2020-01-02\n") == "ERR busy\n"
    expect restore_large(1) == "a".repeat(large_size)

    wait(59m, jumps: 4)
    expect ask("DELETE vm 2020-01-02\n") == "ERR busy\n"
    wait(61s)
    expect ask("DELETE vm 2020-01-02\n") == "OK\n"
  })
}

test "with no grace period, a DELETE only waits for the download, even one that has no hold" {
  client.without_grace(large_layout(daily: 7), () => {
    seal_large_nights()
    if each(false, true) { client.crash_on_full_disk(next_night: 3) }
    slow = client.stall("RESTORE vm 2020-01-01\n")
    wait(1s)

    set_disk_fault(:ok)
    client.expect_recovery(30s)
    expect ask("DELETE vm 2020-01-02\n") == "ERR busy\n"

    blocks = put_each("a")
    expect client.read_rest(slow) == "OK\nOK {large_size}\nEMPTY 0 {large_size}\n{blocks}END\n"
    expect ask("DELETE vm 2020-01-02\n") == "OK\n"
  })
}

test "a refused restore doesn't hold up a DELETE" {
  with_volume(four_blocks, () => {
    seal_ab00()
    expect ask("RESTORE vm 2020-01-01 FROM 100\n") == "ERR bad\n"
    expect ask("DELETE vm 2020-01-01\n") == "OK\n"
  })
}

// ## Several connections

const delete_vm = "DELETE vm 2020-01-01\n"

test "when a DELETE races another request, only one gets OK" {
  with_volume(four_blocks, () => {
    seal_ab00()
    expect ask("{begin(2)}MARK m\n") == "OK\nOK\n"
    (request, reply, refusal) = each(
      (begin(2), "OK\n", "ERR busy\n"),
      ("RESUME vm 2020-01-02\n", "OK m\n", "ERR busy\n"),
      (
        "RESTORE vm 2020-01-01\n",
        "OK 2048\nEMPTY 0 2048\n{put(0, "a")}{put(1, "b")}END\n",
        "ERR busy\n",
      ),
      (delete_vm, "OK\n", "ERR no_volume\n"),
    )
    connect("a")
    replies = race(delete_vm, request)
    expect replies == ("OK\n", "ERR no_volume\n") or replies == (refusal, reply)
    if replies.0 == "ERR busy\n" { expect point(1) == "ab00" } else { expect_stored_count(0) }
  })
}

test "a DELETE that races a SEAL never gets the night that it didn't name" {
  with_volume(four_blocks, () => {
    seal_ab00()
    connect("a")
    expect send("a", begin(2) + put(2, "c")) == "OK\n"
    (sealed, deleted) = race("SEAL\n", delete_vm)
    expect sealed == "OK\n" and (deleted == "ERR busy\n" or deleted == "ERR stale\n")
    expect point(2) == "abc0"
  })
}

test "of two CREATEs that wait for a deleted volume, one gets the name and none of the blocks" {
  with_volume(large_layout(daily: 7), () => {
    seal_large_nights()
    for name in ["a", "b"] { connect(name) }
    ask_briefly("DELETE vm 2020-01-02\n")
    replies = tasks.map(["a", "b"], name => send(name, "CREATE vm {large_layout(daily: 7)}\n"))
    expect replies.sorted() == ["ERR exists\n", "OK\n"]

    upload(1, [])
    expect ask("RESTORE vm 2020-01-01\n") == "OK {large_size}\nEMPTY 0 {large_size}\nEND\n"
  })
}

test "a replaced connection doesn't hold up a DELETE, and can't touch the next volume" {
  with_volume(four_blocks, () => {
    connect("old")
    expect send("old", "{begin(1)}{put(0, "x")}MARK m\n{put(1, "x")}") == "OK\nOK\n"
    expect ask("RESUME vm 2020-01-01\n") == "OK m\n"
    expect ask("DELETE vm\n{create_vm}") == "OK\nOK\n"

    connect("new")
    expect send("new", "{begin(1)}{put(3, "d")}MARK m\n") == "OK\nOK\n"
    expect send("old", "EMPTY 1536 512\n" + each("SEAL\n", "MARK n\n")) == "ERR replaced\n"
    expect send("new", "SEAL\n") == "OK\n"
    expect point(1) == "000d"
  })
}

// ## Failures
// These run many times, each with a different fault inside `simulate`.

test "whatever fails, a volume is whole or gone, and is whole if its DELETE was refused" {
  with_volume(four_blocks, () => {
    seal_ab00()
    expect ask("{begin(2)}{put(2, "x")}MARK m\n") == "OK\nOK\n"
    connect("a")
    reply = simulate(() => send("a", delete_vm))
    close("a")

    client.expect_recovery(1m)
    if ask("LIST vm\n") == "ERR no_volume\n" {
      expect reply != "ERR full\n"
      expect_stored_count(0)
    } else {
      expect reply != "OK\n"
      expect ask("RESUME vm 2020-01-02\nSEAL\n") == "OK m\nOK\n"
      expect point(1) == "ab00" and point(2) == "abx0"
    }
  })
}

test "whatever fails while a volume is freed, nothing of it shows in the next of its name" {
  // A batch has 8 of these blocks.
  (block_size, size) = (512 << 10, 10 * (512 << 10))
  layout = "{size} {block_size} 7 0 0"
  with_volume(layout, () => {
    records = List.filled_by(10, block => write(block * block_size, "a")).join("")
    expect_replies("{begin(1)}{records}SEAL\n", "OK\nOK\n")
    connect("a")

    // The store ends a change with a panic if its rows can't be read, which may happen to both the
    // housekeeper and the CREATE.
    sim.allow_panics(2)
    ask_briefly(delete_vm)
    _ = simulate(() => send("a", "CREATE vm {layout}\n"))
    close("a")

    expect becomes_true(1m, () => ask("CREATE vm {layout}\n") == "ERR exists\n")
    upload(1, [])
    expect ask("RESTORE vm 2020-01-01\n") == "OK {size}\nEMPTY 0 {size}\nEND\n"
    expect_stored_count(0)
  })
}
