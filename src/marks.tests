// These tests run the real main. A disk is shown as a letter for each block, and "0" is an empty
// one.
import server/scenarios { becomes_true, checkpoint, close, power_loss, set_disk_fault, start }
import ./client { ask, begin, connect, send, upload, with_volume, write }

with scenarios

const four_blocks = "2048 512 7 0 0"

fn put(block: Int, letter: Str) -> Text { write(block * 512, letter.repeat(512)) }

fn point(night: Int) -> Text {
  disk = client.restore(night, none, List.filled(2_048, u8('?')))
  letters = disk.chunks(512).map(block => {
    expect block.all(byte => byte == block[0])
    if block[0] == 0 { u8('0') } else { block[0] }
  })

  letters.utf8_lossy()
}

fn resume(night: Int) -> Text { "RESUME vm {client.date(night)}\n" }

test "a night carries on from its last mark, however its connection ended" {
  with_volume(four_blocks, () => {
    connect("a")
    expect send("a", "{begin(1)}{put(0, "a")}MARK one\n") == "OK\nOK\n"
    expect send("a", "{put(1, "b")}MARK two\n") == "OK\n"

    // The second is enough to fill a batch, so it reaches the store.
    expect send("a", put(2, "x") + each("", put(1, "x").repeat(512))) == ""
    match each("drop", "silence", "stop", "kill", "power") {
      "drop" => close("a")
      "silence" => scenarios.wait(11m, jumps: 4)
      stop => {
        match stop {
          "stop" => scenarios.send_sigterm()
          "kill" => scenarios.kill()
          else => power_loss()
        }

        start([])
      }
    }

    expect ask("LIST vm\n") == "OK 2048 512\n"
    expect ask("RESTORE vm 2020-01-01\n") == "ERR no_point\n"
    expect ask("{resume(1)}{put(3, "d")}SEAL\n") == "OK two\nOK\n"
    expect point(1) == "ab0d"
    expect ask(resume(1)) == "ERR no_mark\n"
  })
}

// The ticket's disk is 64 MiB, and test/run.py has that one.
test "whatever followed the mark is undone each time, even over many batches" {
  size = 1_100 * 512
  with_volume("{size} 512 7 0 0", () => {
    upload(1, [write(0, "a".repeat(size))])
    marked = "{begin(2)}EMPTY 0 512\n{write(512, "b".repeat(100))}MARK m\n"
    undone = "{write(0, "x".repeat(size))}EMPTY {size / 2} {size / 2}\nEMPTY {size} 1\n"
    expect ask(marked + undone) == "OK\nOK\nERR range\n"
    expect ask(resume(2) + write(0, "y".repeat(size))) == "OK m\n"
    expect ask("{resume(2)}{write(612, "c".repeat(100))}SEAL\n") == "OK m\nOK\n"

    block = write(512, "b".repeat(100) + "c".repeat(100) + "a".repeat(312))
    expect ask("RESTORE vm 2020-01-02 2020-01-01\n") == "OK {size}\nEMPTY 0 512\n{block}END\n"
  })
}

test "a mark needs a label that could be a volume's name, and a night" {
  with_volume(() => {
    expect ask("MARK m\n") == "ERR bad\n"
    for line in ["MARK", "MARK a/b", "MARK a b", "MARK {"a".repeat(65)}", resume(1)] {
      expect ask("{begin(1)}{line}\n") == "OK\nERR bad\n"
    }

    label = "a.-_0Z".repeat(11)[..64]
    expect ask("{begin(1)}MARK {label}\nMARK\n") == "OK\nOK\nERR bad\n"
    expect ask(resume(1)) == "OK {label}\n"
  })
}

test "a paused night keeps its bytes while the point that also had them is thinned" {
  with_volume("2048 512 1 0 0", () => {
    upload(1, [put(0, "a"), put(1, "b")])
    expect point(1) == "ab00"
    upload(2, [put(0, "c")])
    tail = (put(0, "x") + put(1, "x")).repeat(each(1, 256))
    connect("a")
    expect send("a", "{begin(3)}{put(0, "a")}EMPTY 512 512\nMARK m\n{tail}") == "OK\nOK\n"
    is_dropped = each(true, false)
    if is_dropped { close("a") }

    expect ask("LIST vm\n") == "OK 2048 512 2020-01-01 2020-01-02\n"
    for _ in 0..7 {
      scenarios.wait(62m / 7, jumps: 2)
      if not is_dropped { expect send("a", "EMPTY 0 0\n") == "" }
    }

    expect ask("LIST vm\n") == "OK 2048 512 2020-01-02\n"

    // Reading night 2 gives it a grace period of its own.
    if each(false, true) {
      expect point(2) == "cb00"
      if not is_dropped { close("a") }
      scenarios.wait(62m, jumps: 4)
    }

    expect ask("{resume(3)}SEAL\n") == "OK m\nOK\n"
    expect ask("LIST vm\n") == "OK 2048 512 2020-01-03\n"
    expect point(3) == "a000"
  })
}

// ## Discarding

// Seals night 1 as ab00, and leaves night 2 marked on the connection "a", with x in this block.
fn mark_second_night(block: Int = 2) {
  upload(1, [put(0, "a"), put(1, "b")])
  connect("a")
  expect send("a", "{begin(2)}{put(block, "x")}MARK m\n") == "OK\nOK\n"
}

test "a paused night outlasts refused requests and a month, but not a BEGIN that's accepted" {
  with_volume(four_blocks, () => {
    mark_second_night()
    close("a")
    expect ask("BEGIN vm 2020-01-03\n") == "ERR stale\n"
    expect ask("BEGIN vm 2020-01-01 2020-01-01\n") == "ERR past\n"
    expect ask("BEGIN vm 9999-12-31 2020-01-01\n") == "ERR future\n"
    expect ask(resume(3)) == "ERR no_mark\n"
    expect ask("RESTORE vm 2020-01-01 2020-01-02\n") == "ERR no_held_point\n"

    for request in [resume(2), "DISCARD vm\n"] { expect ask(request, "bob") == "ERR no_volume\n" }
    expect ask("CREATE vm {four_blocks}\n", "bob") == "OK\n"
    for request in [resume(2), "DISCARD vm\n"] { expect ask(request, "bob") == "ERR no_mark\n" }
    expect ask("BEGIN vm 2020-01-02\n{put(2, "z")}MARK bobs\n", "bob") == "OK\nOK\n"
    expect ask(resume(2), "bob") == "OK bobs\n"
    expect ask("DISCARD vm\n", "bob") == "OK\n"

    scenarios.wait(scenarios.day * 30, jumps: 4)
    expect ask(resume(2)) == "OK m\n"
    if each(false, true) {
      expect ask("{resume(2)}SEAL\n") == "OK m\nOK\n"
      expect point(2) == "abx0"
    } else {
      expect ask(begin(2)) == "OK\n"
      expect ask(resume(2)) == "ERR no_mark\n"
      expect ask("BEGIN vm 2020-01-03 2020-01-01\nSEAL\n") == "OK\nOK\n"
      expect point(3) == "ab00"
    }
  })
}

test "DISCARD is refused while a night is being uploaded, or if none is paused" {
  with_volume(four_blocks, () => {
    expect ask("DISCARD vm\n") == "ERR no_mark\n"
    connect("a")
    expect send("a", begin(1)) == "OK\n"
    expect ask("DISCARD vm\n") == "ERR busy\n"
    close("a")
    expect ask("DISCARD vm\n") == "ERR no_mark\n"

    expect ask("{begin(1)}{put(0, "x")}MARK m\n") == "OK\nOK\n"
    expect ask("DISCARD vm\nLIST vm\n") == "OK\nOK 2048 512\n"
    power_loss()
    start([])
    expect ask(resume(1)) == "ERR no_mark\n"
    upload(1, [])
    expect point(1) == "0000"
  })
}

test "a night that finds the disk full can be resumed once there's room" {
  with_volume(four_blocks, () => {
    mark_second_night(block: 0)
    set_disk_fault(:full)
    expect send("a", "{put(1, "y")}MARK n\n") == "ERR full\n"
    expect ask(begin(2)) == "ERR full\n"

    set_disk_fault(:ok)
    expect becomes_true(30s, () => ask("{resume(2)}SEAL\n") == "OK m\nOK\n")
    expect point(2) == "xb00"
  })
}

test "a paused night can be discarded on a full disk, which frees its space" {
  with_volume(four_blocks, () => {
    mark_second_night(block: 0)
    client.fill_disk()
    expect send("a", "{put(1, "y")}MARK n\n") == "ERR full\n"

    since = checkpoint()
    expect ask("DISCARD vm\n") == "OK\n"
    expect ask("DISCARD vm\n") == "ERR no_mark\n"
    expect becomes_true(1m, () => since.was_logged("swept 2020-01-02"))
  })
}
