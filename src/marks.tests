// These tests run the real main. A disk is shown as a letter for each block, and "0" is an empty
// one.
import tasks
import server/scenarios { becomes_true, checkpoint, close, set_disk_fault }
import ./client {
  ask, batch, begin, connect, four_blocks, large_layout, large_size, point, put, race, restart,
  send, Stop, upload, with_volume, write, write_large,
}

with scenarios

fn resume(night: Int) -> Text { "RESUME vm {client.date(night)}\n" }

test "a night carries on from its last mark, however its connection ended" {
  with_volume(four_blocks, () => {
    connect("a")
    expect send("a", "{begin(1)}{put(0, "a")}MARK one\n") == "OK\nOK\n"
    expect send("a", "{put(1, "b")}MARK two\n") == "OK\n"

    // The second is enough to fill a batch, so it reaches the store.
    expect send("a", put(2, "x") + each("", put(1, "x").repeat(batch))) == ""
    match each("drop", "silence", "restart") {
      "drop" => close("a")
      "silence" => scenarios.wait(11m, jumps: 4)
      else => restart(each(Stop.all))
    }

    expect ask("LIST vm\n") == "OK 2048 512\n"
    expect ask("RESTORE vm 2020-01-01\n") == "ERR no_point\n"
    expect ask("{resume(1)}{put(3, "d")}SEAL\n") == "OK two\nOK\n"
    expect point(1) == "ab0d"
    expect ask(resume(1)) == "ERR no_mark\n"
  })
}

test "whatever followed the mark is undone each time, even over many batches" {
  with_volume(large_layout(daily: 7), () => {
    upload(1, [write_large("a")])
    marked = "{begin(2)}EMPTY 0 512\n{write(512, "b".repeat(100))}MARK m\n"
    half = large_size / 2
    undone = "{write_large("x")}EMPTY {half} {half}\nEMPTY {large_size} 1\n"
    expect ask(marked + undone) == "OK\nOK\nERR range\n"
    expect ask(resume(2) + write_large("y")) == "OK m\n"
    expect ask("{resume(2)}{write(612, "c".repeat(100))}SEAL\n") == "OK m\nOK\n"

    block = write(512, "b".repeat(100) + "c".repeat(100) + "a".repeat(312))
    expect ask("RESTORE vm 2020-01-02 2020-01-01\n") == "OK {large_size}\nEMPTY 0 512\n{block}END\n"
  })
}

test "a mark needs a label that could be a volume's name, and a night" {
  with_volume(() => {
    expect ask("MARK m\n") == "ERR bad\n"
    for line in ["MARK", "MARK a/b", "MARK a b", "MARK {"a".repeat(65)}", resume(1)] {
      expect ask("{begin(1)}{line}\n") == "OK\nERR bad\n"
    }

    label = "a.-_0Z".repeat(11)[..64]
    expect ask("{begin(1)}MARK {label}\nMARK\n") == "OK\nOK\nERR bad\n"
    expect ask(resume(1)) == "OK {label}\n"
  })
}

test "a paused night keeps its bytes while the point that also had them is thinned" {
  with_volume("2048 512 1 0 0", () => {
    upload(1, [put(0, "a"), put(1, "b")])
    expect point(1) == "ab00"
    upload(2, [put(0, "c")])
    tail = (put(0, "x") + put(1, "x")).repeat(each(1, batch / 2))
    connect("a")
    expect send("a", "{begin(3)}{put(0, "a")}EMPTY 512 512\nMARK m\n{tail}") == "OK\nOK\n"
    is_dropped = each(true, false)
    if is_dropped { close("a") }

    expect ask("LIST vm\n") == "OK 2048 512 2020-01-01 2020-01-02\n"
    for _ in 0..7 {
      scenarios.wait(62m / 7, jumps: 2)
      if not is_dropped { expect send("a", "EMPTY 0 0\n") == "" }
    }

    expect ask("LIST vm\n") == "OK 2048 512 2020-01-02\n"

    // Reading night 2 gives it a grace period of its own.
    if each(false, true) {
      expect point(2) == "cb00"
      if not is_dropped { close("a") }
      scenarios.wait(62m, jumps: 4)
    }

    expect ask("{resume(3)}SEAL\n") == "OK m\nOK\n"
    expect ask("LIST vm\n") == "OK 2048 512 2020-01-03\n"
    expect point(3) == "a000"
  })
}

// ## Discarding

// Seals night 1 as ab00, and leaves night 2 marked on the connection "a", with x in this block.
fn mark_second_night(block: Int = 2) {
  upload(1, [put(0, "a"), put(1, "b")])
  connect("a")
  expect send("a", "{begin(2)}{put(block, "x")}MARK m\n") == "OK\nOK\n"
}

test "a paused night outlasts refused requests and a month, but not a BEGIN that's accepted" {
  with_volume(four_blocks, () => {
    mark_second_night()
    close("a")
    expect ask("BEGIN vm 2020-01-03\n") == "ERR stale\n"
    expect ask("BEGIN vm 2020-01-01 2020-01-01\n") == "ERR past\n"
    expect ask("BEGIN vm 9999-12-31 2020-01-01\n") == "ERR future\n"
    expect ask(resume(3)) == "ERR no_mark\n"
    expect ask("RESTORE vm 2020-01-01 2020-01-02\n") == "ERR no_held_point\n"

    for request in [resume(2), "DISCARD vm\n"] { expect ask(request, "bob") == "ERR no_volume\n" }
    expect ask("CREATE vm {four_blocks}\n", "bob") == "OK\n"
    for request in [resume(2), "DISCARD vm\n"] { expect ask(request, "bob") == "ERR no_mark\n" }
    expect ask("BEGIN vm 2020-01-02\n{put(2, "z")}MARK bobs\n", "bob") == "OK\nOK\n"
    expect ask(resume(2), "bob") == "OK bobs\n"
    expect ask("DISCARD vm\n", "bob") == "OK\n"

    scenarios.wait(scenarios.day * 30, jumps: 4)
    expect ask(resume(2)) == "OK m\n"
    if each(false, true) {
      expect ask("{resume(2)}SEAL\n") == "OK m\nOK\n"
      expect point(2) == "abx0"
    } else {
      expect ask(begin(2)) == "OK\n"
      expect ask(resume(2)) == "ERR no_mark\n"
      expect ask("BEGIN vm 2020-01-03 2020-01-01\nSEAL\n") == "OK\nOK\n"
      expect point(3) == "ab00"
    }
  })
}

test "DISCARD is refused while a night is being uploaded, or if none is paused" {
  with_volume(four_blocks, () => {
    expect ask("DISCARD vm\n") == "ERR no_mark\n"
    connect("a")
    expect send("a", begin(1)) == "OK\n"
    expect ask("DISCARD vm\n") == "ERR busy\n"
    close("a")
    expect ask("DISCARD vm\n") == "ERR no_mark\n"

    expect ask("{begin(1)}{put(0, "x")}MARK m\n") == "OK\nOK\n"
    expect ask("DISCARD vm\nLIST vm\n") == "OK\nOK 2048 512\n"
    restart(:power_loss)
    expect ask(resume(1)) == "ERR no_mark\n"
    upload(1, [])
    expect point(1) == "0000"
  })
}

test "a night that finds the disk full can be resumed once there's room" {
  with_volume(four_blocks, () => {
    mark_second_night(block: 0)
    set_disk_fault(:full)
    expect send("a", "{put(1, "y")}MARK n\n") == "ERR full\n"
    expect ask(begin(2)) == "ERR full\n"

    set_disk_fault(:ok)
    expect becomes_true(30s, () => ask("{resume(2)}SEAL\n") == "OK m\nOK\n")
    expect point(2) == "xb00"
  })
}

test "a paused night can be discarded on a full disk, which frees its space" {
  with_volume(four_blocks, () => {
    mark_second_night(block: 0)
    client.fill_disk()
    expect send("a", "{put(1, "y")}MARK n\n") == "ERR full\n"

    since = checkpoint()
    expect ask("DISCARD vm\n") == "OK\n"
    expect ask("DISCARD vm\n") == "ERR no_mark\n"
    expect becomes_true(1m, () => since.was_logged("swept 2020-01-02"))
  })
}

// ## Several connections

test "RESUME takes a marked night over, and nothing more of the old connection's gets into it" {
  with_volume(four_blocks, () => {
    for name in ["old", "new"] { connect(name) }
    expect send("old", begin(1) + put(0, "a")) == "OK\n"
    expect ask(resume(1)) == "ERR no_mark\n"
    expect send("old", "MARK m\n" + put(1, "x").repeat(each(1, batch))) == "OK\n"
    for request in [begin(1), "DISCARD vm\n"] { expect ask(request) == "ERR busy\n" }

    expect send("new", resume(1)) == "OK m\n"
    if each("SEAL\n", "MARK n\n", put(2, "y").repeat(batch - 1), none) is some(last_words) {
      expect send("old", put(2, "y") + last_words) == "ERR replaced\n"
    }

    close("old")
    expect ask(begin(1)) == "ERR busy\n"
    expect send("new", "{put(3, "d")}SEAL\n") == "OK\n"
    expect point(1) == "a00d"
  })
}

test "a replaced connection can't touch the night once it's paused, nor a later one" {
  with_volume(four_blocks, () => {
    mark_second_night()
    expect ask(resume(2)) == "OK m\n"
    is_later = each(false, true)
    connect("b")
    if is_later {
      expect send("b", "{begin(2)}{put(2, "x")}MARK m\n") == "OK\nOK\n"
    }

    expect send("a", put(3, "y") + each("SEAL\n", "MARK n\n")) == "ERR replaced\n"
    expect ask("{resume(2)}SEAL\n") == "OK m\nOK\n"
    expect point(2) == "abx0"
  })
}

test "a refused request leaves the uploading connection its night, and what followed its mark" {
  with_volume(four_blocks, () => {
    mark_second_night()
    expect send("a", put(3, "d").repeat(batch)) == ""
    expect ask(resume(3)) == "ERR no_mark\n"
    for request in [begin(2), "DISCARD vm\n"] { expect ask(request) == "ERR busy\n" }
    set_disk_fault(:full)
    expect ask(resume(2)) == "ERR full\n"

    set_disk_fault(:ok)
    client.expect_recovery(30s)
    expect send("a", "SEAL\n") == "OK\n"
    expect point(2) == "abxd"
  })
}

test "when a SEAL races a RESUME, only one gets OK" {
  with_volume(four_blocks, () => {
    mark_second_night()
    expect send("a", put(3, "d").repeat(each(1, batch))) == ""
    replies = race("SEAL\n", resume(2))
    if replies == ("OK\n", "ERR no_mark\n") {
      expect point(2) == "abxd"
    } else {
      expect replies == ("ERR replaced\n", "OK m\n")
      expect send("b", "SEAL\n") == "OK\n"
      expect point(2) == "abx0"
    }
  })
}

test "when a MARK races a RESUME, the night is as it was at the mark that RESUME names" {
  with_volume(four_blocks, () => {
    mark_second_night()
    replies = race("{put(3, "d")}MARK n\n", resume(2))
    expect replies == ("OK\n", "OK n\n") or replies == ("ERR replaced\n", "OK m\n")
    expect send("b", "SEAL\n") == "OK\n"
    expect point(2) == if replies.1 == "OK n\n" { "abxd" } else { "abx0" }
  })
}

test "when a RESUME races a request that would discard the night, only one gets OK" {
  with_volume(four_blocks, () => {
    mark_second_night()
    close("a")
    connect("a")
    replies = race(each(begin(2), "DISCARD vm\n"), resume(2))
    if replies != ("OK\n", "ERR no_mark\n") {
      expect replies == ("ERR busy\n", "OK m\n")
      expect send("b", "SEAL\n") == "OK\n"
      expect point(2) == "abx0"
    }
  })
}

test "of two BEGINs over a large paused night, one gets the volume and none of that night" {
  with_volume(large_layout(daily: 7), () => {
    expect ask("{begin(1)}{write_large("x")}MARK m\n") == "OK\nOK\n"
    for name in ["a", "b"] { connect(name) }
    replies = tasks.map(["a", "b"], name => send(name, begin(1)))
    expect replies.sorted() == ["ERR busy\n", "OK\n"]
    expect send(if replies[0] == "OK\n" { "a" } else { "b" }, "SEAL\n") == "OK\n"
    expect ask("RESTORE vm 2020-01-01\n") == "OK {large_size}\nEMPTY 0 {large_size}\nEND\n"
  })
}

// ## Failures

test "RESUME tells a client whose SEAL got no reply whether the night was sealed" {
  with_volume(four_blocks, () => {
    mark_second_night()
    (last_line, answer, newest) =
      each(("SEAL\n", "ERR no_mark\n", "2020-01-02\n"), ("SEA", "OK m\n", "2020-01-01\n"))
    set_disk_fault(:slow(2s))
    expect scenarios.write_bytes("a", last_line, 100ms).bytes() == ""
    close("a")

    // A seal is still on its way to the disk, and RESUME waits for it.
    expect ask("LIST vm\n") == "OK 2048 512 2020-01-01\n"
    expect ask(resume(2)) == answer
    expect ask("LIST vm\n").ends_with(newest)
  })
}

test "a BEGIN that has discarded the paused night gets OK, even if the disk then fails" {
  with_volume(large_layout(daily: 7), () => {
    expect ask("{begin(1)}{write_large("x")}MARK m\n") == "OK\nOK\n"
    connect("a")
    set_disk_fault(:slow(1s))
    expect scenarios.write_bytes("a", begin(1), 1_500ms).bytes() == ""
    set_disk_fault(:error)
    expect send("a", "") == "OK\nERR down\n"

    set_disk_fault(:ok)
    expect becomes_true(1m, () => ask(resume(1)) == "ERR no_mark\n")
  })
}

// Resumes night 2 once the server has recovered, seals it at once, and returns its mark.
fn seal_at_mark() -> Text? {
  var reply = ""
  expect becomes_true(1m, () => {
    reply = ask("{resume(2)}SEAL\n")
    reply != "ERR down\n" and reply != "ERR full\n"
  })

  if reply == "ERR no_mark\n" { return none }
  ["OK", label, "OK"] = reply.words().list() else panic("the reply is {reply}")
  label
}

// This and the next two run many times, each with a different fault inside `simulate`.
test "whatever fails, a night is as it was at its last answered mark, or at a later one" {
  with_volume(four_blocks, () => {
    mark_second_night()
    records =
      "{put(2, "c")}EMPTY 0 512\nMARK n\n{put(2, "y")}{put(3, "d")}MARK o\nEMPTY 0 2048\nSEAL\n"
    answered = simulate(() => send("a", records)).count("OK\n")
    close("a")

    label = seal_at_mark() else "sealed"
    (reached, disk) = match label {
      "m" => (0, "abx0")
      "n" => (1, "0bc0")
      "o" => (2, "0byd")
      else => (3, "0000")
    }

    expect reached >= answered
    expect point(2) == disk
    expect point(1) == "ab00"
  })
}

test "whatever fails in a takeover, the old connection seals all of its night or none" {
  with_volume(four_blocks, () => {
    mark_second_night()
    expect send("a", "EMPTY 0 512\n" + put(2, "y").repeat(batch - 1)) == ""
    connect("b")
    resumed = simulate(() => send("b", resume(2)))
    close("b")
    scenarios.wait(30s)

    if send("a", "SEAL\n") == "OK\n" {
      expect not resumed.starts_with("OK")
      expect point(2) == "0by0"
    } else {
      expect seal_at_mark() == "m"
      expect point(2) == "abx0"
    }
  })
}

test "whatever fails, a paused night is whole or gone, and is whole if its discarding was refused" {
  with_volume(four_blocks, () => {
    mark_second_night()
    close("a")
    connect("a")
    request = each(begin(2), "DISCARD vm\n")
    reply = simulate(() => send("a", request))
    close("a")

    if seal_at_mark() is none {
      expect reply != "ERR full\n"
      upload(2, [])
      expect point(2) == "ab00"
    } else {
      expect not reply.starts_with("OK")
      expect point(2) == "abx0"
    }
  })
}
