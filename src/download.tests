import net
import random
import server/scenarios { becomes_true, set_disk_fault }
import ./client {
  ask, ask_until, block_of, connect, large_layout, large_size, put_each, read_rest, restart,
  restore_large, stall, Stop, upload, with_volume, without_grace, write, write_large,
}

with scenarios

// The reply to a RESTORE that has these records.
fn reply(records: [Text]) -> Text { "OK 1600\n{records.join("")}END\n" }

test "a full restore empties the disk, and then writes every block that holds something" {
  with_volume(() => {
    upload(1, [write(0, block_of("a")), write(1_536, "z".repeat(64))])
    expect ask("RESTORE vm 2020-01-01\n")
      == reply(["EMPTY 0 1600\n", write(0, block_of("a")), write(1_536, "z".repeat(64))])
  })
}

test "a restore sends just the blocks that differ, going forward or back" {
  with_volume(() => {
    upload(1, [write(0, "a".repeat(1_600))])
    upload(2, [write(0, block_of("b")), write(512, block_of("b"))])
    upload(3, [write(0, block_of("a")), write(1_024, block_of("a"))])
    expect ask("RESTORE vm 2020-01-03 2020-01-01\n") == reply([write(512, block_of("b"))])
    expect ask("RESTORE vm 2020-01-01 2020-01-03\n") == reply([write(512, block_of("a"))])
    expect ask("RESTORE vm 2020-01-03 2020-01-02\n") == reply([write(0, block_of("a"))])
    expect ask("RESTORE vm 2020-01-02 2020-01-02\n") == reply([])
  })
}

test "emptied blocks are sent as one range, and are left out of a full restore" {
  with_volume(() => {
    upload(1, [write(0, "a".repeat(1_600))])
    upload(2, ["EMPTY 500 1100\n"])
    first_block = write(0, "a".repeat(500) + "\u{0}".repeat(12))
    expect ask("RESTORE vm 2020-01-02 2020-01-01\n") == reply([first_block, "EMPTY 512 1088\n"])
    expect ask("RESTORE vm 2020-01-02\n") == reply(["EMPTY 0 1600\n", first_block])
  })
}

test "a night's records apply in order" {
  with_volume(() => {
    upload(1, [write(0, "a".repeat(1_024)), "EMPTY 0 1024\n", write(512, block_of("b"))])
    expect ask("RESTORE vm 2020-01-01\n") == reply(["EMPTY 0 1600\n", write(512, block_of("b"))])
  })
}

test "only a sealed point of the owner's can be wanted or held" {
  with_volume(() => {
    upload(1, [write(0, "a")])
    connect("a")
    expect client.send("a", "BEGIN vm 2020-01-02 2020-01-01\n") == "OK\n"
    expect ask("RESTORE vm 2020-01-02\n") == "ERR no_point\n"
    expect ask("RESTORE vm 2020-01-01 2020-01-02\n") == "ERR no_held_point\n"

    connect("bob", owner: "bob")
    expect client.send("bob", "RESTORE vm 2020-01-01\n") == "ERR no_volume\n"
  })
}

test "an expired point can't be restored, and its neighbor still has its blocks" {
  with_volume("1600 512 2 0 0", () => {
    upload(1, [write(0, "a".repeat(1_536))])
    upload(2, [write(0, block_of("b")), "EMPTY 512 512\n"])
    for night in 3..=4 { upload(night, []) }

    expect ask("LIST vm\n") == "OK 1600 512 2020-01-03 2020-01-04\n"
    expect ask("RESTORE vm 2020-01-02\n") == "ERR no_point\n"
    expect ask("RESTORE vm 2020-01-04 2020-01-01\n") == "ERR no_held_point\n"
    expect ask("RESTORE vm 2020-01-03\n")
      == reply(["EMPTY 0 1600\n", write(0, block_of("b")), write(1_024, block_of("a"))])
  })
}

test "a full disk doesn't stop a restore" {
  with_volume(() => {
    upload(1, [write(0, block_of("a"))])
    set_disk_fault(:full)
    expect ask(client.begin(2)) == "ERR full\n"
    expect ask("RESTORE vm 2020-01-01\n") == reply(["EMPTY 0 1600\n", write(0, block_of("a"))])
    set_disk_fault(:ok)
  })
}

test "a crash on a full disk doesn't stop a restore" {
  with_volume(() => {
    upload(1, [write(0, block_of("a"))])
    client.crash_on_full_disk(next_night: 2)
    expect ask("RESTORE vm 2020-01-01\n") == reply(["EMPTY 0 1600\n", write(0, block_of("a"))])
    set_disk_fault(:ok)
  })
}

test "restores get the same replies through any run of full disks and restarts" (seed: u64) {
  with_volume(() => {
    upload(1, [write(0, block_of("a"))])
    upload(2, ["EMPTY 0 512\n"])
    var rng = random.new(seed)
    for _ in 0..4 {
      set_disk_fault(if rng.below(4) == 0 { :ok } else { :full })
      if rng.below(4) == 0 {
        _ = ask(client.begin(3) + write(0, "x"))
      } else {
        restart(Stop.all[rng.below(Stop.all.size)])
      }

      expect ask("RESTORE vm 2020-01-02\n") == reply(["EMPTY 0 1600\n"])
      expect ask("RESTORE vm 2020-01-01 2020-01-02\n") == reply([write(0, block_of("a"))])
      expect ask("RESTORE vm 2020-01-03\n") == "ERR no_point\n"
      expect ask("RESTORE vm 2020-01-01 2020-01-03\n") == "ERR no_held_point\n"
    }

    set_disk_fault(:ok)
  })
}

// Starts restoring night 2 from night 1 on a connection that doesn't read. Both expire.
fn expire_during_download() -> net.Conn {
  for night in 1..=2 { upload(night, [write_large("{night}")]) }
  slow = stall("RESTORE vm 2020-01-02 2020-01-01\n")
  for night in 3..=5 { upload(night, ["EMPTY 0 {large_size}\n"]) }

  expect ask("LIST vm\n") == "OK {large_size} 512 2020-01-01 2020-01-02 2020-01-04 2020-01-05\n"
  slow
}

fn has_only_the_newest_points() -> Bool {
  ask("LIST vm\n") == "OK {large_size} 512 2020-01-04 2020-01-05\n"
}

test "a download's points outlive their policy until it's complete" {
  without_grace(large_layout(daily: 2), () => {
    slow = expire_during_download()
    expect read_rest(slow) == "OK\nOK {large_size}\n{put_each("2")}END\n"
    expect has_only_the_newest_points()
  })
}

test "a download that began on a full disk keeps its point once uploads resume" {
  without_grace(large_layout(daily: 1), () => {
    upload(1, [write_large("1")])
    client.crash_on_full_disk(next_night: 2)
    slow = stall("RESTORE vm 2020-01-01\n")
    scenarios.wait(1s)

    set_disk_fault(:ok)
    night = "{client.begin(2)}EMPTY 0 {large_size}\nSEAL\n"
    expect becomes_true(30s, () => ask_until(night, "OK\nOK\n") == "OK\nOK\n")
    scenarios.wait(10s)  // The housekeeper is retrying, and gets its turn to thin.
    expect ask("LIST vm\n") == "OK {large_size} 512 2020-01-01 2020-01-02\n"

    expect read_rest(slow) == "OK\nOK {large_size}\nEMPTY 0 {large_size}\n{put_each("1")}END\n"
    expect ask("LIST vm\n") == "OK {large_size} 512 2020-01-02\n"
  })
}

test "a download that began on a full disk keeps the point that the client holds" {
  with_volume(large_layout(daily: 2), () => {
    for night in 1..=2 { upload(night, [write_large("{night}")]) }
    client.crash_on_full_disk(next_night: 3)
    slow = stall("RESTORE vm 2020-01-02 2020-01-01\n")
    scenarios.wait(1s)

    set_disk_fault(:ok)
    expect becomes_true(30s, () => ask("{client.begin(3)}SEAL\n") == "OK\nOK\n")
    upload(4, [])
    expect ask("LIST vm\n") == "OK {large_size} 512 2020-01-01 2020-01-02 2020-01-03 2020-01-04\n"
    expect read_rest(slow) == "OK\nOK {large_size}\n{put_each("2")}END\n"
  })
}

test "a restore with no hold, which begins as its point's last download ends, is whole or refused" {
  without_grace(large_layout(daily: 1), () => {
    upload(1, [write_large("1")])
    before_crash = stall("RESTORE vm 2020-01-01\n")
    upload(2, ["EMPTY 0 {large_size}\n"])
    client.crash_on_full_disk(next_night: 3)
    _ = take before_crash
    first = stall("RESTORE vm 2020-01-01\n")
    scenarios.wait(1s)

    // Room is made, which the store takes a while to notice. The housekeeper retries every 5 s.
    set_disk_fault(:ok)
    _ = take first
    scenarios.wait(each(0s, 1s, 4s, 5s, 10s))
    received = read_rest(stall("RESTORE vm 2020-01-01\n"))
    expect received == "OK\nERR no_point\n"
      or received == "OK\nOK {large_size}\nEMPTY 0 {large_size}\n{put_each("1")}END\n"
  })
}

test "holds outlast the rollback that follows another client's failed sync" {
  with_volume(large_layout(daily: 2), () => {
    slow = expire_during_download()
    connect("uploader")
    expect client.send("uploader", client.begin(6) + write_large("6")) == "OK\n"

    since = scenarios.checkpoint()
    set_disk_fault(:error)
    expect client.ask_for_unrelated_change() == "ERR down\n"
    set_disk_fault(:ok)
    expect becomes_true(1m, () => since.was_logged("rolling back"))
    expect becomes_true(1m, () => ask(client.begin(6)) == "ERR busy\n")

    expect client.send("uploader", "SEAL\n") == "OK\n"
    expect ask("LIST vm\n") == "OK {large_size} 512 2020-01-01 2020-01-02 2020-01-05 2020-01-06\n"
    expect restore_large(6) == "6".repeat(large_size)
    _ = take slow
  })
}

test "a download that's cut off doesn't keep its points for ever" {
  without_grace(large_layout(daily: 2), () => {
    slow = expire_during_download()
    match each("disconnect", "stall", "crash") {
      "disconnect" => _ = take slow
      "stall" => scenarios.wait(2m)
      else => restart(:kill)
    }

    expect becomes_true(5s, has_only_the_newest_points)
  })
}

// ## Carrying on

// Night 1 is abc0 and night 2 is a00d, on a disk of 2,000 bytes.
fn with_two_nights(scenario: fn()) {
  with_volume("2000 512 7 0 0", () => {
    upload(1, [write(0, block_of("a") + block_of("b") + block_of("c"))])
    upload(2, ["EMPTY 512 1024\n", write(1_536, "d".repeat(464))])
    scenario()
  })
}

test "a restore from an offset changes nothing before it" {
  with_two_nights(() => {
    d = write(1_536, "d".repeat(464))
    expect ask("RESTORE vm 2020-01-02 FROM 512\n") == "OK 2000\nEMPTY 512 1488\n{d}END\n"
    expect ask("RESTORE vm 2020-01-02 2020-01-01 FROM 1024\n")
      == "OK 2000\nEMPTY 1024 512\n{d}END\n"
    expect ask("RESTORE vm 2020-01-01 2020-01-02 FROM 1536\n") == "OK 2000\nEMPTY 1536 464\nEND\n"

    for days in ["2020-01-02", "2020-01-02 2020-01-01", "2020-01-01 2020-01-02"] {
      expect ask("RESTORE vm {days} FROM 0\n") == ask("RESTORE vm {days}\n")
      expect ask("RESTORE vm {days} FROM 2000\n") == "OK 2000\nEND\n"
    }
  })
}

test "a block's size needn't be a power of two, nor divide the disk's" {
  without_grace("2500 1000 7 0 0", () => {
    upload(1, [write(999, "ab"), write(2_499, "z")])
    zeros = "\u{0}".repeat(999)
    (a, b, z) = (write(0, zeros + "a"), write(1_000, "b" + zeros), write(2_000, zeros[..499] + "z"))
    expect ask("RESTORE vm 2020-01-01\n") == "OK 2500\nEMPTY 0 2500\n{a}{b}{z}END\n"
    expect ask("RESTORE vm 2020-01-01 FROM 2000\n") == "OK 2500\nEMPTY 2000 500\n{z}END\n"
    expect ask("RESTORE vm 2020-01-01 FROM 1024\n") == "ERR bad\n"

    upload(2, ["EMPTY 1000 1\n", "EMPTY 2499 1\n"])
    expect ask("RESTORE vm 2020-01-02 2020-01-01\n") == "OK 2500\nEMPTY 1000 1500\nEND\n"
  })
}

test "a volume may be named FROM, and have a single byte" {
  without_grace(client.four_blocks, () => {
    x = write(0, "x")
    expect ask("CREATE FROM 1 512 1 0 0\nBEGIN FROM 2020-01-01\n{x}SEAL\n") == "OK\nOK\nOK\n"
    expect ask("RESTORE FROM 2020-01-01 FROM 0\n") == "OK 1\nEMPTY 0 1\n{x}END\n"
    expect ask("RESTORE FROM 2020-01-01 FROM 1\n") == "OK 1\nEND\n"
    expect ask("RESTORE FROM 2020-01-01 FROM 512\n") == "ERR range\n"
  })
}

test "an offset has to be where a block starts or the disk ends, and is checked last" {
  with_two_nights(() => {
    for (request, reason) in [
      ("vm 2020-01-02 FROM 100", "bad"),
      ("vm 2020-01-02 FROM 2001", "range"),
      ("vm 2020-01-02 FROM 2048", "range"),
      ("vm 2020-01-02 2020-01-01 FROM {"9".repeat(30)}", "range"),
      ("vm 2020-01-05 FROM 100", "no_point"),
      ("vm 2020-01-02 2020-01-05 FROM 2048", "no_held_point"),
      ("other 2020-01-02 FROM {"9".repeat(30)}", "no_volume"),
      ("vm 2020-01-02 FROM -512", "bad"),
      ("vm 2020-01-02 FROM", "bad"),
      ("vm 2020-01-02 FROM 0 2020-01-01", "bad"),
    ] {
      expect ask("RESTORE {request}\n") == "ERR {reason}\n"
    }
  })
}

test "a restore that's refused for its offset keeps nothing, even after a restart" {
  with_volume("1024 512 1 0 0", () => {
    upload(1, [])
    (offset, reason) = each((100, "bad"), (1_536, "range"))
    connect("a")
    is_full = each(false, true)
    if is_full { set_disk_fault(:full) }
    expect client.send("a", "RESTORE vm 2020-01-01 FROM {offset}\n") == "ERR {reason}\n"
    if is_full { expect ask(client.begin(2)) == "ERR full\n" }
    set_disk_fault(:ok)
    if each(false, true) { restart(:kill) }

    expect becomes_true(30s, () => ask("{client.begin(2)}SEAL\n") == "OK\nOK\n")
    expect ask("LIST vm\n") == "OK 1024 512 2020-01-02\n"
  })
}

test "a restore that's cut off anywhere and carried on leaves the wanted bytes" (seed: u64) {
  with_volume(() => {
    var rng = random.new(seed), nights = List<Text>()
    for night in 1..=3 {
      blocks = List.filled_by(4, _ => block_of(["a", "b", "\u{0}"][rng.below(3)]))
      nights.push(blocks.join("")[..1_600])
      upload(night, [write(0, nights[night - 1])])
    }

    (wanted, held) = (rng.below(3), rng.below(4))
    held_date = if held < 3 { "{client.date(held + 1)}" } else { "" }
    var disk = copy (nights.get(held) else "?".repeat(1_600)).bytes, offset = 0
    loop {
      whole = ask("RESTORE vm {client.date(wanted + 1)} {held_date} FROM {offset}\n")
      arrived = whole.first_bytes("OK 1600\n".size + rng.below(1_000))
      :cut_off(last_write) = client.apply_reply(edit disk, arrived) else break
      offset = last_write else offset
    }

    expect disk == nights[wanted]
  })
}
