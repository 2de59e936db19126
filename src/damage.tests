// These tests run the real main, and flip a bit in its files while it's stopped. The store stops a
// task that reads a damaged row, which counts as a panic here.
import random
import sim
import server/scenarios { close, send_sigterm, start, wait }
import ./client { ask, ask_until, begin, connect, noise, without_grace, write }

with scenarios

// The store checks its files in pieces that are smaller than this, so damage stays in one block.
const block_size = 16_384
const disk_size = 4 * block_size
const layout = "{disk_size} {block_size} 7 0 0"

fn anns_disk() -> Text { noise(1, disk_size) }

fn bobs_disk() -> Text { noise(2, disk_size) }

fn try_night(night: Int, records: Str, owner: Str = "ann") -> Text {
  ask_until("{begin(night)}{records}SEAL\n", "OK\nOK\n", owner)
}

fn ask_for_restore(night: Int, owner: Str = "ann") -> Text {
  ask_until("RESTORE vm {client.date(night)}\n", "END\n", owner)
}

// What a restore sends for these blocks of a disk.
fn writes(disk: Str, first: Int, end: Int) -> Text {
  List
    .filled_by(end - first, i => {
      at = (first + i) * block_size
      write(at, disk[at..at + block_size])
    })
    .join("")
}

fn whole(disk: Str) -> Text {
  "OK {disk.size}\nEMPTY 0 {disk.size}\n{writes(disk, 0, disk.size / block_size)}END\n"
}

// A deletion has the store move all of its rows from its journal into a table.
fn compact() {
  expect ask("CREATE scrap 9 512 1 0 0\nDELETE scrap\n") == "OK\nOK\n"
  wait(5s)
}

// Flips a bit wherever the store's tables have these bytes. Doing it again repairs them.
fn flip(bytes: Str) {
  send_sigterm()
  var count = 0
  scenarios.main_host().edit_disk(disk => {
    for name in disk.files.keys() {
      if name.ends_with(".table") and disk.files[name].find_bytes(bytes) is some(at) {
        disk.files[name][at + bytes.size] ^= 1
        count += 1
      }
    }
  })

  expect count > 0
  start([])
}

fn flip_third_block() { flip(anns_disk()[2 * block_size + 100..][..32]) }

// Ann and Bob each have a first night, and the third block of Ann's is damaged.
fn with_damage(scenario: fn()) {
  without_grace(layout, () => {
    expect ask("CREATE vm {layout}\n", "bob") == "OK\n"
    expect try_night(1, write(0, anns_disk())) == "OK\nOK\n"
    expect try_night(1, write(0, bobs_disk()), "bob") == "OK\nOK\n"
    compact()
    flip_third_block()
    scenario()
  })
}

test "a night that sends a damaged block again isn't sealed" {
  sim.allow_panics(100)
  with_damage(() => {
    records = each(
      write(0, anns_disk()),
      "EMPTY 0 {disk_size}\n{write(0, anns_disk())}",
      write(2 * block_size + 5, "part"),
    )
    expect try_night(2, records).ends_with("ERR down\n")
    expect ask("LIST vm\n") == "OK {disk_size} {block_size} 2020-01-01\n"
    expect ask_for_restore(1, "bob") == whole(bobs_disk())
  })
}

test "a CREATE that can't free the damaged volume of its name gets a reply" {
  sim.allow_panics(100)
  with_damage(() => {
    expect ask("DELETE vm 2020-01-01\n") == "OK\n"
    if each(false, true) { start([]) }
    expect ask("CREATE vm {layout}\n") == "ERR down\n"
    expect ask_for_restore(1, "bob") == whole(bobs_disk())
  })
}

test "a restore sends every block up to the damaged one, and can carry on after it" {
  sim.allow_panics(100)
  with_damage(() => {
    expect ask_for_restore(1)
      == "OK {disk_size}\nEMPTY 0 {disk_size}\n{writes(anns_disk(), 0, 2)}ERR down\n"

    next = 3 * block_size
    expect ask_until("RESTORE vm 2020-01-01 FROM {next}\n", "END\n")
      == "OK {disk_size}\nEMPTY {next} {block_size}\n{writes(anns_disk(), 3, 4)}END\n"
  })
}

test "once damage has been found, no night is taken until the file is mended" {
  sim.allow_panics(100)
  with_damage(() => {
    connect("early", "bob")
    expect client.send("early", "{begin(2)}{write(0, "b")}MARK m\n") == "OK\nOK\n"

    // It's found by a restore, by a night, by freeing, or by the store as it merges its files.
    finder = each("restore", "night", "freeing", "merge")
    match finder {
      "restore" => expect ask_for_restore(1).ends_with("ERR down\n")
      "night" => expect try_night(2, write(0, anns_disk())) == "OK\nERR down\n"
      "freeing" => expect ask("DELETE vm 2020-01-01\n") == "OK\n"
      else => compact()
    }

    expect client.send("early", each("SEAL\n", write(0, "c") + "MARK n\n")) == "ERR down\n"
    expect ask(begin(2)) == "ERR down\n"
    expect ask("RESUME vm 2020-01-02\n", "bob") == "ERR down\n"
    expect ask("LIST vm\n", "bob") == "OK {disk_size} {block_size} 2020-01-01\n"
    expect ask_for_restore(1, "bob") == whole(bobs_disk())

    flip_third_block()
    if finder == "freeing" {
      client.expect_replies("CREATE vm {layout}\n{begin(1)}SEAL\n", "OK\nOK\nOK\n")
    }

    expect try_night(2, write(0, anns_disk())) == "OK\nOK\n"
    expect ask("RESUME vm 2020-01-02\nSEAL\n", "bob") == "OK m\nOK\n"
    expect ask_for_restore(2) == whole(anns_disk())
    expect ask_for_restore(2, "bob") == whole("b" + bobs_disk()[1..])
  })
}

test "damage stops another owner's nights, but not their DISCARD, CREATE or DELETE" {
  sim.allow_panics(100)
  with_damage(() => {
    expect ask("CREATE p 512 512 1 0 0\nBEGIN p 2020-01-01\nMARK m\n", "bob") == "OK\nOK\nOK\n"
    expect ask_for_restore(1).ends_with("ERR down\n")

    expect ask("RESUME p 2020-01-01\n", "bob") == "ERR down\n"
    expect ask("DISCARD p\n", "bob") == "OK\n"
    expect ask("CREATE q 512 512 1 0 0\n", "bob") == "OK\n"
    expect ask("BEGIN q 2020-01-01\n", "bob") == "ERR down\n"
    expect ask("DELETE q\n", "bob") == "OK\n"
  })
}

// ## Any bit

// Returns false if the server then refuses to start. A test's build reads every history at startup,
// which the built server doesn't, so test/damage.py flips bits in those too.
fn flip_any(edit rng: random.Rng) -> Bool {
  send_sigterm()
  scenarios.main_host().edit_disk(disk => {
    names = disk.files.keys().filter(name => name.ends_with(".table"))
    edit file = disk.files[names[rng.below(names.size)]]
    file[rng.below(file.size)] ^= u8(1 << rng.below(8))
  })

  since = scenarios.checkpoint()
  start([])
  expect since.exit_codes().all(code => code == 4)
  since.exit_codes().is_empty()
}

test "whichever bit goes bad, a night gets ERR down or every block that it sent restores" (
  seed: u64,
) {
  set_time_limit(120s)
  sim.allow_panics(100)
  var rng = random.new(seed)
  (count, size) = (48, 48 * 512)
  disks = List.filled_by(3, i => noise(i, size))
  without_grace("{size} 512 7 0 0", () => {
    expect try_night(1, write(0, disks[0])) == "OK\nOK\n"
    compact()
    rewritten = rng.below(2) * (1 + rng.below(count))
    expect try_night(2, write(0, disks[1][..rewritten * 512])) == "OK\nOK\n"
    if not flip_any(edit rng) { return }

    var sent = Map<Int, Text>(), records = ""
    if rng.below(4) == 0 { records.add("EMPTY 0 {size}\n") }
    for _ in 0..1 + rng.below(4) {
      (first, disk) = (rng.below(count), disks[rng.below(3)])
      for block in first..min(first + 1 + rng.below(8), count) {
        bytes = disk[block * 512..][..512]
        sent[block] = bytes
        records.add(write(block * 512, bytes))
      }
    }

    reply = try_night(3, records)
    listed = "OK {size} 512 2020-01-01 2020-01-02"
    if reply != "OK\nOK\n" {
      expect reply is "ERR down\n" | "OK\nERR down\n"
      expect ask("LIST vm\n") == "{listed}\n"
      return
    }

    expect ask("LIST vm\n") == "{listed} 2020-01-03\n"
    for block, bytes in sent {
      at = block * 512
      restored = ask_until("RESTORE vm 2020-01-03 FROM {at}\n", "END\n")
      expect restored.starts_with("OK {size}\nEMPTY {at} {size - at}\n{write(at, bytes)}")
      expect restored.ends_with("END\n") or restored.ends_with("ERR down\n")
    }
  })
}
