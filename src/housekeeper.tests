import random
import server/scenarios {
  becomes_true, close, kill, set_disk_fault, start, checkpoint, count_writes_containing, wait,
}
import ./client {
  ask, begin, connect, expect_replies, fill_disk, large_layout, large_size, restart, send, stall,
  upload, with_volume, write, write_large,
}

with scenarios

const layout = large_layout(daily: 7)

// Seals one block, and then leaves the second night unsealed on the connection "a".
fn half_upload() {
  upload(1, [write(0, "a".repeat(512))])
  connect("a")
  expect send("a", begin(2) + write_large("x")) == "OK\n"
  expect becomes_true(5s, () => count_writes_containing("x".repeat(512)) > 0)
}

test "none of a half-uploaded night shows up in a later one" {
  with_volume(layout, () => {
    half_upload()
    if each(true, false) { close("a") } else { restart(:kill) }

    day = client.date(each(2, 3))
    expect ask("BEGIN vm {day} 2020-01-01\nSEAL\n") == "OK\nOK\n"
    expect ask("RESTORE vm {day}\n")
      == "OK {large_size}\nEMPTY 0 {large_size}\n{write(0, "a".repeat(512))}END\n"
  })
}

test "a half-uploaded night's space is freed, even if the disk was failing when it ended" {
  with_volume(layout, () => {
    half_upload()
    since = checkpoint()
    set_disk_fault(:full)
    close("a")
    wait(20s)
    set_disk_fault(:ok)
    expect becomes_true(1m, () => since.was_logged("swept 2020-01-02"))
  })
}

test "a night that a crash interrupted is freed at startup" {
  with_volume(layout, () => {
    half_upload()
    kill()
    since = checkpoint()
    start([])
    expect becomes_true(5s, () => since.was_logged("swept 2020-01-02"))
  })
}

test "a full server sweeps away the night that filled it" {
  with_volume(layout, () => {
    half_upload()
    since = checkpoint()
    fill_disk()
    expect send("a", write_large("y")) == "ERR full\n"
    expect becomes_true(1m, () => since.was_logged("swept 2020-01-02"))
  })
}

test "a full server thins a point once its download has ended" {
  client.without_grace(large_layout(daily: 1), () => {
    upload(1, [write_large("a")])
    slow = stall("RESTORE vm 2020-01-01\n")
    upload(2, ["EMPTY 0 {large_size}\n"])
    connect("a")
    expect send("a", begin(3)) == "OK\n"
    fill_disk()
    expect send("a", write_large("x")) == "ERR full\n"
    expect ask("LIST vm\n") == "OK {large_size} 512 2020-01-01 2020-01-02\n"

    since = checkpoint()
    _ = take slow
    expect becomes_true(1m, () => since.was_logged("swept 2020-01-02"))
    expect ask("LIST vm\n") == "OK {large_size} 512 2020-01-02\n"
  })
}

// ## A busy night
// Every change waits for a slow sync here, as it would for other clients' uploads.

const small_layout = "512 512 1 0 0"

// Makes a volume whose first point has expired, and is kept only by a restore's grace period.
fn expire_after_restore(name: Str, owner: Str = "ann") {
  requests = [
    "CREATE {name} {small_layout}\nBEGIN {name} 2020-01-01\nSEAL\n",
    "RESTORE {name} 2020-01-01\nBEGIN {name} 2020-01-02 2020-01-01\nSEAL\n",
  ]
  expect_replies(requests.join(""), "OK\nOK\nOK\nOK 512\nEMPTY 0 512\nEND\nOK\nOK\n", owner)
}

fn slow_down_with_period(period: Duration) {
  client.restart_with_grace(period)
  set_disk_fault(:slow(1s))
}

test "a grace period ends on time while a hundred other volumes are being tidied" {
  with_volume(small_layout, () => {
    for n in 0..100 { expire_after_restore("v{n}", "bob") }
    upload(1, [])
    slow_down_with_period(5s)
    wait(6s)

    expect_replies("RESTORE vm 2020-01-01\n", "OK 512\nEMPTY 0 512\nEND\n")
    if each(false, true) {
      wait(7s)
      expect_replies("DELETE vm 2020-01-01\n", "OK\n")
    } else {
      expect_replies("{begin(2)}SEAL\n", "OK\nOK\n")
      wait(1m)
      expect ask("LIST vm\n") == "OK 512 512 2020-01-02\n"
    }
  })
}

test "whatever other volumes need, each period ends on time and its point goes in a minute" (
  seed: u64,
) {
  set_time_limit(120s)
  var rng = random.new(seed)
  with_volume(small_layout, () => {
    // Each of Bob's volumes has a point to thin, and some have a night to sweep away too.
    count = rng.below(100)
    for n in 0..count {
      expire_after_restore("v{n}", "bob")
      if rng.below(2) == 0 {
        connect("night {n}", "bob")
        expect send("night {n}", "BEGIN v{n} 2020-01-03 2020-01-02\n") == "OK\n"
      }
    }

    upload(1, [])
    period = Duration.from_seconds(5 + rng.below(20))
    kill()
    slow_down_with_period(period)
    wait(Duration.from_seconds(rng.below(40)))

    expire_after_restore("other")
    expect_replies("RESTORE vm 2020-01-01\n", "OK 512\nEMPTY 0 512\nEND\n")
    over = Clock.monotonic() + period
    wait(period)
    expect_replies("DELETE vm 2020-01-01\n", "OK\n")

    wait(over + 55s - Clock.monotonic())
    lists = List.filled_by(count, n => "LIST v{n}\n").join("")
    expect ask("LIST other\n") + ask(lists, "bob") == "OK 512 512 2020-01-02\n".repeat(1 + count)
  })
}
