// These tests run the real main, with the default period of an hour unless they say otherwise.
import net
import server/scenarios { checkpoint, start, wait }
import ./client { ask, stall, upload, with_volume, without_grace, write }
import ./main

with scenarios

// This takes two pages, and the first is more than the network will buffer.
const large_size = 520 * 512
const large_layout = "{large_size} 512 1 0 0"

// The nights that LIST shows, all of which are in January.
fn listed(owner: Str = "ann") -> List<Int> {
  reply = ask("LIST vm\n", owner)
  reply.words().list()[3..].map(day => day.trim_prefix("2020-01-").to_int() else panic("{reply}"))
}

fn large_disk(night: Int) -> List<u8> {
  client.restore(night, none, List.filled(large_size, u8('?')))
}

// Starts restoring night 1, and then seals a night that empties the first block.
fn expire_during_download() -> net.Conn {
  upload(1, [write(0, "1".repeat(large_size))])
  slow = stall("RESTORE vm 2020-01-01\n")
  upload(2, ["EMPTY 0 512\n"])
  slow
}

fn expect_night_1_to_last_an_hour() {
  wait(59m, jumps: 10)
  expect listed() == [1, 2]

  since = checkpoint()
  wait(2m)
  expect listed() == [2]
  expect since.was_logged("swept 2020-01-02")
}

test "a restore that's cut off can be repeated for an hour, which gives it another" {
  with_volume(large_layout, () => {
    _ = expire_during_download()
    wait(59m, jumps: 10)
    expect listed() == [1, 2]
    expect large_disk(1) == "1".repeat(large_size)

    expect_night_1_to_last_an_hour()
    expect large_disk(2) == "\u{0}".repeat(512) + "1".repeat(large_size - 512)
  })
}

test "the hour starts when the server gives up on a client that has stopped reading" {
  with_volume(large_layout, () => {
    slow = expire_during_download()
    wait(90s)
    expect_night_1_to_last_an_hour()
    _ = take slow
  })
}

const go_back = "RESTORE vm 2020-01-01 2020-01-02\n"
const went_back = "OK 1024\nEMPTY 512 512\nEND\n"

fn expire_after_restore() {
  upload(1, [write(0, "a".repeat(512))])
  upload(2, [write(512, "b".repeat(512))])
  expect ask(go_back) == went_back
  for night in 3..=5 { upload(night, []) }
}

test "a complete restore keeps both its points, though they expire afterwards" {
  with_volume("1024 512 2 0 0", () => {
    expire_after_restore()
    expect listed() == [1, 2, 4, 5]
    expect ask(go_back) == went_back
    wait(62m, jumps: 10)
    expect listed() == [4, 5]
  })
}

test "each point has an hour of its own, which a refused restore doesn't renew" {
  with_volume("1024 512 2 0 0", () => {
    expire_after_restore()
    wait(30m, jumps: 10)
    expect ask("RESTORE vm 2020-01-05 2020-01-02\n") == "OK 1024\nEND\n"
    expect ask("RESTORE vm 2020-01-01 2020-01-03\n") == "ERR no_held_point\n"
    wait(31m, jumps: 10)
    expect listed() == [2, 4, 5]
    wait(30m, jumps: 10)
    expect listed() == [4, 5]
  })
}

test "a refused restore keeps nothing" {
  with_volume("1024 512 1 0 0", () => {
    upload(1, [])
    expect ask("RESTORE vm 2020-01-01 2019-12-31\n") == "ERR no_held_point\n"
    expect ask("RESTORE vm 2020-01-02\n") == "ERR no_point\n"
    for night in 2..=3 {
      upload(night, [])
      expect listed() == [night]
    }
  })
}

test "setting the server's clock doesn't shorten or lengthen the hour" {
  with_volume(large_layout, () => {
    _ = expire_during_download()
    wait(1s)
    scenarios.move_clock(each(24h, -24h))
    expect_night_1_to_last_an_hour()
  })
}

// ## The setting

fn start_with_period(seconds: Str) {
  start(["--listen", "127.0.0.1:8090", "--restore-grace", seconds])
}

test "with a period of 0, a restore that has ended keeps nothing" {
  without_grace("1024 512 2 0 0", () => {
    expire_after_restore()
    expect listed() == [4, 5]
    expect ask(go_back) == "ERR no_point\n"

    // The housekeeper gets no time between these.
    expect ask("RESTORE vm 2020-01-04 2020-01-05\n{client.begin(6)}SEAL\nLIST vm\n")
      == "OK 1024\nEND\nOK\nOK\nOK 1024 512 2020-01-05 2020-01-06\n"
  })
}

test "a period doesn't start while the end of a reply is waiting to be sent" {
  size = 100 * 512  // The network buffers one of these replies, but not two.
  with_volume("{size} 512 1 0 0", () => {
    start_with_period("10")
    upload(1, [write(0, "1".repeat(size))])
    slow = stall("RESTORE vm 2020-01-01\n".repeat(3))
    upload(2, [])
    wait(40s)
    expect listed() == [1, 2]
    _ = take slow
  })
}

test "the period can be as long as a week" {
  with_volume("1024 512 2 0 0", () => {
    start_with_period("604800")
    expire_after_restore()
    wait(604_790s, jumps: 10)
    expect listed() == [1, 2, 4, 5]
    wait(1m)
    expect listed() == [4, 5]
  })
}

test "any other period is a bad setting" {
  scenarios.run(main.main, autostart: false, settings: client.settings, () => {
    for seconds in ["-1", "604801", "soon", "1.5", "1h"] {
      result = scenarios.run_command("--listen 127.0.0.1:8090 --restore-grace {seconds}")
      expect result.exit_code == 2
      expect result.stderr.contains("--restore-grace")
    }
  })
}
