// These tests run the real main, with the default period of an hour unless they say otherwise.
import net
import random
import tasks
import server/scenarios { becomes_true, checkpoint, kill, set_disk_fault, start, wait }
import ./client {
  ask, large_layout, large_size, put_each, restart, restart_with_grace, restore_large, stall,
  upload, with_volume, without_grace, write, write_large,
}
import ./main
import ./retention

with scenarios

const layout = large_layout(daily: 1)

// The nights that LIST shows, all of which are in January.
fn listed(owner: Str = "ann") -> List<Int> {
  reply = ask("LIST vm\n", owner)
  reply.words().list()[3..].map(day => day.trim_prefix("2020-01-").to_int() else panic("{reply}"))
}

// Starts restoring night 1, and then seals a night that empties the first block.
fn expire_during_download() -> net.Conn {
  upload(1, [write_large("1")])
  slow = stall("RESTORE vm 2020-01-01\n")
  upload(2, ["EMPTY 0 512\n"])
  slow
}

fn expect_night_1_to_last_an_hour() {
  wait(59m, jumps: 10)
  expect listed() == [1, 2]

  since = checkpoint()
  wait(2m)
  expect listed() == [2]
  expect since.was_logged("swept 2020-01-02")
}

test "a restore that's cut off can be repeated for an hour, which gives it another" {
  with_volume(layout, () => {
    _ = expire_during_download()
    wait(59m, jumps: 10)
    expect listed() == [1, 2]
    expect restore_large(1) == "1".repeat(large_size)

    expect_night_1_to_last_an_hour()
    expect restore_large(2) == "\u{0}".repeat(512) + "1".repeat(large_size - 512)
  })
}

test "the hour starts when the server gives up on a client that has stopped reading" {
  with_volume(layout, () => {
    slow = expire_during_download()
    wait(90s)
    expect_night_1_to_last_an_hour()
    _ = take slow
  })
}

test "a restore that's cut off can be carried on for an hour, which gives it another" {
  with_volume(layout, () => {
    upload(1, [write_large("1")])
    slow = stall("RESTORE vm 2020-01-01\n")
    received = client.read_first(slow, 11 * 512)
    _ = take slow
    var disk = List.filled(large_size, u8('z'))
    expect client.apply_reply(edit disk, received[3..11 * 512]) == :cut_off(5_120)

    upload(2, ["EMPTY 0 {large_size}\n"])
    wait(59m, jumps: 10)
    reply = client.ask_until("RESTORE vm 2020-01-01 FROM 5120\n", "END\n")
    blocks = put_each("1", first: 10)
    expect reply == "OK {large_size}\nEMPTY 5120 {large_size - 5_120}\n{blocks}END\n"
    expect client.apply_reply(edit disk, reply) is :complete
    expect disk == "1".repeat(large_size)

    wait(59m, jumps: 10)
    expect listed() == [1, 2]
    wait(3m)
    expect listed() == [2]
  })
}

const go_back = "RESTORE vm 2020-01-01 2020-01-02\n"
const went_back = "OK 1024\nEMPTY 512 512\nEND\n"

fn expire_after_restore() {
  upload(1, [write(0, "a".repeat(512))])
  upload(2, [write(512, "b".repeat(512))])
  expect ask(go_back) == went_back
  for night in 3..=5 { upload(night, []) }
}

test "a complete restore keeps both its points, though they expire afterwards" {
  with_volume("1024 512 2 0 0", () => {
    expire_after_restore()
    expect listed() == [1, 2, 4, 5]
    expect ask(go_back) == went_back
    wait(62m, jumps: 10)
    expect listed() == [4, 5]
  })
}

test "each point has an hour of its own, which a refused restore doesn't renew" {
  with_volume("1024 512 2 0 0", () => {
    expire_after_restore()
    wait(30m, jumps: 10)
    expect ask("RESTORE vm 2020-01-05 2020-01-02\n") == "OK 1024\nEND\n"
    expect ask("RESTORE vm 2020-01-01 2020-01-03\n") == "ERR no_held_point\n"
    wait(31m, jumps: 10)
    expect listed() == [2, 4, 5]
    wait(30m, jumps: 10)
    expect listed() == [4, 5]
  })
}

test "a refused restore keeps nothing" {
  with_volume("1024 512 1 0 0", () => {
    upload(1, [])
    expect ask("RESTORE vm 2020-01-01 2019-12-31\n") == "ERR no_held_point\n"
    expect ask("RESTORE vm 2020-01-02\n") == "ERR no_point\n"
    for night in 2..=3 {
      upload(night, [])
      expect listed() == [night]
    }
  })
}

test "another owner's restore keeps no point of my volume of the same name" {
  with_volume(layout, () => {
    first_night = "{client.begin(1)}{write_large("1")}SEAL\n"
    expect ask("CREATE vm {layout}\n", "bob") == "OK\n"
    for owner in ["ann", "bob"] { expect ask(first_night, owner) == "OK\nOK\n" }

    bobs = stall("RESTORE vm 2020-01-01\n", "bob")
    if each(false, true) {
      expect client.read_rest(bobs).ends_with("END\n")
      wait(1m)
    }

    for owner in ["ann", "bob"] { expect ask("{client.begin(2)}SEAL\n", owner) == "OK\nOK\n" }
    expect listed("ann") == [2]
    expect listed("bob") == [1, 2]
    _ = take bobs
  })
}

test "setting the server's clock doesn't shorten or lengthen the hour" {
  with_volume(layout, () => {
    _ = expire_during_download()
    wait(1s)
    scenarios.move_clock(each(24h, -24h))
    expect_night_1_to_last_an_hour()
  })
}

// ## Restarts

test "a download that a crash cut off gets a whole hour from startup" {
  with_volume(layout, () => {
    slow = expire_during_download()
    if each(true, false) { kill() } else { scenarios.power_loss() }
    wait(3h, jumps: 1)
    start([])
    expect_night_1_to_last_an_hour()
    _ = take slow
  })
}

test "an hour that a stop interrupted starts again, each time" {
  with_volume(layout, () => {
    _ = expire_during_download()
    for _ in 0..each(1, 2) {
      wait(30m, jumps: 10)
      scenarios.send_sigterm()
      wait(3h, jumps: 1)
      start([])
    }

    expect_night_1_to_last_an_hour()
  })
}

test "a restart renews both points of a restore before they expire, unless their hour was over" {
  with_volume("1024 512 2 0 0", () => {
    for night in 1..=2 { upload(night, []) }
    expect ask(go_back) == "OK 1024\nEND\n"
    is_over = each(false, true)
    wait(if is_over { 1h + 1s } else { 59m }, jumps: 10)
    wait(1s)
    restart(:kill)
    for night in 3..=5 { upload(night, []) }

    expected: List<Int> = if is_over { [4, 5] } else { [1, 2, 4, 5] }
    expect listed() == expected
  })
}

// This runs many times, each with a different fault inside `simulate`.
test "whatever fails, a restore that got OK can be repeated after its point has expired" {
  with_volume("512 512 1 0 0", () => {
    upload(1, [write(0, "a".repeat(512))])
    client.connect("a")
    since = checkpoint()
    reply = simulate(() => client.send("a", "RESTORE vm 2020-01-01\n"))

    // A restore that the disk was too full to record may lose its grace in a restart.
    may_be_lost = since.was_logged("the disk is full") and since.output().contains("listening")
    expect becomes_true(1m, () => ask("{client.begin(2)}EMPTY 0 512\nSEAL\n") == "OK\nOK\n")
    if reply.starts_with("OK") and not may_be_lost {
      expect client.restore(1, none, List.filled(512, u8(0))) == "a".repeat(512)
    }

    wait(61m, jumps: 4)
    expect listed() == [2]
  })
}

// ## A full disk

test "restores on a full disk get their hour, even those that are the first to find it full" {
  with_volume("1024 512 2 0 0", () => {
    for night in 1..=2 { upload(night, []) }
    if each(false, true) { client.crash_on_full_disk(next_night: 3) } else { set_disk_fault(:full) }

    names = ["a", "b", "c"]
    for name in names { client.connect(name) }
    for _ in 0..3 {
      replies = tasks.map(names, name => client.send(name, go_back))
      expect replies.all(reply => reply == "OK 1024\nEND\n")
    }

    set_disk_fault(:ok)
    expect becomes_true(30s, () => ask("{client.begin(3)}SEAL\n") == "OK\nOK\n")
    upload(4, [])
    wait(59m, jumps: 10)
    expect listed() == [1, 2, 3, 4]
    wait(2m)
    expect listed() == [3, 4]
  })
}

test "a full server thins a point once its hour has ended" {
  with_volume(layout, () => {
    _ = expire_during_download()
    client.fill_disk()
    expect ask(client.begin(3)) == "ERR full\n"
    expect_night_1_to_last_an_hour()
  })
}

// ## The setting

test "with a period of 0, a restore that has ended keeps nothing" {
  without_grace("1024 512 2 0 0", () => {
    expire_after_restore()
    expect listed() == [4, 5]
    expect ask(go_back) == "ERR no_point\n"

    // The housekeeper gets no time between these.
    expect ask("RESTORE vm 2020-01-04 2020-01-05\n{client.begin(6)}SEAL\nLIST vm\n")
      == "OK 1024\nEND\nOK\nOK\nOK 1024 512 2020-01-05 2020-01-06\n"
  })
}

test "a period doesn't start while the end of a reply is waiting to be sent" {
  size = 100 * 512  // The network buffers one of these replies, but not two.
  with_volume("{size} 512 1 0 0", () => {
    restart_with_grace(10s)
    upload(1, [write(0, "1".repeat(size))])
    slow = stall("RESTORE vm 2020-01-01\n".repeat(3))
    upload(2, [])
    wait(40s)
    expect listed() == [1, 2]
    _ = take slow
  })
}

test "a restart with a period of 0 ends the hours that were running, for good" {
  with_volume("1024 512 2 0 0", () => {
    expire_after_restore()
    expect ask("RESTORE vm 2020-01-04 2020-01-05\n") == "OK 1024\nEND\n"
    restart_with_grace(0s)
    expect listed() == [4, 5]

    restart_with_grace(1h)
    upload(6, [])
    expect listed() == [5, 6]
  })
}

test "the period can be as long as a week" {
  with_volume("1024 512 2 0 0", () => {
    restart_with_grace(604_800s)
    expire_after_restore()
    wait(604_790s, jumps: 10)
    expect listed() == [1, 2, 4, 5]
    wait(1m)
    expect listed() == [4, 5]
  })
}

test "any other period is a bad setting" {
  scenarios.run(main.main, autostart: false, settings: client.settings, () => {
    for seconds in ["-1", "604801", "soon", "1.5", "1h"] {
      result = scenarios.run_command("--listen 127.0.0.1:8090 --restore-grace {seconds}")
      expect result.exit_code == 2
      expect result.stderr.contains("--restore-grace")
    }
  })
}

// ## A model
// It has every night's disk, and the minute at which each restored night's period ends. The
// period is 3 minutes and time passes 2 at a time, so no step comes within a minute of an end.

test "restores, seals, waits and restarts agree with a model" (seed: u64) {
  var rng = random.new(seed)
  policy = retention.Policy { daily: 1 + rng.below(2), weekly: rng.below(3), monthly: 0 }
  with_volume("512 512 {policy.daily} {policy.weekly} 0", () => {
    restart_with_grace(3m)
    var disks = List<Text>(), ends = Map<Int, Int>(), now = 0, points = List<Int>()
    for _ in 0..16 {
      match rng.below(9) {
        0..=3 => {
          disks.push(["a", "b", "\u{0}"][rng.below(3)].repeat(512))
          upload(disks.size, [write(0, disks[disks.size - 1])])
        }
        4..=5 => {
          (wanted, held) = (1 + rng.below(disks.size + 1), rng.choice(points))
          if points.has(wanted) and held is some(other) {
            expect client.restore(wanted, other, copy disks[other - 1].bytes) == disks[wanted - 1]
            for night in [wanted, other] { ends[night] = now + 3 }
          } else {
            expect ask("RESTORE vm {client.date(wanted)}\n") == "ERR no_point\n"
          }
        }
        6..=7 => {
          wait(2m)
          now += 2
          ends.retain((_, end) => end > now)
        }
        else => {
          restart(:power_loss)
          for night in ends.keys() { ends[night] = now + 3 }
        }
      }

      // The policy is asked about every night that was ever sealed.
      nights = List.filled_by(disks.size, i => i + 1)
      kept = policy.kept(nights.map(night => client.date(night).day_number()))
      points = nights.filter(night => ends.has(night) or kept.has(client.date(night).day_number()))
      expect listed() == points
    }
  })
}
