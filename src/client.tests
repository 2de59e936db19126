// A client for the tests that run the real main, on a simulated network, disk and clock.
import net
import random
import tasks
import time
import server/saved_state
import server/saved_state_disk
import server/scenarios {
  becomes_true, close, kill, power_loss, send_sigterm, set_disk_fault, start, write_bytes,
  write_bytes_until,
}
import server/store
import ./geometry { max_batch_blocks }
import ./main
import ./state { database }

pub const settings: [Str] = [
  "--listen",
  "127.0.0.1:8090",
  "TOKENS=ann:token-that-ann-has,bob:token-that-bob-has",
]

// Runs a scenario in which Ann has an empty volume named vm. By default that has three whole blocks
// and a short one, and keeps seven days.
pub fn with_volume(layout: Str = "1600 512 7 0 0", scenario: fn()) {
  scenarios.run(main.main, settings: settings, other_programs: print_stored_count, () => {
    expect ask("CREATE vm {layout}\n") == "OK\n"
    scenario()
  })
}

// Like `with_volume`, on a server whose restores have no grace period.
pub fn without_grace(layout: Str, scenario: fn()) {
  scenarios.run(main.main, settings: settings + ["--restore-grace", "0"], () => {
    expect ask("CREATE vm {layout}\n") == "OK\n"
    scenario()
  })
}

fn print_stored_count(_program: Str) -> u8 {
  {
    with saved_state.Store = saved_state_disk.open_in(database, "data") {
      Console.print("{store.read_state(database.state(), state => state.blocks.stored_count())}")
    }
  } catch _ {
    return 1
  }

  0
}

// Stops a server that `with_volume` started, and counts the blocks whose bytes are in its data.
pub fn expect_stored_count(count: Int) {
  scenarios.wait(10s)
  scenarios.send_sigterm()
  expect scenarios.run_command("", program: "count").stdout == "{count}\n"
}

// Sends bytes on the named connection, which stays open, and returns what arrives.
pub fn send(connection: Str, request: [u8]) -> Text {
  write_bytes(connection, request, 5s).bytes().utf8_lossy()
}

// Like `send`, but it reads on through the server's pauses, until the replies have this ending or
// the connection is closed.
pub fn send_until(connection: Str, requests: [u8], ending: Str, timeout: Duration = 30s) -> Text {
  write_bytes_until(connection, requests, timeout, reply => reply.bytes().ends_with(ending)).body
}

// Opens a new connection with this name, and signs in.
pub fn connect(connection: Str, owner: Str = "ann") {
  expect send(connection, "AUTH token-that-{owner}-has\n") == "OK\n"
}

// Sends requests on a new connection of the owner's, and returns their replies.
pub fn ask(requests: [u8], owner: Str = "ann") -> Text {
  connect("ask", owner)
  replies = send("ask", requests)
  close("ask")
  replies
}

// Like `ask`, but it reads on as `send_until` does.
pub fn ask_until(requests: [u8], ending: Str, owner: Str = "ann") -> Text {
  connect("ask", owner)
  replies = send_until("ask", requests, ending)
  close("ask")
  replies
}

// Expects exactly these replies, which may come with pauses.
pub fn expect_replies(requests: [u8], replies: Str, owner: Str = "ann") {
  expect ask_until(requests, replies, owner) == replies
}

// Sends one request on the connection "a" and the other on a new one, "b", in every order.
pub fn race(first: Str, second: Str) -> (Text, Text) {
  connect("b")
  simulate(only: [], () => tasks.all(() => send("a", first), () => send("b", second)))
}

// Sends a request on a new connection, and reads nothing, so a large reply stalls.
pub fn stall(request: Str, owner: Str = "ann") -> net.Conn {
  slow = net.connect("127.0.0.1", scenarios.port)
  slow.add("AUTH token-that-{owner}-has\n{request}".bytes)
  slow
}

// Reads at least this many bytes of what a stalled connection is sent.
pub fn read_first(slow: net.Conn, size: Size) -> Text {
  var received = List<u8>()
  while received.size < size { received.extend(slow.next() else panic("cut off")) }
  received.utf8_lossy()
}

// Reads what a stalled connection is sent, until a restore's END or until it's closed.
pub fn read_rest(slow: net.Conn) -> Text {
  var received = List<u8>()
  while not received.ends_with("END\n") and slow.next() is some(more) { received.extend(more) }
  received.utf8_lossy()
}

// The record that writes this text at `start`.
pub fn write(start: Int, text: Str) -> Text { "WRITE {start} {text.size}\n{text}" }

pub fn block_of(letter: Str) -> Text { letter.repeat(512) }

// The record that fills a block with this letter.
pub fn put(block: Int, letter: Str) -> Text { write(block * 512, block_of(letter)) }

// Text that the store doesn't compress.
pub fn noise(seed: Int, size: Size) -> Text {
  var rng = random.new(u64(seed))
  List.filled_by(size, _ => u8(rng.below(128))).utf8_lossy()
}

// Night 1 is 2020-01-01.
pub fn date(night: Int) -> time.Date {
  time.Date { year: 2019, month: 12, day: 31 }.plus_days(night) else panic("no such date")
}

// The line that begins a night of vm, on top of the night before.
pub fn begin(night: Int) -> Text {
  if night == 1 { "BEGIN vm {date(1)}\n" } else { "BEGIN vm {date(night)} {date(night - 1)}\n" }
}

pub fn upload(night: Int, records: [Text]) {
  expect ask("{begin(night)}{records.join("")}SEAL\n") == "OK\nOK\n"
}

// Restores a night of vm onto `disk`, which has the night `held` if that's given.
pub fn restore(night: Int, held: Int?, take disk: List<u8>) -> List<u8> {
  held_date = held.map(other => " {date(other)}") else ""
  reply = ask_until("RESTORE vm {date(night)}{held_date}\n", "END\n")
  expect apply_reply(edit disk, reply) is :complete
  disk
}

// `last_write` is where the last WRITE that was applied in full ends.
pub type Restored = complete | cut_off(last_write: Int?)

// Applies as much of a restore's reply as there is, even part of a WRITE.
pub fn apply_reply(edit disk: List<u8>, reply: Str) -> Restored {
  var rest = reply.strip_prefix("OK {disk.size}\n") else panic("the reply is {reply}")
  var last_write: Int? = none
  while rest != "END\n" {
    (line, after) = rest.cut('\n')
    rest = after else return :cut_off(last_write)
    [kind, first, second] = line.words().list() else panic("{line} isn't a record")
    (start, length) =
      (first.to_int() else panic("no start"), second.to_int() else panic("no length"))
    for i in 0..length {
      if kind == "WRITE" and i == rest.size { return :cut_off(last_write) }
      disk[start + i] = if kind == "WRITE" { rest[i] } else { 0 }
    }

    if kind == "WRITE" {
      rest = rest[length..]
      last_write = start + length
    }
  }

  :complete
}

// ## Restarts and disk faults

pub type Stop = sigterm | kill | power_loss

pub fn restart(stop: Stop) {
  match stop {
    :sigterm => send_sigterm()
    :kill => kill()
    :power_loss => power_loss()
  }

  start([])
}

pub fn restart_with_grace(period: Duration) {
  start(["--listen", "127.0.0.1:8090", "--restore-grace", "{period.seconds()}"])
}

// Unlike `set_disk_fault(:full)`, this lets the store use the room that it holds in reserve.
pub fn fill_disk() { scenarios.main_host().edit_disk(disk => disk.free_bytes = 0) }

// The store then takes no change at all, so it can't take a hold.
pub fn crash_on_full_disk(next_night: Int) {
  set_disk_fault(:full)
  expect ask(begin(next_night)) == "ERR full\n"
  restart(:kill)
}

// Asks for a change that has nothing to do with vm, and returns the reply.
pub fn ask_for_unrelated_change() -> Text { ask("CREATE other 9 512 1 0 0\n") }

// The store takes a while to notice that its disk works again, and refuses changes until then.
pub fn expect_recovery(timeout: Duration) {
  expect becomes_true(timeout, () => ask_for_unrelated_change() == "OK\n")
}

// ## A disk of four blocks

pub const four_blocks = "2048 512 7 0 0"

// Restores a night of vm, and returns a letter for each block, where "0" is an empty one.
pub fn point(night: Int) -> Text {
  disk = restore(night, none, List.filled(2_048, u8('?')))
  letters = disk.chunks(512).map(block => {
    expect block.all(byte => byte == block[0])
    if block[0] == 0 { u8('0') } else { block[0] }
  })

  letters.utf8_lossy()
}

// ## A large disk

// An upload saves its records once it has this many, and a restore's page has this many blocks.
pub const batch = max_batch_blocks

// This is two whole batches and part of a third. So some of an unsealed night reaches the store,
// freeing takes several changes, and a restore stalls after its first page if it isn't read.
// test/run.py has disks of real sizes.
pub const large_blocks = 2 * batch + 76
pub const large_size = large_blocks * 512

pub fn large_layout(daily: Int) -> Text { "{large_size} 512 {daily} 0 0" }

// The one record that fills the large disk with this letter.
pub fn write_large(letter: Str) -> Text { write(0, letter.repeat(large_size)) }

// The records that a restore sends for blocks that are filled with this letter.
pub fn put_each(letter: Str, first: Int = 0, end: Int = large_blocks) -> Text {
  List.filled_by(end - first, i => put(first + i, letter)).join("")
}

// Restores a night of the large disk in full.
pub fn restore_large(night: Int) -> List<u8> {
  restore(night, none, List.filled(large_size, u8('?')))
}
