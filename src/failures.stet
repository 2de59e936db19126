// Tells a client why its request failed, and so chooses between `ERR full` and `ERR down`. `full`
// says that the disk or memory was short, and that the request was refused. So a request that may
// have taken effect gets `down` whatever the cause, as does any other failure of the store's.
import error
import net { ConnId }
import tasks
import server/listener { Connection }
import ./rejection { Rejection }

pub fn send_rejection(edit connection: Connection, reason: Rejection) {
  send_last_line(edit connection, "ERR {reason.name}\n")
}

pub fn send_store_failure(edit connection: Connection, failure: error.Error) {
  Log.line("the store failed: {failure}")
  is_full = is_disk_full(failure) or (failure.cause is :no_memory and failure.had_no_effect())
  send_last_line(edit connection, if is_full { "ERR full\n" } else { "ERR down\n" })
}

fn send_last_line(edit connection: Connection, line: Str) {
  connection.send(line)
  finish_reply(edit connection)
}

// ## A failure of the store's

const insufficient_storage = 507

pub fn is_disk_full(failure: error.Error) -> Bool { failure.status == insufficient_storage }

// The store stops a change's task if it can't read a row, or if memory runs out.
pub fn of_stopped_change(stop: tasks.StopReport) -> error.Error {
  cause: error.Cause = if stop.code == "{tasks.damaged_row_code}" {
    :damaged
  } else if stop.reason is :memory {
    :no_memory
  } else {
    :down
  }

  if stop.had_side_effect {
    return error.outcome_unknown("a change was stopped", cause, :store)
  }

  error.failed("a change was stopped", cause, :store)
}

// ## A connection that's stopped
// Its task is gone, so all that's known of its request is whether that was in doubt.

pub shared port Doubts = Doubted { begin, end }

pub type Doubted { sockets: Set<ConnId> = Set() }

pub fn Doubted.new() -> Doubted { Doubted {} }

fn Doubted.begin(edit self, socket: ConnId) { @sockets.add(socket) }

// Returns whether it was in doubt.
fn Doubted.end(edit self, socket: ConnId) -> Bool { @sockets.swap_remove(socket) }

// Runs a request that may take effect. It's in doubt until its reply has been sent, which is the
// one that `request` gives, or else the ERR. This is inline so that proofs can see its result.
pub inline fn while_in_doubt<T, E>(
  edit connection: Connection,
  request: fn(edit Connection) -> T fails E,
) -> T {
  Doubts.begin(connection.socket)
  value = request(edit connection)
  finish_reply(edit connection)
  value
}

// Like `while_in_doubt`, for a request whose reply is just OK.
pub fn confirm<E>(edit connection: Connection, request: fn() fails E) {
  while_in_doubt(edit connection, it => {
    request()
    it.send("OK\n")
  })
}

fn finish_reply(edit connection: Connection) {
  connection.flush()  // A connection that's stopped for memory loses what it has held back.
  _ = Doubts.end(connection.socket)
}

// The listener calls this whenever a connection ends, unless its handler returned normally.
pub fn send_goodbye(socket: net.Conn, reason: listener.EndReason) {
  was_in_doubt = Doubts.end(socket.id())
  match reason {
    :full => _ = Net.write(socket, "ERR full\n")
    :stopped(:memory) => {
      // This can't land inside a record, since a socket takes nothing after a write is cut short.
      _ = Net.write(socket, if was_in_doubt { "ERR down\n" } else { "ERR full\n" })
      tasks.limit_waits(5s, () => discard_input(socket))
    }
    :too_long => _ = Net.write(socket, "ERR bad\n")
    :draining | :idle | :stopped(_) | :closed | :aborted => {}
  }
}

// A stopped connection is reset, so a client that's still sending has to finish first.
fn discard_input(socket: net.Conn) {
  Net.shutdown(socket)
  var input = List<u8>()
  while Net.read(socket, edit input, 16 << 10) is :ok(_) { input.clear() }
}
