// Handles one connection: it signs the client in, and then runs its commands.
import error
import time
import server/auth_throttle
import server/config
import server/listener { Connection }
import ./blocks
import ./download
import ./failures { confirm, while_in_doubt }
import ./geometry { Geometry, max_batch_bytes }
import ./history { Day }
import ./holds { Holds }
import ./protocol { max_auth_line_size, max_line_size }
import ./rejection { Rejection }
import ./reminders { Reminder }
import ./retention { Policy }
import ./state { commit, database, State }
import ./thinnings { Thinning }
import ./upload
import ./volume { Volume, VolumeId }

pub const options: listener.Options = listener.Options {
  idle_timeout: 10s,  // This is raised once the client has signed in.
  shutdown_timeout: 4s,
  files_per_connection: 0,
  memory_per_connection: 3 * max_batch_bytes,
}

const signed_in_idle_timeout = 10m

pub fn handle_connection(edit connection: Connection, tokens: config.Tokens) {
  {
    owner = sign_in(edit connection, tokens)
    connection.idle_timeout = signed_in_idle_timeout
    connection.send("OK\n")
    loop { serve_command(edit connection, owner) }
  } catch e {
    // Every failure ends the connection, so that a disk's bytes are never taken for commands.
    match e {
      Rejection(reason) => failures.send_rejection(edit connection, reason)
      error.Error(failure) => failures.send_store_failure(edit connection, failure)
      listener.EndReason(reason) => fail reason
    }
  }
}

// Returns the name of the token's owner.
fn sign_in(edit connection: Connection, tokens: config.Tokens) -> Text {
  connection.mark_idle()
  line = connection.read_line(max_auth_line_size)
  token = protocol.parse_token(line) else fail Rejection.denied
  match auth_throttle.verify_token_text(connection.socket, token, tokens) {
    :valid(owner) => owner
    :invalid => fail Rejection.denied
    :try_later => fail Rejection.throttled
  }
}

fn serve_command(edit connection: Connection, owner: Str) {
  // **A command only names volumes of the owner who signed in.**
  claim before State.volume(_, id) { id.owner == owner }
  claim before State.create(_, id, _) { id.owner == owner }
  claim before State.delete(_, id, _, _) { id.owner == owner }
  claim before State.begin_upload(_, hold, _, _, _) { hold.0.owner == owner }
  claim before State.discard(_, id) { id.owner == owner }
  claim before State.abandon_paused_night(_, id) { id.owner == owner }
  claim before State.is_uploading(_, hold) { hold.0.owner == owner }
  claim before State.resume(_, hold, _) { hold.0.owner == owner }
  claim before State.apply(_, hold, _) { hold.0.owner == owner }
  claim before State.mark(_, hold, _) { hold.0.owner == owner }
  claim before State.settle(_, id, _) { id.owner == owner }
  claim before State.seal(_, hold, _) { hold.0.owner == owner }
  claim before State.begin_download(_, hold, _, _) { hold.0.owner == owner }
  claim before State.check_points(_, id, _, _) { id.owner == owner }
  claim before State.differences(_, id, _, _, _, _) { id.owner == owner }
  claim before State.difference_at(_, id, _, _, _) { id.owner == owner }
  claim before blocks.Blocks.in_use(_, id, _, _, _) { id.owner == owner }

  // **A volume is deleted only at the client's DELETE,** with the day that it gave.
  claim before delete(id, newest) {
    last protocol.parse_command(_) returned some(:delete(name, day))
      and name == id.name
      and day == newest
  }

  connection.mark_idle()  // A shutdown doesn't wait for a connection that is between requests.
  command = protocol.parse_command(connection.read_line(max_line_size)) else fail Rejection.bad
  match command {
    :create(name, geometry, policy) =>
      confirm(edit connection, () => create(VolumeId { owner, name }, geometry, policy))
    :delete(name, newest) =>
      confirm(edit connection, () => delete(VolumeId { owner, name }, newest))
    :discard(name) => confirm(edit connection, () => discard(VolumeId { owner, name }))
    :list(name) => connection.send(describe(database.state().volume(VolumeId { owner, name })))
    :begin(name, day, base) => {
      id = VolumeId { owner, name }
      var night = while_in_doubt(edit connection, it => upload.begin(edit it, id, day, base))
      night.receive(edit connection)
    }
    :resume(name, day) => {
      id = VolumeId { owner, name }
      var night = while_in_doubt(edit connection, it => upload.resume(edit it, id, day))
      night.receive(edit connection)
    }
    :restore(name, wanted, held, offset) =>
      download.send(edit connection, VolumeId { owner, name }, wanted, held, offset)
  }

  connection.flush()  // The next command may wait for the store before it reads or sends.
}

// Returns once the volume exists, which is after any deleted one of its name has been freed.
fn create(id: VolumeId, geometry: Geometry, policy: Policy) {
  claim before blocks.Blocks.in_use(_, named, _, _, _) { named == id }

  var is_created = false
  while not is_created {
    is_created = commit((state, tx) => {
      if state.create(id, Volume(geometry, policy)) { return true }
      tx.allow_when_full()  // This has only freed space.
      false
    })
  }
}

fn delete(id: VolumeId, newest: Day?) {
  claim before State.delete(_, named, day, _) { named == id and day == newest }
  claim before State.volume(_, named) { named == id }

  thinning = Thinning(id)
  make_room(id, state => state.delete(id, newest, thinning.noted))
}

fn discard(id: VolumeId) { make_room(id, state => state.discard(id)) }

// Makes a change that gives up some of a volume's data, which the housekeeper then frees.
fn make_room(id: VolumeId, give_up: fn(edit State) fails Rejection) {
  reminder = Reminder(id)
  ended = Holds.ended()  // A connection that has gone mustn't make the volume busy.
  commit((state, tx) => {
    tx.allow_when_full()
    state.release(ended)
    give_up(edit state)
  })

  _ = take reminder
}

fn describe(volume: Volume) -> Text {
  days = volume.points.map(day => " {time.Date.from_day_number(day)}").join("")
  "OK {volume.geometry.size} {volume.geometry.block_size}{days}\n"
}
