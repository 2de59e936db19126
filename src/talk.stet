// Handles one connection: it signs the client in, and then runs its commands.
import error
import net
import server/auth_throttle
import server/config
import server/listener { Connection }
import server/rules
import ./protocol { Command, max_line_size }
import ./rejection { Rejection }
import ./state { database }
import ./volume { Volume, VolumeId }

pub const options: listener.Options = listener.Options {
  idle_timeout: 10s,  // This is raised once the client has signed in.
  shutdown_timeout: 4s,
  files_per_connection: 0,
}

const signed_in_idle_timeout = 10m

pub fn handle_connection(edit connection: Connection, tokens: config.Tokens) {
  {
    owner = sign_in(edit connection, tokens)
    connection.idle_timeout = signed_in_idle_timeout
    connection.send("OK\n")
    loop { serve_command(edit connection, owner) }
  } catch e {
    // The connection ends here, so that what the client sent next isn't taken for commands.
    match e {
      Rejection(reason) => connection.send("ERR {reason.name}\n")
      error.Error(failure) => {
        Log.line("the store failed: {failure}")
        connection.send(if failure.status == 507 { "ERR full\n" } else { "ERR down\n" })
      }
      listener.EndReason(reason) => fail reason
    }
  }
}

// Returns the name of the token's owner.
fn sign_in(edit connection: Connection, tokens: config.Tokens) -> Text {
  connection.mark_idle()
  token = protocol.parse_token(connection.read_line(max_line_size)) else fail Rejection.denied
  match auth_throttle.verify_token_text(connection.socket, token, tokens) {
    :valid(owner) => owner
    :invalid | :try_later => fail Rejection.denied
  }
}

fn serve_command(edit connection: Connection, owner: Str) {
  connection.mark_idle()  // A shutdown doesn't wait for a connection that is between requests.
  command = protocol.parse_command(connection.read_line(max_line_size)) else fail Rejection.bad
  run_command(edit connection, owner, command) catch Rejection(reason) {
    connection.send("ERR {reason.name}\n")
  }
}

fn run_command(edit connection: Connection, owner: Str, command: Command) {
  match command {
    :create(name, geometry, policy) => {
      id = VolumeId { owner, name }
      database.change(rules.no_caller(), (state, _) => state.create(id, Volume(geometry, policy)))
      connection.send("OK\n")
    }
    :list(name) => connection.send(describe(database.state().volume(VolumeId { owner, name })))
  }
}

fn describe(volume: Volume) -> Text { "OK {volume.geometry.size} {volume.geometry.block_size}\n" }

// The listener calls this whenever a connection ends, unless handle_connection returned normally.
pub fn send_goodbye(socket: net.Conn, reason: listener.EndReason) {
  match reason {
    :full => _ = Net.write(socket, "ERR full\n")
    :too_long => _ = Net.write(socket, "ERR bad\n")
    :draining | :idle | :stopped(_) | :closed | :aborted => {}
  }
}
