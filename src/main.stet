// restore-points --listen HOST:PORT [--data DIR] [--restore-grace SECONDS]
//
// Keeps nightly restore points of virtual disks. README.md describes the protocol.
import cli
import net
import system
import tasks
import server/config
import server/listener
import server/saved_state
import server/saved_state_disk
import server/store
import ./blocks
import ./damage
import ./failures { Doubted, Doubts }
import ./holds { Holds, Register }
import ./housekeeper
import ./notes { Notebook, Notes }
import ./reminders { Inbox, Reminders }
import ./state { database }
import ./talk
import ./thinnings { Thinnings, UnderWay }
import ./upload

// **No change leaves a block with a version that its volume has lost track of.** The claims about a
// new night and about a restore start from that. It can't be one of `State.rules`, as its condition
// is about the calls that the change has made.
claim before state.note_change(was_valid, is_valid) inside state.run_step {
  if blocks.walks_were_right() and was_valid { is_valid }
}

// **Only a newer mark, a seal, a discard or a deletion changes what a mark saved.**
claim before state.note_marks(was_valid, are_kept) inside state.run_step {
  if blocks.walks_were_right()
      and was_valid
      and state.State.mark never called
      and state.State.seal never called
      and state.State.abandon_paused_night never called
      and state.State.delete never called {
    are_kept
  }
}

// **Only a DELETE removes a volume.**
claim before state.note_volumes(are_kept) inside state.run_step {
  if state.State.delete never called { are_kept }
}

claim never uses state.State.delete except [talk.delete]
claim never uses talk.delete except [talk.serve_command]

claim never uses state.State.abandon_paused_night except [upload.begin, talk.discard]

// These are the only ways to the store's files, and each notes any damage that it meets.
claim never uses saved_state.Database.change except [state.commit]
claim never uses store.read_state except [state.read_blocks]
claim never uses saved_state.Database.erase_removed_data except [state.compact_files]

// The claims on `Upload.receive` cover every night that's marked or sealed.
claim never uses state.State.mark except [upload.Upload.receive]
claim never uses state.State.seal except [upload.Upload.receive]

type GraceSeconds = Int where 0 <= it <= 604_800

data Options is cli.Cli {
  listen: net.Address,                  // where clients connect
  data: cli.File?,                      // the folder that holds the volumes (data by default)
  restore_grace: GraceSeconds = 3_600,  // the seconds that a restore's points outlast it
}

// By default the store rewrites all of its files three times a day, to erase removed rows. That's
// too much for whole disks, and ordinary merging frees their space anyway.
const store_options = saved_state.Options { erase_within: forever }

fn run_listener(address: net.Address, tokens: config.Tokens) {
  has_listened = with Doubts = Doubted(), Holds = Register(), Reminders = Inbox() {
    listener.serve(
      address.host,
      address.port,
      talk.options,
      port => Console.line("listening on {address.line_with_port(port)}"),
      connection => talk.handle_connection(edit connection, tokens),
      failures.send_goodbye,
      background: housekeeper.run,
    )
  }

  if not has_listened { tasks.quit(1) }
}

type Settings { listen: net.Address, tokens: config.Tokens, data: Path, grace_period: Duration }

fn set_up() -> Settings {
  system.private_file_modes()  // so that this machine's other users can't read the disks
  options = cli.read<Options>("restore-points")
  Settings {
    listen: options.listen,
    tokens: config.tokens_from_env("TOKENS"),
    data: options.data?.path() else "data",
    grace_period: Duration.from_seconds(options.restore_grace),
  }
}

fn serve(settings: Settings) {
  housekeeper.renew_graces()
  database.upkeep().run(() => run_listener(settings.listen, settings.tokens))
}

// The exit code is 2 for a bad setting, 3 if the data is in use, 4 if it's damaged, and 1 for any
// other failure.
fn main() {
  settings = set_up()

  // main.tests repeats this `with` for a task that runs beside `serve`, since a task can't reach a
  // `with` that it's passed into. So anything else belongs in `set_up` or `serve`.
  with Log = damage.LogWatcher {},
      saved_state.Store = saved_state_disk.open_in(database, settings.data, store_options),
      Notes = Notebook(settings.grace_period),
      Thinnings = UnderWay() {
    serve(settings)
  }
}
