// Sends the records that turn the point that a client holds into the one that it wants.
import error
import server/listener { Connection }
import ./failures
import ./geometry { Block, Geometry, max_batch_blocks }
import ./history { Day }
import ./holds { Hold }
import ./notes { Note, Notes }
import ./state { commit, database, Page, read_blocks, State }
import ./thinnings
import ./volume { VolumeId }

// With no `held` point, nothing is assumed about the client's disk. Nothing before `offset` is
// read or sent.
pub fn send(edit connection: Connection, id: VolumeId, wanted: Day, held: Day?, offset: Size) {
  // **Both points are noted before anything is sent,** whether or not the store takes the hold, and
  // they're owed a grace period by then.
  claim before Connection.send(_, _) { Notes.accept_download called }
  claim before Notes.accept_download(key) {
    key.0 == id
      and last Notes.begin_download(key, points) returned _
      and points.has(wanted)
      and points.has(held else wanted)
  }

  claim before State.volume(_, named) { named == id }

  hold = Hold(id)
  note = Note(hold, [wanted, held else wanted])
  unaware = thinnings.so_far(id)
  commit((state, tx) => {
    tx.allow_when_full()  // A full disk mustn't stop a restore.
    state.begin_download(hold.key, wanted, held)

    // A refused restore saves nothing.
    _ = state.volume(hold.key.0).geometry.block_starting_at(offset)
  }) catch error.Error(failure) {
    // If the store is too full to take the hold, only the note keeps these points.
    if not failures.is_disk_full(failure) { fail failure }
  }

  // Changes that overlap may be saved in either order. From here on, they all know of the note.
  if not unaware.wait() { fail listener.EndReason.aborted }
  database.state().check_points(id, wanted, held)

  geometry = database.state().volume(id).geometry
  (start, end) = (geometry.block_starting_at(offset), geometry.block_count())
  var records = Records { geometry }
  Notes.accept_download(note.key)
  connection.send("OK {geometry.size}\n")
  if held is none and start < end { records.add_empty(start, end) }

  var next: Block? = start, reader = Reader {}
  while next is some(first) {
    page = reader.read(id, wanted, held, first)
    for difference in page.differences {
      match difference {
        :empty(block) => records.add_empty(block, block + 1)
        :write(block, bytes) => records.add_write(block, bytes)
      }
    }

    connection.send(replace(edit records.output, []))
    next = page.next
  }

  records.end_empty_run()
  connection.send(concat([records.output, "END\n"]))
  connection.flush()  // The grace period mustn't start while part of the reply is held back.
}

// Reads a restore's pages. After it meets damage it goes a block at a time, so that the restore
// only stops at a block that is itself damaged.
type Reader { has_met_damage: Bool = false, misses: Int = 0 }

fn Reader.read(edit self, id: VolumeId, wanted: Day, held: Day?, first: Block) -> Page {
  claim before State.volume(_, named) { named == id }
  claim before State.check_points(_, named, _, _) { named == id }
  claim before State.differences(_, named, _, _, _, _) { named == id }
  claim before State.difference_at(_, named, _, _, _) { named == id }

  max_blocks = if @has_met_damage { 1 } else { max_batch_blocks }
  read_blocks(state => {
    // If a hold ever came too late, its day would read as some other night's bytes.
    state.check_points(id, wanted, held)
    state.differences(id, wanted, held, first, max_blocks)
  }) catch error.Error(failure) {
    // A sparse disk may have too many blocks to try them all.
    if failure.cause is not :damaged or @misses >= max_batch_blocks { fail failure }
    @has_met_damage = true

    // A walk also passes rows that the point doesn't need, such as those a later night replaced.
    page = read_blocks(state => {
      state.check_points(id, wanted, held)
      state.difference_at(id, wanted, held, first)
    })

    @misses = if page.differences.is_empty() { @misses + 1 } else { 0 }
    page
  }
}

// Formats records, joining a run of empty blocks into one.
type Records { geometry: Geometry, output: List<u8> = [], empty_run: (Block, Block)? = none }

fn Records.add_empty(edit self, first: Block, end: Block) {
  if @empty_run is some((run_first, run_end)) and run_end == first {
    @empty_run = (run_first, end)
  } else {
    @end_empty_run()
    @empty_run = (first, end)
  }
}

fn Records.end_empty_run(edit self) {
  (first, end) = @empty_run.take() else return
  start = @geometry.start_of(first)
  @output.extend("EMPTY {start} {@geometry.start_of(end) - start}\n")
}

fn Records.add_write(edit self, block: Block, bytes: [u8]) {
  @end_empty_run()
  @output.extend("WRITE {@geometry.start_of(block)} {bytes.size}\n")
  @output.extend(bytes)
}
