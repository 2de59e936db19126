// Sends the records that turn the point that a client holds into the one that it wants.
import error
import server/listener { Connection }
import ./blocks
import ./failures
import ./geometry { Block, Geometry, max_batch_blocks }
import ./history { Day }
import ./holds { Hold }
import ./notes { Note, Notes }
import ./state { commit, database, Page, read_blocks, State }
import ./thinnings
import ./volume { VolumeId }

// With no `held` point, nothing is assumed about the client's disk. Nothing before `offset` is
// read or sent.
pub fn send(edit connection: Connection, id: VolumeId, wanted: Day, held: Day?, offset: Size) {
  // **Both points are noted before anything is sent,** whether or not the store takes the hold, and
  // they're owed a grace period by then.
  claim before Connection.send(_, _) { Notes.accept_download called }
  claim before Notes.accept_download(key) {
    key.0 == id
      and last Notes.begin_download(key, points) returned _
      and points.has(wanted)
      and points.has(held else wanted)
  }

  claim before State.volume(_, named) { named == id }

  hold = Hold(id)
  note = Note(hold, [wanted, held else wanted])
  unaware = thinnings.so_far(id)
  commit((state, tx) => {
    tx.allow_when_full()  // A full disk mustn't stop a restore.
    state.begin_download(hold.key, wanted, held)

    // A refused restore saves nothing.
    _ = state.volume(hold.key.0).geometry.block_starting_at(offset)
  }) catch error.Error(failure) {
    // If the store is too full to take the hold, only the note keeps these points.
    if not failures.is_disk_full(failure) { fail failure }
  }

  // Changes that overlap may be saved in either order. From here on, they all know of the note.
  if not unaware.wait() { fail listener.EndReason.aborted }
  database.state().check_points(id, wanted, held)

  geometry = database.state().volume(id).geometry
  (start, end) = (geometry.block_starting_at(offset), geometry.block_count())
  var records = Records { geometry }
  Notes.accept_download(note.key)
  connection.send("OK {geometry.size}\n")
  if held is none and start < end { records.add_empty(start, end) }

  var next: Block? = start, reader = Reader { wanted, held }
  while next is some(first) {
    page = reader.read(id, first)
    for difference in page.differences {
      match difference {
        :empty(block) => records.add_empty(block, block + 1)
        :write(block, bytes) => records.add_write(block, bytes)
      }
    }

    connection.send(replace(edit records.output, []))
    next = page.next
  }

  records.end_empty_run()
  connection.send(concat([records.output, "END\n"]))
  connection.flush()  // The grace period mustn't start while part of the reply is held back.
}

// Reads a restore's pages, so that it only stops at a block that is itself damaged. A page is found
// by a walk, which may meet damage in a later block, or in a row that the point doesn't need. The
// block that the page starts from is then read by itself, and the next walk starts after it.
type Reader {
  wanted: Day,
  held: Day?,
  page_size: Size = max_batch_blocks,  // This is 1 once a walk has met damage.
  misses: Int = 0,  // How many blocks read by themselves, in a row, had nothing to send.
}

// A sparse disk may have too many blocks before the damage to try them all, so a restore gives up.
const max_misses = 512

fn Reader.read(edit self, id: VolumeId, first: Block) -> Page {
  claim before State.volume(_, named) { named == id }
  claim before State.check_points(_, named, _, _) { named == id }
  claim before State.differences(_, named, _, _, _, _) { named == id }
  claim before State.difference_at(_, named, _, _, _) { named == id }
  claim before blocks.Blocks.in_use(_, named, _, _, _) { named == id }

  @walk(id, first) catch error.Error(failure) {
    if failure.cause is not :damaged or @misses >= max_misses { fail failure }

    @page_size = 1
    page = @read_alone(id, first)
    @misses = if page.differences.is_empty() { @misses + 1 } else { 0 }
    page
  }
}

// Both of these check the points. If a hold ever came too late, its day would read as some other
// night's bytes.
fn Reader.walk(self, id: VolumeId, first: Block) -> Page {
  read_blocks(state => {
    state.check_points(id, @wanted, @held)
    state.differences(id, @wanted, @held, first, @page_size)
  })
}

fn Reader.read_alone(self, id: VolumeId, block: Block) -> Page {
  read_blocks(state => {
    state.check_points(id, @wanted, @held)
    state.difference_at(id, @wanted, @held, block)
  })
}

// Formats records, joining a run of empty blocks into one.
type Records { geometry: Geometry, output: List<u8> = [], empty_run: (Block, Block)? = none }

fn Records.add_empty(edit self, first: Block, end: Block) {
  if @empty_run is some((run_first, run_end)) and run_end == first {
    @empty_run = (run_first, end)
  } else {
    @end_empty_run()
    @empty_run = (first, end)
  }
}

fn Records.end_empty_run(edit self) {
  (first, end) = @empty_run.take() else return
  start = @geometry.start_of(first)
  @output.extend("EMPTY {start} {@geometry.start_of(end) - start}\n")
}

fn Records.add_write(edit self, block: Block, bytes: [u8]) {
  @end_empty_run()
  @output.extend("WRITE {@geometry.start_of(block)} {bytes.size}\n")
  @output.extend(bytes)
}
