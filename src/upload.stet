// Receives one night. Only marks and the seal are acknowledged, so its edits are saved in batches.
// Any failure ends the upload, which means that a night with a missing edit can't be marked or
// sealed.
import server/listener { Connection }
import ./blocks { Edit }
import ./damage
import ./failures
import ./geometry { Block, Geometry, Offset }
import ./history { Day }
import ./holds { Hold, Holds }
import ./paging { next_page }
import ./protocol { max_line_size }
import ./rejection { Rejection }
import ./state { commit, database, read_blocks, State }
import ./thinnings { Thinning }
import ./volume { Name, VolumeId }

pub unique type Upload { hold: Hold, geometry: Geometry, batch: List<Edit> = [] }

// Replies once the night has begun. It's paused or abandoned if the Upload is dropped before it's
// sealed.
pub fn begin(edit connection: Connection, id: VolumeId, day: Day, base: Day?) -> Upload {
  claim if succeeds { result.hold.key.0 == id }
  claim before State.volume(_, named) { named == id }
  claim before State.abandon_paused_night(_, named) { named == id }
  claim before State.settle(_, named, _) { named == id }

  damage.refuse_if_found()
  hold = Hold(id)

  // A client that has just lost its connection shouldn't have to wait for the housekeeper.
  ended = Holds.ended()
  var has_begun = false
  while not has_begun {
    has_begun = commit((state, tx) => {
      state.release(ended)
      state.begin_upload(hold.key, day, base, tx.now)
    }) catch e {
      // A request that has discarded a paused night wasn't refused, so it's the new night that
      // fails.
      if database.state().is_uploading(hold.key) { connection.send("OK\n") }
      fail e
    }
  }

  connection.send("OK\n")
  Upload { hold, geometry: database.state().volume(id).geometry }
}

// Replies as soon as the night is this connection's, and returns once it's back at its mark.
pub fn resume(edit connection: Connection, id: VolumeId, day: Day) -> Upload {
  claim if succeeds { result.hold.key.0 == id }
  claim before State.volume(_, named) { named == id }
  claim before State.settle(_, named, _) { named == id }

  damage.refuse_if_found()
  hold = Hold(id)
  label = commit((state, _) => state.resume(hold.key, day))
  connection.send("OK {label}\n")
  connection.flush()

  settle(id)
  Upload { hold, geometry: database.state().volume(id).geometry }
}

fn settle(id: VolumeId) {
  var has_more = true
  while has_more {
    has_more = commit((state, tx) => {
      tx.allow_when_full()  // This only frees space.
      state.settle(id)
    })
  }
}

// Reads the night's edits, and replies once it's sealed and on disk.
pub fn Upload.receive(edit self, edit connection: Connection) {
  // **A night is sealed only at the client's SEAL,** and only if all that came before was saved.
  claim before Upload.seal(night) {
    last protocol.parse_record(_) returned some(:seal)
      and night.batch.is_empty()
      and Upload.save_batch never failed
  }

  claim if succeeds { Upload.seal returned _ }

  // **So is a mark.**
  claim before Upload.mark(night, label) {
    last protocol.parse_record(_) returned some(:mark(label))
      and night.batch.is_empty()
      and Upload.save_batch never failed
  }

  // The reply to either comes only once it's saved too.
  claim before Connection.send(_, _) {
    if Upload.seal called { Upload.seal returned _ } else { last Upload.mark returned _ }
  }

  // It only names its own volume.
  claim before State.volume(_, id) { id == old @hold.key.0 }
  claim before State.is_uploading(_, hold) { hold == old @hold.key }
  claim before State.apply(_, hold, _) { hold == old @hold.key }
  claim before State.mark(_, hold, _) { hold == old @hold.key }
  claim before State.settle(_, id, _) { id == old @hold.key.0 }
  claim before State.seal(_, hold, _) { hold == old @hold.key }

  // Until the seal, nothing is in doubt, since a failure only pauses or abandons the night.
  loop {
    connection.mark_idle()
    match (protocol.parse_record(connection.read_line(max_line_size)) else fail Rejection.bad) {
      :write(start, length) => @write(start, @end_of(start, length), n => connection.read_exact(n))
      :empty(start, length) => @empty(start, @end_of(start, length))
      :mark(label) => {
        @save_batch()
        @mark(label)
        connection.send("OK\n")
        connection.flush()  // A client that keeps sending mustn't hold the reply back.
      }
      :seal => break
    }
  }

  @save_batch()
  failures.confirm(edit connection, () => @seal())
}

// This settles before the reply, so a RESUME from an answered mark never visits what came before.
fn Upload.mark(self, label: Name) {
  commit((state, _) => state.mark(@hold.key, label))
  settle(@hold.key.0)
}

fn Upload.seal(self) {
  damage.refuse_if_found()
  thinning = Thinning(@hold.key.0)
  commit((state, _) => state.seal(@hold.key, thinning.noted))
}

fn Upload.end_of(self, start: Offset, length: Offset) -> Offset {
  if start + length > @geometry.size { fail Rejection.range }
  start + length
}

// Overwrites `start..end`, asking `next_bytes` for one block's share at a time.
fn Upload.write<E>(
  edit self,
  start: Offset,
  end: Offset,
  next_bytes: fn(Size) -> List<u8> fails E,
) {
  var at = start
  while at < end {
    block = at / @geometry.block_size
    part_end = min(@geometry.start_of(block + 1), end)
    @add(:write(block, at - @geometry.start_of(block), next_bytes(part_end - at)))
    at = part_end
  }
}

fn Upload.empty(edit self, start: Offset, end: Offset) {
  first_whole = start.ceil_div(@geometry.block_size)
  end_whole = end / @geometry.block_size
  if first_whole >= end_whole { return @write(start, end, zeros) }

  @write(start, @geometry.start_of(first_whole), zeros)
  @clear(first_whole, end_whole)
  @write(@geometry.start_of(end_whole), end, zeros)
}

fn zeros(size: Size) -> List<u8> { List.filled(size, u8(0)) }

// Only blocks that hold something are visited, so emptying a huge sparse range is quick.
fn Upload.clear(edit self, first: Block, end: Block) {
  // The store doesn't know about these blocks yet, so the loop wouldn't find them.
  @batch.retain(change => not (first <= change.block() < end))

  limit = @geometry.batch_size()
  var next: Block? = first
  while next is some(start) {
    page = read_blocks(state => state.blocks.in_use(@hold.key.0, start, end, limit))
    for block in page { @add(:clear(block)) }
    next = next_page(page, limit)
  }
}

// Each edit counts as a whole block, since that's what is written however little of it changes.
fn Upload.add(edit self, take change: Edit) {
  @batch.push(change)
  if @batch.size >= @geometry.batch_size() { @save_batch() }
}

fn Upload.save_batch(edit self) {
  claim if succeeds { @batch.is_empty() }

  while not @batch.is_empty() {
    damage.refuse_if_found()
    saved = commit((state, _) => state.apply(@hold.key, @batch))
    @batch.remove_range(0, saved)
  }
}
