// The stored data. Its methods edit a draft, which the store discards if they fail.
import error
import tasks
import time
import server/marks
import server/rules
import server/saved_state
import server/store
import ./blocks { Blocks, Difference, Edit }
import ./damage
import ./failures
import ./geometry { Block, Geometry, max_batch_blocks, max_batch_versions }
import ./history { Day }
import ./holds { HoldKey }
import ./paging { next_after, next_page }
import ./rejection { Rejection }
import ./volume { Name, Volume, VolumeId }

const max_volumes_per_owner = 1_000

data VolumeIndexes { owner: store.Index<Text> }

VolumeIndexes is store.Indexes<VolumeId, Volume> {
  fn add_keys(edit self, id: VolumeId, _volume: Volume) { @owner.add(id.owner) }
}

// What a connection is using a volume for.
type Use = upload | download(points: List<Day>)

// A volume's points that a download or a grace period is keeping. No time is saved, since each gets
// a whole period at startup.
data Restored { points: List<Day> }

// A deleted volume whose blocks are still being freed. Those before `next` are done.
data Deleted { geometry: Geometry, next: Block = 0 }

pub type State {
  volumes: store.Table<VolumeId, Volume, store.InMemory, VolumeIndexes> = store.Table(),
  pub readonly blocks: Blocks = Blocks(),
  holds: store.Table<HoldKey, Use, store.Unsaved> = store.Table(),
  restored: store.Table<VolumeId, Restored> = store.Table(),
  deleted: store.Table<VolumeId, Deleted> = store.Table(),
  // How many deleted volumes and discarded nights have been freed, and how many had been when the
  // last compaction began.
  pub readonly freed: Int = 0,
  pub readonly compacted: Int = 0,
}

pub State is store.Tables

pub const database = saved_state.Database<State>.new()

pub State is saved_state.Stored {
  // This runs after every change, and nothing is saved if a rule is broken.
  fn rules(before: State, after: State, edit tx: saved_state.Tx) {
    points_are_fixed = after.blocks.are_unchanged_on(before.blocks, id => after.points(id))
    kept_points_are_fixed = tx.keeps_rule("a restore point's blocks never change", points_are_fixed)
    proved require kept_points_are_fixed

    tx.guard_rule(
      "bytes that a block needs are never freed",
      after.blocks.lost_no_bytes(before.blocks),
    )
    tx.guard_rule(
      "a block's new content has its bytes stored",
      after.blocks.stored_new_bytes(before.blocks),
    )
    tx.guard_rule("stored bytes are never replaced", after.blocks.replaced_no_bytes(before.blocks))

    downloads_are_kept = after.volumes.all_changes(before.volumes, (id, _, _) => {
      after.downloading(id).all(day => after.points(id).has(day) or not before.points(id).has(day))
    })

    kept_downloads =
      tx.keeps_rule("a point that's being downloaded is never removed", downloads_are_kept)
    proved require kept_downloads

    policies_are_followed = after.volumes.all_changes(before.volumes, (id, old_row, new_row) => {
      was = old_row else return true
      volume = new_row else return after.deleted.has(id)
      volume.follows_policy_of(was)
    })

    kept_policies =
      tx.keeps_rule("only its policy or a deletion removes a sealed point", policies_are_followed)
    proved require kept_policies

    points_were_uploaded = after.volumes.all_changes(before.volumes, (id, old_row, _) => {
      after.points(id).all(day => before.points(id).has(day) or old_row?.upload == day)
    })

    kept_uploads =
      tx.keeps_rule("only a night that's being uploaded becomes a point", points_were_uploaded)
    proved require kept_uploads

    // Tests that break a rule on purpose skip this.
    if not tx.skips_proof {
      proved require if before.blocks.has_its_bytes() { after.blocks.has_its_bytes() }
    }
  }
}

// Whether each version of each block is one that its volume knows of. Any other could show through
// in a later night or a later volume of that name, or be missed by a restore.
pub spec fn State.accounts_for_versions(self) -> Bool {
  every id: VolumeId, block: Block, day: Day {
    if @blocks.has_version(id, block, day) {
      match @volumes.row(id) {
        some(volume) => volume.accounts_for(day, block)
        none => @deleted.row(id) is some(deleted) and deleted.next <= block
      }
    }
  }
}

// Whether every volume but this one has the same rows, blocks and holds as before.
spec fn State.leaves_others_alone(self, before: State, id: VolumeId) -> Bool {
  @blocks.leaves_others_alone(before.blocks, id)
    and (every other: VolumeId {
      if other != id { identical(@volumes.row(other), before.volumes.row(other)) }
    })
    and (every other: VolumeId {
      if other != id { identical(@restored.row(other), before.restored.row(other)) }
    })
    and (every other: VolumeId {
      if other != id { identical(@deleted.row(other), before.deleted.row(other)) }
    })
    and (every hold: HoldKey {
      if hold.0 != id { identical(@holds.row(hold), before.holds.row(hold)) }
    })
}

// Whether each of these days is still a point if it was one, and still saved as restored if it was.
spec fn State.keeps_all(self, before: State, id: VolumeId, days: [Day]) -> Bool {
  every day in days {
    (@points(id).has(day) or not before.points(id).has(day))
      and (@restored_points(id).has(day) or not before.restored_points(id).has(day))
  }
}

// Whether a night that had a mark still has that one, with each block as it stood at the mark.
spec fn State.keeps_mark(self, before: State, id: VolumeId) -> Bool {
  was = before.volumes.row(id) else return true
  was.mark is none
    or (@volumes.row(id) is some(volume)
      and volume.mark == was.mark
      and volume.upload == was.upload
      and (every block: Block {
        @blocks.content_held((id, block), volume.marked_day())
          == before.blocks.content_held((id, block), was.marked_day())
      }))
}

// Whether no volume has come or gone, and this one has the same points, policy and geometry.
spec fn State.has_same_points(self, before: State, id: VolumeId) -> Bool {
  (@volumes.differs_only_at(before.volumes, id) or identical(@volumes, before.volumes))
    and match (before.volumes.row(id), @volumes.row(id)) {
      (some(was), some(volume)) => identical(volume.points, was.points)
        and volume.policy == was.policy
        and volume.geometry == was.geometry
      (was, volume) => was is none and volume is none
    }
}

// A night with nothing to undo shows through unchanged on the day after it.
proof fn same_without_undo(state: State, id: VolumeId, day: Day, undo_day: Day) {
  claim if state.accounts_for_versions()
      and state.volumes.row(id) is some(volume)
      and volume.upload == day
      and volume.mark is not none
      and volume.undo is none
      and day < undo_day {
    every block: Block {
      state.blocks.content_on((id, block), undo_day) == state.blocks.content_on((id, block), day)
    }
  } by {
    prove every block: Block {
      state.blocks.content_on((id, block), undo_day) == state.blocks.content_on((id, block), day)
    } by {
      blocks.same_without_versions(state.blocks, id, block, day, undo_day)
    }
  }
}

// Runs `step` on a draft of the state, and returns once that's on disk. Every change is made here.
pub fn commit<T: Copy + Owned, E: Copy>(
  step: fn(edit State, edit saved_state.Tx) -> T fails E,
) -> T {
  damage.watch(() => {
    // The store may stop a change's task, which would otherwise leave a client with no reply.
    tasks.isolated(() => {
      database.change(rules.no_caller(), (state, tx) => run_step(edit state, edit tx, step))
    }) catch tasks.StopReport(stop) {
      fail failures.of_stopped_change(stop)
    }
  })
}

// Runs a query that needs the blocks, which are on disk. The other tables can be read directly.
pub fn read_blocks<T: Copy + Owned, E: Copy>(
  query: pure fn(State) -> T fails E | error.Error allowing marks.Rows,
) -> T {
  damage.watch(() => store.read_state(database.state(), query))
}

// Has the store rewrite its files without the rows that have been removed.
pub fn compact_files() { damage.watch(() => database.erase_removed_data()) }

fn run_step<T, E>(
  edit state: State,
  edit tx: saved_state.Tx,
  step: fn(edit State, edit saved_state.Tx) -> T fails E,
) -> T {
  spec was_valid = state.accounts_for_versions()
  spec before = state
  value = step(edit state, edit tx)
  note_change(proof_only(was_valid), proof_only(state.accounts_for_versions()))
  note_marks(proof_only(was_valid), proof_only(every id: VolumeId { state.keeps_mark(before, id) }))
  note_volumes(
    proof_only(
      every id: VolumeId {
        state.volumes.row(id) is not none or before.volumes.row(id) is none
      }
    )
  )
  value
}

// These mark the end of a change, for the claims at the top of main.stet.
fn note_change(_was_valid: ProofOnly<Bool>, _is_valid: ProofOnly<Bool>) {}

fn note_marks(_was_valid: ProofOnly<Bool>, _are_kept: ProofOnly<Bool>) {}

fn note_volumes(_are_kept: ProofOnly<Bool>) {}

pub proof fn new_state_is_valid() {
  claim State {}.blocks.has_its_bytes() and State {}.accounts_for_versions()
}

pub fn State.volume(self, id: VolumeId) -> Volume {
  // The answer depends on no other volume.
  claim if @volumes.row(id) is some(volume) {
    succeeds and identical(result, volume)
  } else {
    fails Rejection.no_volume
  }

  @volumes.get(id) else fail Rejection.no_volume
}

fn State.points(self, id: VolumeId) -> List<Day> { @volumes.get(id)?.points else [] }

pub fn State.volume_ids(self) -> List<VolumeId> { @volumes.all().keys() }

pub fn State.deleted_ids(self) -> List<VolumeId> { @deleted.all().keys() }

// Returns false if a deleted volume of this name had blocks to free. Each call frees some of them.
pub fn State.create(edit self, id: VolumeId, take volume: Volume) -> Bool {
  claim @leaves_others_alone(old self, id)

  // Only the owner's own volumes can get in the way.
  spec owned = (old @volumes).rows_with(it => it.owner, id.owner).size()
  claim if (old @volumes).row(id) is not none {
    fails Rejection.exists
  } else if owned >= max_volumes_per_owner {
    fails Rejection.too_many
  } else {
    succeeds
      and result == ((old @deleted).row(id) is none)
      and result == (@volumes.row(id) is not none)
  }

  // **A new volume has no blocks,** whatever a deleted one of its name had.
  claim if succeeds and result and (old self).accounts_for_versions() {
    every block: Block, day: Day { not @blocks.has_version(id, block, day) }
  }

  if @volumes.has(id) { fail Rejection.exists }
  if @volumes.count_by(it => it.owner, id.owner) >= max_volumes_per_owner {
    fail Rejection.too_many
  }

  if @deleted.has(id) {
    @free(id)
    return false
  }

  @volumes.insert(id, volume)
  true
}

// This leaves the blocks for `free`. `noted` comes from a `Thinning` of the volume, since a restore
// is owed its points until its grace period is over.
pub fn State.delete(edit self, id: VolumeId, newest: Day?, noted: [Day]) {
  claim @leaves_others_alone(old self, id)
  claim if (old self).accounts_for_versions() { @accounts_for_versions() }
  claim identical(@blocks, old @blocks) and identical(@holds, old @holds)
  claim if fails { identical(self, old self) }

  // **It goes exactly when its newest point is named and nothing is using it.**
  claim match (old @volumes).row(id) {
    none => fails Rejection.no_volume
    some(was) => if newest != was.points.last() {
      fails Rejection.stale
    } else if noted.size > 0 or (any number: Int { (old @holds).row((id, number)) is not none }) {
      fails Rejection.busy
    } else {
      succeeds
    }
  }

  // Its points, its paused night and its record of restores go with it.
  claim if succeeds { @volumes.row(id) is none and @restored.row(id) is none }

  volume = @volume(id)
  if newest != volume.points.last() { fail Rejection.stale }
  if @is_held(id) or not noted.is_empty() { fail Rejection.busy }

  @volumes.remove(id)
  @restored.remove(id)
  @deleted.put(id, Deleted { geometry: volume.geometry })
}

fn State.is_held(self, id: VolumeId) -> Bool {
  claim result == any number: Int { @holds.row((id, number)) is not none }

  keys = @holds.all().under(id).keys()
  prove every hold: HoldKey {
    keys.has(hold) == (hold.0 == id and @holds.row(hold) is not none)
  }

  prove if keys.first() is some(hold) { keys.has(hold) and @holds.row((id, hold.1)) is not none }
  not keys.is_empty()
}

// Frees one batch of a deleted volume's blocks, and forgets the volume once none are left.
fn State.free(edit self, id: VolumeId, max_blocks: Size = max_batch_blocks) {
  proved require @volumes.row(id) is none
  claim @leaves_others_alone(old self, id)
  claim identical(@volumes, old @volumes)
    and identical(@holds, old @holds)
    and identical(@restored, old @restored)
  claim if (old @blocks).has_its_bytes() { @blocks.has_its_bytes() }
  claim if (old self).accounts_for_versions() and blocks.walks_were_right() {
    @accounts_for_versions()
  }

  deleted = @deleted.get(id) else return
  match @blocks.erase(id, deleted.next, deleted.geometry.batch_size(max_blocks)) {
    some(next) => @deleted.put(id, Deleted { ..deleted, next })
    none => {
      @deleted.remove(id)
      @freed += 1
    }
  }
}

// ## Uploads

// Returns false if an abandoned night is still being swept away. Each call does some of that. A
// paused night is abandoned by the first call, which then takes the hold at once, so that no other
// upload can get this one refused.
pub fn State.begin_upload(edit self, hold: HoldKey, day: Day, base: Day?, now: Moment) -> Bool {
  // **A night starts out as the point that it builds on,** or as an empty disk, so nothing of an
  // abandoned night is in it.
  claim if succeeds
      and result
      and blocks.walks_were_right()
      and (old self).accounts_for_versions() {
    every block: Block {
      @blocks.content_on((hold.0, block), day) == (old @blocks).content_held((hold.0, block), base)
    }
  }

  claim if succeeds and blocks.walks_were_right() and (old self).accounts_for_versions() {
    @accounts_for_versions()
  }

  claim @leaves_others_alone(old self, hold.0)
  claim if succeeds { @volumes.row(hold.0) is not none }

  (id, today) = (hold.0, time.date(now).day_number())
  if @uploaders(id).any(other => other != hold) { fail Rejection.busy }
  if @volume(id).mark is not none {
    @volume(id).check_night(day, base, today)
    @discard(id, owes_room: false)
    @holds.insert(hold, :upload)
  }

  _ = @sweep(id)
  var volume = @volume(id)
  if volume.has_abandoned_night() { return false }

  spec idle = volume
  volume.begin(day, base, today)
  prove every block: Block {
    if (every other: Day {
      if @blocks.has_version(id, block, other) { idle.accounts_for(other, block) }
    }) {
      @blocks.content_on((id, block), day) == @blocks.content_held((id, block), base)
    }
  } by {
    blocks.same_without_versions(@blocks, id, block, base, day)
  }

  @volumes.put(id, volume)
  @holds.put(hold, :upload)
  true
}

// With `owes_room`, the store is compacted once the night has been swept away.
pub fn State.discard(edit self, id: VolumeId, owes_room: Bool = true) {
  claim @leaves_others_alone(old self, id)

  var volume = @volume(id)
  if not @uploaders(id).is_empty() { fail Rejection.busy }
  if volume.mark is none { fail Rejection.no_mark }
  volume.abandon()
  volume.owes_room = owes_room
  @volumes.put(id, volume)
}

// Gives the marked night to this hold, and returns its mark. The night has to settle before it's
// edited.
pub fn State.resume(edit self, hold: HoldKey, day: Day) -> Name {
  claim @leaves_others_alone(old self, hold.0)
  claim if (old self).accounts_for_versions() { @accounts_for_versions() }

  // **Exactly a marked night of that day is resumed,** from its mark, and by this hold alone.
  claim succeeds
    == ((old @volumes).row(hold.0) is some(was) and was.mark is not none and was.upload == day)
  claim @keeps_mark(old self, hold.0)
  claim if succeeds {
    @volumes.row(hold.0) is some(volume)
      and volume.mark == result
      and (volume.undo is none or volume.is_settling())
      and (every number: Int {
        (@holds.row((hold.0, number)) is some(:upload)) == (number == hold.1)
      })
  }

  id = hold.0
  var volume = @volume(id)
  label = volume.mark else fail Rejection.no_mark
  if volume.upload != day { fail Rejection.no_mark }

  @release(@uploaders(id))
  @holds.insert(hold, :upload)
  volume.interrupt()
  @volumes.put(id, volume)
  label
}

fn State.uploaders(self, id: VolumeId) -> List<HoldKey> {
  claim every hold: HoldKey {
    result.has(hold) == (hold.0 == id and @holds.row(hold) is some(:upload))
  }

  @holds.all().under(id).keys().filter(hold => @holds.get(hold) is some(:upload))
}

pub fn State.is_uploading(self, hold: HoldKey) -> Bool { @holds.get(hold) is some(:upload) }

// Each change that a connection makes to its night starts here, as it may have lost its hold.
fn State.volume_of_uploader(self, hold: HoldKey) -> Volume {
  if not @is_uploading(hold) { fail Rejection.replaced }
  @volume(hold.0)
}

// Makes as many of the edits as fit in one change, in order, and returns how many that was.
pub fn State.apply(edit self, hold: HoldKey, edits: [Edit]) -> Size {
  spec id = hold.0
  claim if succeeds { min(1, edits.size) <= result <= edits.size }
  claim if (old self).accounts_for_versions() { @accounts_for_versions() }
  claim if (old @blocks).has_its_bytes() { @blocks.has_its_bytes() }
  claim identical(@holds, old @holds)
  claim @leaves_others_alone(old self, id)
  claim @blocks.agrees_with(old @blocks, id, @points(id))
  claim @has_same_points(old self, id)

  // **Nothing that follows a mark changes what the mark saved,** and a replaced hold saves nothing.
  claim if (old self).accounts_for_versions() { @keeps_mark(old self, id) }
  claim succeeds == (@holds.row(hold) is some(:upload) and @volumes.row(id) is not none)

  // **An upload changes only the blocks that it names.**
  claim every block: Block, day: Day {
    if edits.all(change => change.block() != block) {
      @blocks.content_on((id, block), day) == (old @blocks).content_on((id, block), day)
    }
  }

  // **The last edit of each block shows in the night.**
  claim if succeeds and @volumes.row(id) is some(row) and row.upload is some(day) {
    every i, change in edits[..result] {
      if edits[i + 1..result].all(later => later.block() != change.block()) {
        change.has_left(@blocks.content_on((id, change.block()), day), row.geometry)
      }
    }
  }

  var volume = @volume_of_uploader(hold)
  volume.prepare_undo(edits.map(change => change.block()).min() else return 0)
  proof same_without_undo(self, id, volume.uploading_day(), volume.marked_day() else 0)
  if volume.mark is not none { @volumes.put(hold.0, volume) }

  var versions = 0
  for done, change in edits {
    invariant done > 0 or versions == 0
    invariant if (old @blocks).has_its_bytes() { @blocks.has_its_bytes() }
    invariant @blocks.agrees_with(old @blocks, id, @points(id))

    // The undo day has the night as it stood at its mark.
    invariant if volume.undo is some(undo) { @blocks.agrees_with(old @blocks, id, [undo.day]) }

    if versions >= max_batch_versions { return done }
    @blocks.apply(hold.0, volume.geometry, volume.uploading_day(), change, volume.undo?.day)
    versions += @blocks.version_count(hold.0, change.block())
  }

  edits.size
}

// The night has to settle before it's edited again.
pub fn State.mark(edit self, hold: HoldKey, label: Name) {
  claim @leaves_others_alone(old self, hold.0)
  claim if (old self).accounts_for_versions() { @accounts_for_versions() }

  // **A mark saves the night as it stands,** unless the hold has been replaced.
  claim identical(@blocks, old @blocks)
  claim if succeeds {
    @holds.row(hold) is some(:upload)
      and @volumes.row(hold.0) is some(volume)
      and volume.mark == label
      and volume.marked_day() == (old @volumes).row(hold.0)?.upload
  }

  var volume = @volume_of_uploader(hold)

  // allow(slow-guard): it runs once a mark, over the volume's few sweeps.
  volume.set_mark(label)
  @volumes.put(hold.0, volume)
}

// Undoes or keeps one batch of the edits that followed a mark. Returns whether any are left.
pub fn State.settle(edit self, id: VolumeId, max_blocks: Size = max_batch_blocks) -> Bool {
  claim @leaves_others_alone(old self, id) and identical(@holds, old @holds)
  claim @has_same_points(old self, id)
  claim if (old @blocks).has_its_bytes() { @blocks.has_its_bytes() }
  claim @blocks.agrees_with(old @blocks, id, @points(id))
  claim if (old self).accounts_for_versions() and blocks.walks_were_right() {
    @accounts_for_versions()
  }

  // **Once it has settled, the night is exactly as it stood at its mark.**
  claim if (old self).accounts_for_versions() and blocks.walks_were_right() {
    @keeps_mark(old self, id)
  }

  claim if not result and (old @volumes).row(id) is some(was) and was.is_settling() {
    @volumes.row(id) is some(volume) and volume.marked_day() == volume.upload
  }

  var volume = @volumes.get(id) else return false
  undo = volume.undo else return false
  if undo.fate is :open { return false }

  limit = volume.geometry.batch_size(max_blocks)
  batch = @blocks.look_up(id, undo.day, undo.first, limit)
  day = volume.uploading_day()
  kept_day = if undo.fate is :undone { undo.day } else { day }
  done = @blocks.settle(id, batch, day, kept_day)

  volume.advance_settling(next_after(batch, done, limit))
  @volumes.put(id, volume)
  proof same_without_undo(self, id, day, undo.day)
  volume.is_settling()
}

// Here and in `thin`, `noted` comes from a `Thinning` of the volume.
pub fn State.seal(edit self, hold: HoldKey, noted: [Day]) {
  claim @leaves_others_alone(old self, hold.0)
  claim if succeeds { @keeps_all(old self, hold.0, noted) }

  // **The night becomes a point just as it was uploaded.**
  claim identical(@blocks, old @blocks)
  claim if succeeds { (old @holds).row(hold) is some(:upload) }
  claim if succeeds {
    (old @volumes).row(hold.0)?.upload is some(day) and @points(hold.0).has(day)
  }

  id = hold.0
  var volume = @volume_of_uploader(hold)
  @holds.remove(hold)
  volume.seal()
  in_use = @downloading(id) + noted
  volume.thin(in_use)
  @volumes.put(id, volume)
  @retain_restored(id, in_use)
}

// ## Downloads

// Keeps both points until the hold is released, since the differences are worked out a page at a
// time.
pub fn State.begin_download(edit self, hold: HoldKey, wanted: Day, held: Day?) {
  claim @leaves_others_alone(old self, hold.0)

  // **Exactly the sealed points are offered,** and the download then has a hold on both.
  claim succeeds == (@points(hold.0).has(wanted) and @points(hold.0).has(held else wanted))
  claim if succeeds {
    @holds.row(hold) is some(:download(days)) and days.has(wanted) and days.has(held else wanted)
  }

  claim if succeeds {
    @restored_points(hold.0).has(wanted) and @restored_points(hold.0).has(held else wanted)
  }

  @check_points(hold.0, wanted, held)
  @holds.insert(hold, :download([wanted, held else wanted]))
  @add_restored(hold.0, wanted)
  @add_restored(hold.0, held else wanted)
}

pub fn State.restored_points(self, id: VolumeId) -> List<Day> { @restored.get(id)?.points else [] }

// A repeated restore writes nothing.
fn State.add_restored(edit self, id: VolumeId, day: Day) {
  points = @restored_points(id)
  if not points.has(day) { @restored.put(id, Restored { points: points + [day] }) }
}

fn State.retain_restored(edit self, id: VolumeId, in_use: [Day]) {
  before = @restored_points(id)
  points = before.filter(day => in_use.has(day))
  if points == before { return }
  if points.is_empty() { @restored.remove(id) } else { @restored.put(id, Restored { points }) }
}

pub fn State.check_points(self, id: VolumeId, wanted: Day, held: Day?) {
  claim succeeds == (@points(id).has(wanted) and @points(id).has(held else wanted))

  volume = @volume(id)
  if not volume.points.has(wanted) { fail Rejection.no_point }
  if held is some(day) and not volume.points.has(day) { fail Rejection.no_held_point }
}

// The points that downloads are using.
fn State.downloading(self, id: VolumeId) -> List<Day> {
  claim every number: Int {
    if @holds.row((id, number)) is some(:download(points)) { points.all(day => result.has(day)) }
  }

  claim result.is_empty() or any number: Int { @holds.row((id, number)) is not none }

  uses = @holds.all().under(id).values()
  prove if uses.first() is some(use) {
    uses.has(use) and any hold: HoldKey { hold.0 == id and @holds.row(hold) is not none }
  }

  uses.flat_map(use => match use {
    :upload => List<Day>()
    :download(points) => points
  })
}

// `next` is the block that the following page starts from, if there may be more.
pub data Page { differences: List<Difference>, next: Block? }

pub fn State.differences(
  self,
  id: VolumeId,
  wanted: Day,
  held: Day?,
  first: Block,
  max_blocks: Size = max_batch_blocks,
) -> Page {
  // **No page is read of a point that has gone,** since it would have another night's bytes.
  proved require @points(id).has(wanted) and @points(id).has(held else wanted)

  // **A restore finds every block that differs,** however far any sweep has got.
  claim if succeeds and @accounts_for_versions() and blocks.walks_were_right() {
    every block: Block {
      if first <= block < @block_count(id) and @blocks.differs(id, block, wanted, held) {
        (any difference in result.differences { difference.block() == block })
          or (result.next is some(next) and next <= block)
      }
    }
  }

  // **It sends the wanted point's bytes,** and no block that the client already has.
  claim if succeeds and @blocks.has_its_bytes() {
    every difference in result.differences {
      @blocks.differs(id, difference.block(), wanted, held)
        and difference.gives(@blocks.content_on((id, difference.block()), wanted))
    }
  }

  // It sends nothing from before where it was asked to start.
  claim if succeeds and blocks.walks_were_right() {
    every difference in result.differences { difference.block() >= first }
  }

  // Each page gets further, and only a volume that doesn't exist is refused.
  claim if succeeds and blocks.walks_were_right() and result.next is some(next) { next > first }
  claim fails == (@volumes.row(id) is none)

  volume = @volume(id)
  limit = volume.geometry.batch_size(max_blocks)
  candidates = match held {
    none => @blocks.in_use(id, first, volume.geometry.block_count(), limit)
    some(day) => @blocks.changed_on(id, volume.days_between(day, wanted), first, limit)
  }

  prove every block: Block {
    if @accounts_for_versions()
        and @blocks.differs(id, block, wanted, held)
        and held is some(other) {
      any day in volume.days_between(other, wanted) { @blocks.has_version(id, block, day) }
    }
  } by {
    blocks.same_without_versions(
      @blocks,
      id,
      block,
      min(wanted, held else wanted),
      max(wanted, held else wanted),
    )
  }

  prove every block: Block {
    if @accounts_for_versions()
        and blocks.walks_were_right()
        and first <= block < @block_count(id)
        and @blocks.differs(id, block, wanted, held) {
      paging.reaches(candidates, limit, block)
    }
  }

  Page {
    differences: @blocks.differences(id, candidates, wanted, held),
    next: next_page(candidates, limit),
  }
}

// A page of just this block. It takes no walk, so it only reads what an upload of the block does.
pub fn State.difference_at(self, id: VolumeId, wanted: Day, held: Day?, block: Block) -> Page {
  proved require @points(id).has(wanted) and @points(id).has(held else wanted)

  // **It has the wanted point's bytes exactly if the block differs,** and skips no block.
  claim if succeeds and @blocks.differs(id, block, wanted, held) {
    not result.differences.is_empty()
  }

  claim if succeeds and @blocks.has_its_bytes() {
    every difference in result.differences {
      difference.block() == block
        and @blocks.differs(id, block, wanted, held)
        and difference.gives(@blocks.content_on((id, block), wanted))
    }
  }

  claim if succeeds {
    if block + 1 < @block_count(id) { result.next == block + 1 } else { result.next is none }
  }

  is_last = block + 1 >= @volume(id).geometry.block_count()
  Page {
    differences: @blocks.differences(id, [block], wanted, held),
    next: if is_last { none } else { block + 1 },
  }
}

spec fn State.block_count(self, id: VolumeId) -> Int {
  if @volumes.row(id) is some(volume) {
    volume.geometry.size.ceil_div(volume.geometry.block_size)
  } else {
    0
  }
}

// ## Housekeeping

pub fn State.release(edit self, ended: [HoldKey]) {
  for hold in ended { @holds.remove(hold) }
}

pub fn State.record_compaction(edit self, freed: Int) { @compacted = freed }

pub fn State.has_sweeps(self, id: VolumeId) -> Bool {
  volume = @volumes.get(id) else return @deleted.has(id)
  volume.is_settling() or not volume.sweeps.is_empty()
}

// Removes the points that restores no longer need. A request for a volume that doesn't exist leads
// here too.
pub fn State.thin(edit self, id: VolumeId, noted: [Day]) {
  claim @leaves_others_alone(old self, id) and identical(@blocks, old @blocks)
  claim @keeps_all(old self, id, noted)
  claim if (old self).accounts_for_versions() {
    @accounts_for_versions() and @keeps_mark(old self, id)
  }

  claim if (old @volumes).row(id) is some(was) {
    @volumes.row(id) is some(volume)
      and volume.has_all_kept(was, was.points)
      and volume.points.all(day => was.points.has(day))
  }

  before = @volumes.get(id) else return
  var volume = before
  in_use = @downloading(id) + noted
  volume.thin(in_use)
  if volume != before { @volumes.put(id, volume) }
  @retain_restored(id, in_use)
}

// Calls `sweep`, or `free` if the volume has been deleted.
pub fn State.tidy(edit self, id: VolumeId, max_blocks: Size = max_batch_blocks) -> Day? {
  claim @leaves_others_alone(old self, id)
  claim @has_same_points(old self, id) and identical(@restored, old @restored)
  claim if (old self).accounts_for_versions() and blocks.walks_were_right() {
    @accounts_for_versions() and @keeps_mark(old self, id)
  }

  if @volumes.has(id) { return @sweep(id, max_blocks) }
  @free(id, max_blocks)
  none
}

// Interrupts a night that nobody is uploading, and does one batch of its settling, or else of the
// first sweep. Returns the sweep's day if that finished it.
fn State.sweep(edit self, id: VolumeId, max_blocks: Size = max_batch_blocks) -> Day? {
  claim @has_same_points(old self, id)

  // **A sweep changes no point,** nor what a mark saved, nor a night that's still being uploaded,
  // unless that's on its way back to its mark.
  claim @blocks.agrees_with(old @blocks, id, @points(id))
  claim if (old self).accounts_for_versions() and blocks.walks_were_right() {
    @keeps_mark(old self, id)
  }

  claim if @volumes.row(id)?.upload is some(day)
      and (any number: Int { @holds.row((id, number)) is some(:upload) })
      and not ((old @volumes).row(id)?.undo is some(undo) and undo.fate is :undone) {
    @blocks.agrees_with(old @blocks, id, [day])
  }

  claim identical(@holds, old @holds) and @leaves_others_alone(old self, id)
  claim if (old @blocks).has_its_bytes() { @blocks.has_its_bytes() }
  claim if (old self).accounts_for_versions() and blocks.walks_were_right() {
    @accounts_for_versions()
  }

  var volume = try @volumes.get(id)
  if @uploaders(id).is_empty() { volume.interrupt() }
  if volume.is_settling() {
    @volumes.put(id, volume)
    prove if (old self).accounts_for_versions() { @accounts_for_versions() }
    prove @keeps_mark(old self, id)
    _ = @settle(id, max_blocks)
    return none
  }

  sweep = try volume.sweeps.first()
  limit = volume.geometry.batch_size(max_blocks)
  batch = @blocks.look_up(id, sweep.day, sweep.next, limit)
  done = @blocks.fold(id, batch, volume.kept_days(), limit)

  next = next_after(batch, done, limit)
  volume.advance_sweep(next)
  if volume.owes_room and not volume.has_abandoned_night() {
    volume.owes_room = false
    @freed += 1
  }

  @volumes.put(id, volume)
  if next is none { sweep.day } else { none }
}
