// The changes that the housekeeper makes. Thinning only takes points off a volume's list. That
// leaves versions in its blocks, and so do a mark, an abandoned night and a deletion. These
// leftovers are freed a batch at a time.
part of state

// Removes the points that restores no longer need. A request for a volume that doesn't exist leads
// here too.
pub fn State.thin(edit self, id: VolumeId, noted: [Day]) {
  claim @leaves_others_alone(old self, id) and identical(@blocks, old @blocks)
  claim @keeps_all(old self, id, noted)
  claim if (old self).accounts_for_versions() {
    @accounts_for_versions() and @keeps_mark(old self, id)
  }

  claim if (old @volumes).row(id) is some(was) {
    @volumes.row(id) is some(volume)
      and volume.has_all_kept(was, was.points)
      and volume.points.all(day => was.points.has(day))
  }

  before = @volumes.get(id) else return
  var volume = before
  in_use = @downloading(id) + noted
  volume.thin(in_use)
  if volume != before { @volumes.put(id, volume) }
  @retain_restored(id, in_use)
}

pub fn State.has_leftovers(self, id: VolumeId) -> Bool {
  volume = @volumes.get(id) else return @deleted.has(id)
  volume.is_settling() or not volume.sweeps.is_empty()
}

// Does one batch. Returns a sweep's day if that finished it.
pub fn State.free_leftovers(edit self, id: VolumeId, max_blocks: Size = max_batch_blocks) -> Day? {
  claim @leaves_others_alone(old self, id)
  claim @has_same_points(old self, id) and identical(@restored, old @restored)
  claim if (old self).accounts_for_versions() and blocks.walks_were_right() {
    @accounts_for_versions() and @keeps_mark(old self, id)
  }

  claim @blocks.agrees_with(old @blocks, id, @points(id)) and identical(@holds, old @holds)
  claim if (old @blocks).has_its_bytes() { @blocks.has_its_bytes() }
  claim before Blocks.in_use(_, named, _, _, _) { named == id }

  owed_room = @owes_room(id)
  var swept: Day? = none
  if @volumes.has(id) { swept = @sweep(id, max_blocks) } else { @free_deleted(id, max_blocks) }
  if owed_room and not @owes_room(id) { @freed += 1 }
  swept
}

// Interrupts a night that nobody is uploading, and does one batch of its settling, or else of the
// first sweep. Returns the sweep's day if that finished it.
fn State.sweep(edit self, id: VolumeId, max_blocks: Size) -> Day? {
  claim @has_same_points(old self, id)

  // **A sweep changes no point,** nor what a mark saved, nor a night that's still being uploaded,
  // unless that's on its way back to its mark.
  claim @blocks.agrees_with(old @blocks, id, @points(id))
  claim if (old self).accounts_for_versions() and blocks.walks_were_right() {
    @keeps_mark(old self, id)
  }

  claim if @volumes.row(id)?.upload is some(day)
      and (any number: Int { @holds.row((id, number)) is some(:upload) })
      and not ((old @volumes).row(id)?.undo is some(undo) and undo.fate is :undone) {
    @blocks.agrees_with(old @blocks, id, [day])
  }

  claim identical(@holds, old @holds) and @leaves_others_alone(old self, id)
  claim if (old @blocks).has_its_bytes() { @blocks.has_its_bytes() }
  claim if (old self).accounts_for_versions() and blocks.walks_were_right() {
    @accounts_for_versions()
  }

  var volume = try @volumes.get(id)
  if @uploaders(id).is_empty() { volume.interrupt() }
  if volume.is_settling() {
    @volumes.put(id, volume)
    prove if (old self).accounts_for_versions() { @accounts_for_versions() }
    prove @keeps_mark(old self, id)
    _ = @settle(id, max_blocks)
    return none
  }

  sweep = try volume.sweeps.first()
  limit = volume.geometry.batch_size(max_blocks)
  batch = @blocks.look_up(id, sweep.day, sweep.next, limit)
  done = @blocks.fold(id, batch, volume.kept_days(), limit)

  next = next_after(batch, done, limit)
  volume.advance_sweep(next)
  @volumes.put(id, volume)
  if next is none { sweep.day } else { none }
}

// Frees one batch of a deleted volume's blocks, and forgets the volume once none are left.
fn State.free_deleted(edit self, id: VolumeId, max_blocks: Size) {
  proved require @volumes.row(id) is none
  claim @leaves_others_alone(old self, id)
  claim identical(@volumes, old @volumes)
    and identical(@holds, old @holds)
    and identical(@restored, old @restored)
  claim if (old @blocks).has_its_bytes() { @blocks.has_its_bytes() }
  claim if (old self).accounts_for_versions() and blocks.walks_were_right() {
    @accounts_for_versions()
  }

  deleted = @deleted.get(id) else return
  match @blocks.erase(id, deleted.next, deleted.geometry.batch_size(max_blocks)) {
    some(next) => @deleted.put(id, Deleted { ..deleted, next })
    none => @deleted.remove(id)
  }
}

// ## Giving room back
// The store only merges its files when enough of their rows have gone, so freed bytes could stay on
// the disk for good. DELETE and DISCARD promise their room back, so a compaction follows each of
// them, once its leftovers have been freed.

fn State.owes_room(self, id: VolumeId) -> Bool {
  @volumes.read(id, volume => volume.owes_room) else @deleted.has(id)
}

pub fn State.needs_compaction(self) -> Bool { @compacted < @freed }

// `freed` is what that count was when the compaction began.
pub fn State.record_compaction(edit self, freed: Int) { @compacted = freed }
