// The changes that an upload makes, from its BEGIN or RESUME to its SEAL or DISCARD.
part of state

// Returns false if an abandoned night is still being swept away. Each call does some of that. A
// paused night is abandoned by the first call, which then takes the hold at once, so that no other
// upload can get this one refused.
pub fn State.begin_upload(edit self, hold: HoldKey, day: Day, base: Day?, now: Moment) -> Bool {
  // **A night starts out as the point that it builds on,** or as an empty disk, so nothing of an
  // abandoned night is in it.
  claim if succeeds
      and result
      and blocks.walks_were_right()
      and (old self).accounts_for_versions() {
    every block: Block {
      @blocks.content_on((hold.0, block), day) == (old @blocks).content_held((hold.0, block), base)
    }
  }

  claim if succeeds and blocks.walks_were_right() and (old self).accounts_for_versions() {
    @accounts_for_versions()
  }

  claim @leaves_others_alone(old self, hold.0)
  claim if succeeds { @volumes.row(hold.0) is not none }

  (id, today) = (hold.0, time.date(now).day_number())
  if @uploaders(id).any(other => other != hold) { fail Rejection.busy }
  if @volume(id).mark is not none {
    @volume(id).check_night(day, base, today)
    @abandon_paused_night(id)
    @holds.insert(hold, :upload)
  }

  _ = @free_leftovers(id)
  var volume = @volume(id)
  if volume.has_abandoned_night() { return false }

  spec idle = volume
  volume.begin(day, base, today)
  prove every block: Block {
    if (every other: Day {
      if @blocks.has_version(id, block, other) { idle.accounts_for(other, block) }
    }) {
      @blocks.content_on((id, block), day) == @blocks.content_held((id, block), base)
    }
  } by {
    blocks.same_without_versions(@blocks, id, block, base, day)
  }

  @volumes.put(id, volume)
  @holds.put(hold, :upload)
  true
}

// Unlike a BEGIN, this gives the paused night's room back.
pub fn State.discard(edit self, id: VolumeId) {
  claim @leaves_others_alone(old self, id)

  @abandon_paused_night(id)
  var volume = @volume(id)
  volume.owe_room()
  @volumes.put(id, volume)
}

fn State.abandon_paused_night(edit self, id: VolumeId) {
  claim @leaves_others_alone(old self, id)

  var volume = @volume(id)
  if not @uploaders(id).is_empty() { fail Rejection.busy }
  if volume.mark is none { fail Rejection.no_mark }
  volume.abandon()
  @volumes.put(id, volume)
}

// Gives the marked night to this hold, and returns its mark. The night has to settle before it's
// edited.
pub fn State.resume(edit self, hold: HoldKey, day: Day) -> Name {
  claim @leaves_others_alone(old self, hold.0)
  claim if (old self).accounts_for_versions() { @accounts_for_versions() }

  // **Exactly a marked night of that day is resumed,** from its mark, and by this hold alone.
  claim succeeds
    == ((old @volumes).row(hold.0) is some(was) and was.mark is not none and was.upload == day)
  claim @keeps_mark(old self, hold.0)
  claim if succeeds {
    @volumes.row(hold.0) is some(volume)
      and volume.mark == result
      and (volume.undo is none or volume.is_settling())
      and (every number: Int {
        (@holds.row((hold.0, number)) is some(:upload)) == (number == hold.1)
      })
  }

  id = hold.0
  var volume = @volume(id)
  label = volume.mark else fail Rejection.no_mark
  if volume.upload != day { fail Rejection.no_mark }

  @release(@uploaders(id))
  @holds.insert(hold, :upload)
  volume.interrupt()
  @volumes.put(id, volume)
  label
}

// Each change that a connection makes to its night starts here, as it may have lost its hold.
fn State.volume_of_uploader(self, hold: HoldKey) -> Volume {
  if not @is_uploading(hold) { fail Rejection.replaced }
  @volume(hold.0)
}

// Makes as many of the edits as fit in one change, in order, and returns how many that was.
pub fn State.apply(edit self, hold: HoldKey, edits: [Edit]) -> Size {
  spec id = hold.0
  claim if succeeds { min(1, edits.size) <= result <= edits.size }
  claim if (old self).accounts_for_versions() { @accounts_for_versions() }
  claim if (old @blocks).has_its_bytes() { @blocks.has_its_bytes() }
  claim identical(@holds, old @holds)
  claim @leaves_others_alone(old self, id)
  claim @blocks.agrees_with(old @blocks, id, @points(id))
  claim @has_same_points(old self, id)

  // **Nothing that follows a mark changes what the mark saved,** and a replaced hold saves nothing.
  claim if (old self).accounts_for_versions() { @keeps_mark(old self, id) }
  claim succeeds == (@holds.row(hold) is some(:upload) and @volumes.row(id) is not none)

  // **An upload changes only the blocks that it names.**
  claim every block: Block, day: Day {
    if edits.all(change => change.block() != block) {
      @blocks.content_on((id, block), day) == (old @blocks).content_on((id, block), day)
    }
  }

  // **The last edit of each block shows in the night.**
  claim if succeeds and @volumes.row(id) is some(row) and row.upload is some(day) {
    every i, change in edits[..result] {
      if edits[i + 1..result].all(later => later.block() != change.block()) {
        change.has_left(@blocks.content_on((id, change.block()), day), row.geometry)
      }
    }
  }

  var volume = @volume_of_uploader(hold)
  volume.prepare_undo(edits.map(change => change.block()).min() else return 0)
  proof same_without_undo(self, id, volume.uploading_day(), volume.marked_day() else 0)
  if volume.mark is not none { @volumes.put(hold.0, volume) }

  var versions = 0
  for done, change in edits {
    invariant done > 0 or versions == 0
    invariant if (old @blocks).has_its_bytes() { @blocks.has_its_bytes() }
    invariant @blocks.agrees_with(old @blocks, id, @points(id))

    // The undo day has the night as it stood at its mark.
    invariant if volume.undo is some(undo) { @blocks.agrees_with(old @blocks, id, [undo.day]) }

    if versions >= max_batch_versions { return done }
    @blocks.apply(hold.0, volume.geometry, volume.uploading_day(), change, volume.undo?.day)
    versions += @blocks.version_count(hold.0, change.block())
  }

  edits.size
}

// The night has to settle before it's edited again.
pub fn State.mark(edit self, hold: HoldKey, label: Name) {
  claim @leaves_others_alone(old self, hold.0)
  claim if (old self).accounts_for_versions() { @accounts_for_versions() }

  // **A mark saves the night as it stands,** unless the hold has been replaced.
  claim identical(@blocks, old @blocks)
  claim if succeeds {
    @holds.row(hold) is some(:upload)
      and @volumes.row(hold.0) is some(volume)
      and volume.mark == label
      and volume.marked_day() == (old @volumes).row(hold.0)?.upload
  }

  var volume = @volume_of_uploader(hold)

  // allow(slow-guard): it runs once a mark, over the volume's few sweeps.
  volume.set_mark(label)
  @volumes.put(hold.0, volume)
}

// Undoes or keeps one batch of the edits that followed a mark. Returns whether any are left.
pub fn State.settle(edit self, id: VolumeId, max_blocks: Size = max_batch_blocks) -> Bool {
  claim @leaves_others_alone(old self, id) and identical(@holds, old @holds)
  claim @has_same_points(old self, id)
  claim if (old @blocks).has_its_bytes() { @blocks.has_its_bytes() }
  claim @blocks.agrees_with(old @blocks, id, @points(id))
  claim if (old self).accounts_for_versions() and blocks.walks_were_right() {
    @accounts_for_versions()
  }

  // **Once it has settled, the night is exactly as it stood at its mark.**
  claim if (old self).accounts_for_versions() and blocks.walks_were_right() {
    @keeps_mark(old self, id)
  }

  claim if not result and (old @volumes).row(id) is some(was) and was.is_settling() {
    @volumes.row(id) is some(volume) and volume.marked_day() == volume.upload
  }

  var volume = @volumes.get(id) else return false
  undo = volume.undo else return false
  if undo.fate is :open { return false }

  limit = volume.geometry.batch_size(max_blocks)
  batch = @blocks.look_up(id, undo.day, undo.first, limit)
  day = volume.uploading_day()
  kept_day = if undo.fate is :undone { undo.day } else { day }
  done = @blocks.settle(id, batch, day, kept_day)

  volume.advance_settling(next_after(batch, done, limit))
  @volumes.put(id, volume)
  proof same_without_undo(self, id, day, undo.day)
  volume.is_settling()
}

// Here and in `thin`, `noted` comes from a `Thinning` of the volume.
pub fn State.seal(edit self, hold: HoldKey, noted: [Day]) {
  claim @leaves_others_alone(old self, hold.0)
  claim if succeeds { @keeps_all(old self, hold.0, noted) }

  // **The night becomes a point just as it was uploaded.**
  claim identical(@blocks, old @blocks)
  claim if succeeds { (old @holds).row(hold) is some(:upload) }
  claim if succeeds {
    (old @volumes).row(hold.0)?.upload is some(day) and @points(hold.0).has(day)
  }

  id = hold.0
  var volume = @volume_of_uploader(hold)
  @holds.remove(hold)
  volume.seal()
  in_use = @downloading(id) + noted
  volume.thin(in_use)
  @volumes.put(id, volume)
  @retain_restored(id, in_use)
}
