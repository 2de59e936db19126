// The changes that CREATE and DELETE make.
part of state

const max_volumes_per_owner = 1_000

// Returns false if a deleted volume of this name had blocks to free. Each call frees some of them.
pub fn State.create(edit self, id: VolumeId, take volume: Volume) -> Bool {
  claim @leaves_others_alone(old self, id)

  // Only the owner's own volumes can get in the way.
  spec owned = (old @volumes).rows_with(it => it.owner, id.owner).size()
  claim if (old @volumes).row(id) is not none {
    fails Rejection.exists
  } else if owned >= max_volumes_per_owner {
    fails Rejection.too_many
  } else {
    succeeds
      and result == ((old @deleted).row(id) is none)
      and result == (@volumes.row(id) is not none)
  }

  // **A new volume has no blocks,** whatever a deleted one of its name had.
  claim if succeeds and result and (old self).accounts_for_versions() {
    every block: Block, day: Day { not @blocks.has_version(id, block, day) }
  }

  if @volumes.has(id) { fail Rejection.exists }
  if @volumes.count_by(it => it.owner, id.owner) >= max_volumes_per_owner {
    fail Rejection.too_many
  }

  if @deleted.has(id) {
    _ = @free_leftovers(id)
    return false
  }

  @volumes.insert(id, volume)
  true
}

// This leaves the blocks for `free_leftovers`. `noted` comes from a `Thinning` of the volume, since
// a restore is owed its points until its grace period is over.
pub fn State.delete(edit self, id: VolumeId, newest: Day?, noted: [Day]) {
  claim @leaves_others_alone(old self, id)
  claim if (old self).accounts_for_versions() { @accounts_for_versions() }
  claim identical(@blocks, old @blocks) and identical(@holds, old @holds)
  claim if fails { identical(self, old self) }

  // **It goes exactly when its newest point is named and nothing is using it.**
  claim match (old @volumes).row(id) {
    none => fails Rejection.no_volume
    some(was) => if newest != was.points.last() {
      fails Rejection.stale
    } else if noted.size > 0 or (any number: Int { (old @holds).row((id, number)) is not none }) {
      fails Rejection.busy
    } else {
      succeeds
    }
  }

  // Its points, its paused night and its record of restores go with it.
  claim if succeeds { @volumes.row(id) is none and @restored.row(id) is none }

  volume = @volume(id)
  if newest != volume.points.last() { fail Rejection.stale }
  if @is_held(id) or not noted.is_empty() { fail Rejection.busy }

  @volumes.remove(id)
  @restored.remove(id)
  @deleted.put(id, Deleted { geometry: volume.geometry })
}
