// Terms for claims about the state, and proofs about them. None of this runs.
part of state

// Whether each version of each block is one that its volume knows of. Any other could show through
// in a later night or a later volume of that name, or be missed by a restore.
pub spec fn State.accounts_for_versions(self) -> Bool {
  every id: VolumeId, block: Block, day: Day {
    if @blocks.has_version(id, block, day) {
      match @volumes.row(id) {
        some(volume) => volume.accounts_for(day, block)
        none => @deleted.row(id) is some(deleted) and deleted.next <= block
      }
    }
  }
}

// Whether every volume but this one has the same rows, blocks and holds as before.
spec fn State.leaves_others_alone(self, before: State, id: VolumeId) -> Bool {
  @blocks.leaves_others_alone(before.blocks, id)
    and (every other: VolumeId {
      if other != id { identical(@volumes.row(other), before.volumes.row(other)) }
    })
    and (every other: VolumeId {
      if other != id { identical(@restored.row(other), before.restored.row(other)) }
    })
    and (every other: VolumeId {
      if other != id { identical(@deleted.row(other), before.deleted.row(other)) }
    })
    and (every hold: HoldKey {
      if hold.0 != id { identical(@holds.row(hold), before.holds.row(hold)) }
    })
}

// Whether each of these days is still a point if it was one, and still saved as restored if it was.
spec fn State.keeps_all(self, before: State, id: VolumeId, days: [Day]) -> Bool {
  every day in days {
    (@points(id).has(day) or not before.points(id).has(day))
      and (@restored_points(id).has(day) or not before.restored_points(id).has(day))
  }
}

// Whether a night that had a mark still has that one, with each block as it stood at the mark.
spec fn State.keeps_mark(self, before: State, id: VolumeId) -> Bool {
  was = before.volumes.row(id) else return true
  was.mark is none
    or (@volumes.row(id) is some(volume)
      and volume.mark == was.mark
      and volume.upload == was.upload
      and (every block: Block {
        @blocks.content_held((id, block), volume.marked_day())
          == before.blocks.content_held((id, block), was.marked_day())
      }))
}

// Whether no volume has come or gone, and this one has the same points, policy and geometry.
spec fn State.has_same_points(self, before: State, id: VolumeId) -> Bool {
  (@volumes.differs_only_at(before.volumes, id) or identical(@volumes, before.volumes))
    and match (before.volumes.row(id), @volumes.row(id)) {
      (some(was), some(volume)) => identical(volume.points, was.points)
        and volume.policy == was.policy
        and volume.geometry == was.geometry
      (was, volume) => was is none and volume is none
    }
}

spec fn State.block_count(self, id: VolumeId) -> Int {
  if @volumes.row(id) is some(volume) {
    volume.geometry.size.ceil_div(volume.geometry.block_size)
  } else {
    0
  }
}

// A night with nothing to undo shows through unchanged on the day after it.
proof fn same_without_undo(state: State, id: VolumeId, day: Day, undo_day: Day) {
  claim if state.accounts_for_versions()
      and state.volumes.row(id) is some(volume)
      and volume.upload == day
      and volume.mark is not none
      and volume.undo is none
      and day < undo_day {
    every block: Block {
      state.blocks.content_on((id, block), undo_day) == state.blocks.content_on((id, block), day)
    }
  } by {
    prove every block: Block {
      state.blocks.content_on((id, block), undo_day) == state.blocks.content_on((id, block), day)
    } by {
      blocks.same_without_versions(state.blocks, id, block, day, undo_day)
    }
  }
}

pub proof fn new_state_is_valid() {
  claim State {}.blocks.has_its_bytes() and State {}.accounts_for_versions()
}
