// What a restore saves, and how it finds its pages.
part of state

// Keeps both points until the hold is released, since the differences are worked out a page at a
// time.
pub fn State.begin_download(edit self, hold: HoldKey, wanted: Day, held: Day?) {
  claim @leaves_others_alone(old self, hold.0)

  // **Exactly the sealed points are offered,** and the download then has a hold on both.
  claim succeeds == (@points(hold.0).has(wanted) and @points(hold.0).has(held else wanted))
  claim if succeeds {
    @holds.row(hold) is some(:download(days)) and days.has(wanted) and days.has(held else wanted)
  }

  claim if succeeds {
    @restored_points(hold.0).has(wanted) and @restored_points(hold.0).has(held else wanted)
  }

  @check_points(hold.0, wanted, held)
  @holds.insert(hold, :download([wanted, held else wanted]))
  @add_restored(hold.0, wanted)
  @add_restored(hold.0, held else wanted)
}

pub fn State.restored_points(self, id: VolumeId) -> List<Day> { @restored.get(id)?.points else [] }

// A repeated restore writes nothing.
fn State.add_restored(edit self, id: VolumeId, day: Day) {
  points = @restored_points(id)
  if not points.has(day) { @restored.put(id, Restored { points: points + [day] }) }
}

fn State.retain_restored(edit self, id: VolumeId, in_use: [Day]) {
  before = @restored_points(id)
  points = before.filter(day => in_use.has(day))
  if points == before { return }
  if points.is_empty() { @restored.remove(id) } else { @restored.put(id, Restored { points }) }
}

pub fn State.check_points(self, id: VolumeId, wanted: Day, held: Day?) {
  claim succeeds == (@points(id).has(wanted) and @points(id).has(held else wanted))

  volume = @volume(id)
  if not volume.points.has(wanted) { fail Rejection.no_point }
  if held is some(day) and not volume.points.has(day) { fail Rejection.no_held_point }
}

// `next` is the block that the following page starts from, if there may be more.
pub data Page { differences: List<Difference>, next: Block? }

pub fn State.differences(
  self,
  id: VolumeId,
  wanted: Day,
  held: Day?,
  first: Block,
  max_blocks: Size = max_batch_blocks,
) -> Page {
  // **No page is read of a point that has gone,** since it would have another night's bytes.
  proved require @points(id).has(wanted) and @points(id).has(held else wanted)

  // **A restore finds every block that differs,** however far any sweep has got.
  claim if succeeds and @accounts_for_versions() and blocks.walks_were_right() {
    every block: Block {
      if first <= block < @block_count(id) and @blocks.differs(id, block, wanted, held) {
        (any difference in result.differences { difference.block() == block })
          or (result.next is some(next) and next <= block)
      }
    }
  }

  // **It sends the wanted point's bytes,** and no block that the client already has.
  claim if succeeds and @blocks.has_its_bytes() {
    every difference in result.differences {
      @blocks.differs(id, difference.block(), wanted, held)
        and difference.gives(@blocks.content_on((id, difference.block()), wanted))
    }
  }

  // It sends nothing from before where it was asked to start.
  claim if succeeds and blocks.walks_were_right() {
    every difference in result.differences { difference.block() >= first }
  }

  // Each page gets further, and only a volume that doesn't exist is refused.
  claim if succeeds and blocks.walks_were_right() and result.next is some(next) { next > first }
  claim fails == (@volumes.row(id) is none)

  volume = @volume(id)
  limit = volume.geometry.batch_size(max_blocks)
  candidates = match held {
    none => @blocks.in_use(id, first, volume.geometry.block_count(), limit)
    some(day) => @blocks.changed_on(id, volume.days_between(day, wanted), first, limit)
  }

  prove every block: Block {
    if @accounts_for_versions()
        and @blocks.differs(id, block, wanted, held)
        and held is some(other) {
      any day in volume.days_between(other, wanted) { @blocks.has_version(id, block, day) }
    }
  } by {
    blocks.same_without_versions(
      @blocks,
      id,
      block,
      min(wanted, held else wanted),
      max(wanted, held else wanted),
    )
  }

  prove every block: Block {
    if @accounts_for_versions()
        and blocks.walks_were_right()
        and first <= block < @block_count(id)
        and @blocks.differs(id, block, wanted, held) {
      paging.reaches(candidates, limit, block)
    }
  }

  Page {
    differences: @blocks.differences(id, candidates, wanted, held),
    next: next_page(candidates, limit),
  }
}

// A page of just this block. It takes no walk, so it only reads what an upload of the block does.
pub fn State.difference_at(self, id: VolumeId, wanted: Day, held: Day?, block: Block) -> Page {
  proved require @points(id).has(wanted) and @points(id).has(held else wanted)

  // **It has the wanted point's bytes exactly if the block differs,** and skips no block.
  claim if succeeds and @blocks.differs(id, block, wanted, held) {
    not result.differences.is_empty()
  }

  claim if succeeds and @blocks.has_its_bytes() {
    every difference in result.differences {
      difference.block() == block
        and @blocks.differs(id, block, wanted, held)
        and difference.gives(@blocks.content_on((id, block), wanted))
    }
  }

  claim if succeeds {
    if block + 1 < @block_count(id) { result.next == block + 1 } else { result.next is none }
  }

  is_last = block + 1 >= @volume(id).geometry.block_count()
  Page {
    differences: @blocks.differences(id, [block], wanted, held),
    next: if is_last { none } else { block + 1 },
  }
}
