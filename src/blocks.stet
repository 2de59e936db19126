// The blocks of every volume: each one's history, and the bytes that the history refers to. A block
// that has always been empty takes no space.
import sha256
import server/store
import ./geometry { Block, Geometry, max_batch_versions }
import ./history { Content, Day, Digest, History }
import ./paging { is_in_order, next_page, reaches }
import ./volume { VolumeId }

// A change to one block. A write's `at` counts from the start of the block.
pub type Edit = write(block: Block, at: Size, bytes: List<u8>) | clear(block: Block)

pub fn Edit.block(self) -> Block {
  match self {
    :write(block, _, _) | :clear(block) => block
  }
}

// Whether a block with this content shows the edit. It says nothing of a write to part of a block.
pub spec fn Edit.has_left(self, content: Content, geometry: Geometry) -> Bool {
  match self {
    :clear(_) => content is :empty
    :write(block, at, bytes) =>
      at != 0 or bytes.size != geometry.size_of(block) or is_content_of(content, bytes)
  }
}

spec fn is_content_of(content: Content, bytes: [u8]) -> Bool {
  match content {
    :empty => bytes.all(byte => byte == 0)
    :stored(digest) => digest == sha256.sha256_of(bytes)
  }
}

// What a client has to do to one block, to get from the point that it holds to the one it wants.
pub type Difference = write(block: Block, bytes: List<u8>) | empty(block: Block)

pub spec fn Difference.block(self) -> Block {
  match self {
    :write(block, _) | :empty(block) => block
  }
}

// Whether the client's block has this content afterward.
pub spec fn Difference.gives(self, content: Content) -> Bool {
  match self {
    :write(_, bytes) => content is :stored(digest) and digest == sha256.sha256_of(bytes)
    :empty(_) => content is :empty
  }
}

data BlockBytes { bytes: List<u8> }

// Finds the blocks that changed on a day, so that nothing has to visit the whole disk for them.
data HistoryIndexes { day: store.Index<(VolumeId, Day)> }

HistoryIndexes is store.Indexes<(VolumeId, Block), History> {
  fn add_keys(edit self, key: (VolumeId, Block), history: History) {
    for version in history.versions { @day.add((key.0, version.day)) }
  }
}

pub type Blocks {
  histories: store.Table<(VolumeId, Block), History, store.OnDisk, HistoryIndexes> = store.Table(),
  // Blocks don't share rows here, so a block's own history says whether a row is still needed.
  contents: store.Table<(VolumeId, Block, Digest), BlockBytes, store.OnDisk> = store.Table(),
}

pub Blocks is store.Tables

pub fn Blocks.new() -> Blocks { Blocks {} }

fn Blocks.history(self, id: VolumeId, block: Block) -> History {
  @histories.get((id, block)) else History()
}

pub fn Blocks.version_count(self, id: VolumeId, block: Block) -> Size {
  @histories.read((id, block), history => history.versions.size) else 0
}

fn Blocks.bytes(self, id: VolumeId, block: Block, digest: Digest) -> List<u8> {
  (@contents.get((id, block, digest)) else panic("a history's contents are stored")).bytes
}

// Returns the first blocks in `first..end` that have ever held anything that's still kept. With no
// `end`, that's all the rest of the volume.
pub fn Blocks.in_use(self, id: VolumeId, first: Block, end: Block?, limit: Size) -> List<Block> {
  rest = @histories.all().from((id, first))
  walk = if end is some(block) { rest.before((id, block)) } else { rest.through(id) }
  walk.limit(limit).keys().map(key => key.1)
}

// Returns the first blocks from `first` on that have a version on this day.
pub fn Blocks.look_up(self, id: VolumeId, day: Day, first: Block, limit: Size) -> List<Block> {
  walk = @histories.all_with_key(it => it.day, (id, day)).from((id, first)).limit(limit)
  walk.keys().map(key => key.1)
}

// Returns the first blocks from `first` on that have a version on any of these days.
pub fn Blocks.changed_on(
  self,
  id: VolumeId,
  days: [Day],
  first: Block,
  limit: Size,
) -> List<Block> {
  claim if walks_were_right() { is_in_order(result, first, limit) }
  claim if walks_were_right() {
    every day in days { @is_page(result, id, day, first, limit) }
  }

  var pages = List<List<Block>>()
  for done, day in days {
    invariant pages.size == done
    invariant if walks_were_right() {
      every i in 0..done { @is_page(pages[i], id, days[i], first, limit) }
    }

    pages.push(@look_up(id, day, first, limit))
  }

  paging.merge(pages, limit)
}

// Returns a difference for each of these blocks that has one.
pub fn Blocks.differences(
  self,
  id: VolumeId,
  candidates: [Block],
  wanted: Day,
  held: Day?,
) -> List<Difference> {
  claim every block in candidates {
    if @differs(id, block, wanted, held) {
      any difference in result { difference.block() == block }
    }
  }

  claim every difference in result { candidates.has(difference.block()) }
  claim if @has_its_bytes() {
    every difference in result {
      @differs(id, difference.block(), wanted, held)
        and difference.gives(@content_on((id, difference.block()), wanted))
    }
  }

  candidates.filter_map(block => @difference(id, block, wanted, held))
}

// Returns none if the block is the same in both points. With no `held` point, it starts out empty.
fn Blocks.difference(self, id: VolumeId, block: Block, wanted: Day, held: Day?) -> Difference? {
  claim (result is none) == (@content_on((id, block), wanted) == @content_held((id, block), held))
  claim if result is some(difference) { difference.block() == block }
  claim if result is some(difference) and @has_its_bytes() {
    difference.gives(@content_on((id, block), wanted))
  }

  match try @history(id, block).change_between(held, wanted) {
    :empty => :empty(block)
    :stored(digest) => :write(block, @bytes(id, block, digest))
  }
}

// Makes the edit on `day`, which has to be the volume's latest. The block stays as it was on
// `undo_day`, which is later still.
pub fn Blocks.apply(
  edit self,
  id: VolumeId,
  geometry: Geometry,
  day: Day,
  change: Edit,
  undo_day: Day? = none,
) {
  require if undo_day is some(later) { day < later }
  claim if (old self).has_its_bytes() { @has_its_bytes() }
  claim @differs_only_at(old self, (id, change.block()))
  claim every other: Day {
    if @has_version(id, change.block(), other) {
      other == day or other == undo_day or (old self).has_version(id, change.block(), other)
    }
  }

  claim every other: Day {
    if other < day or other == undo_day {
      @content_on((id, change.block()), other) == (old self).content_on((id, change.block()), other)
    }
  }

  // **An emptied block is empty,** whatever it held before, and a written one has the new bytes.
  claim change.has_left(@content_on((id, change.block()), day), geometry)

  match change {
    :clear(block) => @put(id, block, @history(id, block), day, [], undo_day)
    :write(block, at, bytes) => {
      history = @history(id, block)
      size = geometry.size_of(block)
      if at == 0 and bytes.size == size { return @put(id, block, history, day, bytes, undo_day) }

      current = match history.content_on(day) {
        :empty => List.filled(size, u8(0))
        :stored(digest) => @bytes(id, block, digest)
      }

      whole = concat([current[..at], bytes, current[at + bytes.size..]])
      @put(id, block, history, day, whole, undo_day)
    }
  }
}

// Zeros count as empty, so two blocks have the same content whenever they have the same bytes.
fn content_of(bytes: [u8]) -> Content {
  claim (result is :empty) == every byte in bytes { byte == 0 }
  claim if result is :stored(digest) { digest == sha256.sha256_of(bytes) }

  if bytes.all(byte => byte == 0) { :empty } else { :stored(sha256.sha256(bytes)) }
}

fn Blocks.put(
  edit self,
  id: VolumeId,
  block: Block,
  history: History,
  day: Day,
  bytes: [u8],
  undo_day: Day?,
) {
  proved require if undo_day is some(later) { day < later }
  proved require @has_history((id, block), history)
  claim if (old self).has_its_bytes() { @has_its_bytes() }
  claim @differs_only_at(old self, (id, block))
  claim every other: Day {
    if @has_version(id, block, other) {
      other == day or other == undo_day or history.has_version_on(other)
    }
  }

  claim every other: Day {
    @content_on((id, block), other)
      == if other < day {
        history.content_on(other)
      } else if undo_day is some(later) and other >= later {
        history.content_on(later)
      } else {
        content_of(bytes)
      }
  }

  content = content_of(bytes)
  if content is :stored(digest) {
    // `has` reads the stored copy, and stops the change if it's damaged.
    key = (id, block, digest)
    if not (history.holds(content) and @contents.has(key)) {
      @contents.put(key, BlockBytes { bytes })
    }
  }

  var updated = history
  updated.record(day, content)
  if undo_day is some(later) { updated.record(later, history.content_on(later)) }
  @replace_history(id, block, history, updated)
}

// From `day` on, gives these blocks just the content that they have on `kept_day`. Returns how many
// it has done.
pub fn Blocks.settle(edit self, id: VolumeId, batch: [Block], day: Day, kept_day: Day) -> Size {
  require day <= kept_day
  claim result <= batch.size
  claim @leaves_others_alone(old self, id)
  claim if (old self).has_its_bytes() { @has_its_bytes() }
  claim @has_settled(old self, id, batch[..result], day, kept_day)

  var versions = 0
  for done, block in batch {
    invariant @leaves_others_alone(old self, id)
    invariant if (old self).has_its_bytes() { @has_its_bytes() }
    invariant @has_settled(old self, id, batch[..done], day, kept_day)

    if versions >= max_batch_versions { return done }
    history = @history(id, block)
    var settled = copy history
    settled.record(day, history.content_on(kept_day))
    @replace_history(id, block, history, settled)
    versions += history.versions.size
  }

  batch.size
}

// Drops whatever these blocks have that none of the days needs, and returns how many it has
// finished. Like `erase`, it frees the bytes of up to `limit` versions, even if one block has more.
pub fn Blocks.fold(edit self, id: VolumeId, batch: [Block], days: [Day], limit: Size) -> Size {
  claim result <= batch.size
  claim @agrees_with(old self, id, days) and @leaves_others_alone(old self, id)
  claim if (old self).has_its_bytes() { @has_its_bytes() }

  // The finished blocks are left with versions on just those days, and no other gains one.
  claim every key: (VolumeId, Block), day: Day {
    if @has_version(key.0, key.1, day) {
      if key.0 == id and batch[..result].has(key.1) {
        days.has(day) and (old self).may_fold_into(key, day, days)
      } else {
        (old self).has_version(key.0, key.1, day)
      }
    }
  }

  var room = limit, versions = 0
  for done, block in batch {
    invariant room >= 0
    invariant every key: (VolumeId, Block), day: Day {
      if @has_version(key.0, key.1, day) {
        if key.0 == id and batch[..done].has(key.1) {
          days.has(day) and (old self).may_fold_into(key, day, days)
        } else {
          (old self).has_version(key.0, key.1, day)
        }
      }
    }

    invariant @agrees_with(old self, id, days) and @leaves_others_alone(old self, id)
    invariant if (old self).has_its_bytes() { @has_its_bytes() }

    if versions >= max_batch_versions { return done }
    history = @history(id, block)
    hidden = history.hidden_count(days)
    if hidden > room {
      @replace_history(id, block, history, history.without_hidden(days, room))
      return done
    }

    @replace_history(id, block, history, history.folded(days))
    room -= hidden
    versions += history.versions.size
  }

  batch.size
}

// Drops up to `limit` versions of the blocks from `first` on, and returns the block to carry on
// from if there may be more. It counts versions and not blocks, as one block can have hundreds, and
// the store reads the bytes of each one that's freed.
pub fn Blocks.erase(edit self, id: VolumeId, first: Block, limit: Size) -> Block? {
  claim @leaves_others_alone(old self, id) and @has_no_new_versions(old self)
  claim if (old self).has_its_bytes() { @has_its_bytes() }

  // **Nothing is left of the blocks that it has passed.**
  claim if walks_were_right() {
    every block: Block, day: Day {
      if block >= first and @has_version(id, block, day) { result is some(next) and next <= block }
    }
  }

  batch = @in_use(id, first, none, limit)
  var room = limit
  for done, block in batch {
    invariant room >= 0
    invariant @leaves_others_alone(old self, id) and @has_no_new_versions(old self)
    invariant if (old self).has_its_bytes() { @has_its_bytes() }
    invariant every erased in batch[..done] {
      every day: Day { not @has_version(id, erased, day) }
    }

    history = @history(id, block)
    left = max(history.versions.size - room, 0)
    @replace_history(id, block, history, history.truncated(left))
    if left > 0 { return block }
    room -= history.versions.size
  }

  next_page(batch, limit)
}

// Saves the new history, and frees the bytes that only the old one needed.
fn Blocks.replace_history(edit self, id: VolumeId, block: Block, before: History, after: History) {
  proved require @has_history((id, block), before)
  claim @has_history((id, block), after)
  claim @differs_only_at(old self, (id, block))
  claim every digest: Digest {
    if after.holds(:stored(digest)) {
      identical(@contents.row((id, block, digest)), (old @contents).row((id, block, digest)))
    }
  }

  if after == before { return }

  for at, version in before.versions {
    if after.has_at(at, version) { continue }
    if version.content is :stored(digest) and not after.holds(version.content) {
      @contents.remove((id, block, digest))
    }
  }

  if after.versions.is_empty() {
    @histories.remove((id, block))
  } else {
    @histories.put((id, block), after)
  }
}

// How many different contents the blocks of all volumes have.
pub fn Blocks.stored_count(self) -> Size { @contents.size() }

// ## Terms for claims

// Whether every block has the same content in both, apart from this volume's on other days.
pub spec fn Blocks.agrees_with(self, other: Blocks, id: VolumeId, days: [Day]) -> Bool {
  every key: (VolumeId, Block), day: Day {
    if key.0 != id or days.has(day) { @content_on(key, day) == other.content_on(key, day) }
  }
}

pub spec fn Blocks.content_on(self, key: (VolumeId, Block), day: Day) -> Content {
  content_in(@histories.row(key), day)
}

// What a block has on a disk that holds this point, or that's empty if there is none.
pub spec fn Blocks.content_held(self, key: (VolumeId, Block), point: Day?) -> Content {
  if point is some(day) { @content_on(key, day) } else { :empty }
}

pub spec fn Blocks.differs(self, id: VolumeId, block: Block, wanted: Day, held: Day?) -> Bool {
  @content_on((id, block), wanted) != @content_held((id, block), held)
}

fn content_in(row: History?, day: Day) -> Content {
  if row is some(history) { history.content_on(day) } else { :empty }
}

// Whether every content that a history names is stored, as bytes that have that SHA-256.
pub spec fn Blocks.has_its_bytes(self) -> Bool {
  every key: (VolumeId, Block), digest: Digest {
    if @histories.row(key) is some(history) and history.holds(:stored(digest)) {
      @contents.row((key.0, key.1, digest)) is some(row) and digest == sha256.sha256_of(row.bytes)
    }
  }
}

pub spec fn Blocks.has_version(self, id: VolumeId, block: Block, day: Day) -> Bool {
  @histories.row((id, block)) is some(history) and history.has_version_on(day)
}

pub spec fn Blocks.has_no_new_versions(self, before: Blocks) -> Bool {
  every id: VolumeId, block: Block, day: Day {
    if @has_version(id, block, day) { before.has_version(id, block, day) }
  }
}

// Whether these blocks have what they had on `kept_day` from `day` on, with no later version, and
// nothing else has changed.
pub spec fn Blocks.has_settled(
  self,
  before: Blocks,
  id: VolumeId,
  batch: [Block],
  day: Day,
  kept_day: Day,
) -> Bool {
  (every key: (VolumeId, Block), other: Day {
    @content_on(key, other)
      == if key.0 == id and batch.has(key.1) and other >= day {
        before.content_on(key, kept_day)
      } else {
        before.content_on(key, other)
      }
  })
    and (every key: (VolumeId, Block), other: Day {
      if @has_version(key.0, key.1, other) {
        if key.0 == id and batch.has(key.1) and other >= day {
          other == day
        } else {
          before.has_version(key.0, key.1, other)
        }
      }
    })
}

// A block gains no version on a day if the one before is kept too.
pub spec fn Blocks.may_fold_into(self, key: (VolumeId, Block), day: Day, days: [Day]) -> Bool {
  @has_version(key.0, key.1, day) or not (any other in days { other + 1 == day })
}

// A history with no versions needs no row.
spec fn Blocks.has_history(self, key: (VolumeId, Block), history: History) -> Bool {
  if @histories.row(key) is some(row) { row == history } else { history.versions.is_empty() }
}

// Whether every other volume's blocks have the same histories and bytes as before.
pub spec fn Blocks.leaves_others_alone(self, before: Blocks, id: VolumeId) -> Bool {
  (every key: (VolumeId, Block) {
    if key.0 != id { identical(@histories.row(key), before.histories.row(key)) }
  })
    and (every key: (VolumeId, Block, Digest) {
      if key.0 != id { identical(@contents.row(key), before.contents.row(key)) }
    })
}

// Whether every other block has the same history and bytes in both.
pub spec fn Blocks.differs_only_at(self, other: Blocks, changed: (VolumeId, Block)) -> Bool {
  (every key: (VolumeId, Block) {
    if key != changed { identical(@histories.row(key), other.histories.row(key)) }
  })
    and (every key: (VolumeId, Block, Digest) {
      if (key.0, key.1) != changed { identical(@contents.row(key), other.contents.row(key)) }
    })
}

// Whether each walk so far has given the right blocks. The prover can't see into a disk table's
// index, or follow a range of these keys, so each claim that needs a walk has this as its
// condition.
pub spec fn walks_were_right() -> Bool {
  (every Blocks.look_up(blocks, id, day, first, limit) returned page {
    blocks.is_page(page, id, day, first, limit)
  })
    and (every Blocks.in_use(blocks, id, first, end, limit) returned page {
      is_in_order(page, first, limit)
        and (every block: Block {
          if first <= block < (end else block + 1)
              and blocks.histories.row((id, block)) is not none {
            reaches(page, limit, block)
          }
        })
    })
}

// Whether `page` has every block from `first` on with a version on `day`, up to where it fills up.
pub spec fn Blocks.is_page(
  self,
  page: [Block],
  id: VolumeId,
  day: Day,
  first: Block,
  limit: Size,
) -> Bool {
  is_in_order(page, first, limit)
    and (every block: Block {
      if block >= first and @has_version(id, block, day) { reaches(page, limit, block) }
    })
}

// A block that has no version between two days is the same on both.
pub proof fn same_without_versions(
  blocks: Blocks,
  id: VolumeId,
  block: Block,
  earlier: Day?,
  later: Day,
) {
  claim if (earlier else later) <= later
      and (every day: Day {
        if blocks.has_version(id, block, day) {
          day > later or (earlier is some(first) and day <= first)
        }
      }) {
    blocks.content_on((id, block), later) == blocks.content_held((id, block), earlier)
  }

  if blocks.histories.row((id, block)) is some(row) {
    prove every version in row.versions { blocks.has_version(id, block, version.day) }
    if earlier is some(first)
        and first <= later
        and row.versions.all(version => version.day <= first or version.day > later) {
      history.same_without_versions(row, first, later)
    }
  }
}

// ## Rules
// These compare the tables with how they were `before` the current change.

pub fn Blocks.are_unchanged_on(self, before: Blocks, days_of: fn(VolumeId) -> List<Day>) -> Bool {
  @histories.all_changes(before.histories, (key, old_row, new_row) => {
    days_of(key.0).all(day => content_in(new_row, day) == content_in(old_row, day))
  })
}

pub fn Blocks.lost_no_bytes(self, before: Blocks) -> Bool {
  @contents.all_changes(before.contents, (key, _, new_row) => {
    new_row is not none or not @history(key.0, key.1).holds(:stored(key.2))
  })
}

pub fn Blocks.stored_new_bytes(self, before: Blocks) -> Bool {
  @histories.all_changes(before.histories, (key, old_row, new_row) => {
    history = new_row else return true
    for at, version in history.versions {
      :stored(digest) = version.content else continue
      if old_row is some(was) and (was.has_at(at, version) or was.holds(version.content)) {
        continue
      }

      if not @contents.has((key.0, key.1, digest)) { return false }
    }

    true
  })
}

pub fn Blocks.replaced_no_bytes(self, before: Blocks) -> Bool {
  @contents.all_changes(
    before.contents,
    (_, old_row, new_row) => old_row is none or new_row is none,
  )
}
