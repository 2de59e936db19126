// The stored data. Its methods edit a draft, which the store discards if they fail.
import time
import server/saved_state
import server/store
import ./blocks { Blocks, Difference, Edit }
import ./geometry { Block }
import ./history { Day }
import ./rejection { Rejection }
import ./volume { Volume, VolumeId }

const max_volumes_per_owner = 1_000

data VolumeIndexes { owner: store.Index<Text> }

VolumeIndexes is store.Indexes<VolumeId, Volume> {
  fn add_keys(edit self, id: VolumeId, _volume: Volume) { @owner.add(id.owner) }
}

pub type State {
  volumes: store.Table<VolumeId, Volume, store.InMemory, VolumeIndexes> = store.Table(),
  pub readonly blocks: Blocks = Blocks(),
}

pub State is store.Tables

pub const database = saved_state.Database<State>.new()

pub State is saved_state.Stored {
  fn rules(_before: State, _after: State, edit _tx: saved_state.Tx) {}
}

pub fn State.volume(self, id: VolumeId) -> Volume { @volumes.get(id) else fail Rejection.no_volume }

pub fn State.create(edit self, id: VolumeId, take volume: Volume) {
  if @volumes.has(id) { fail Rejection.exists }
  if @volumes.count_by(it => it.owner, id.owner) >= max_volumes_per_owner {
    fail Rejection.too_many
  }

  @volumes.insert(id, volume)
}

// ## Uploads

pub fn State.begin_upload(edit self, id: VolumeId, day: Day, base: Day?, now: Moment) {
  var volume = @volume(id)
  volume.begin(day, base, today: time.date(now).day_number())
  @volumes.put(id, volume)
}

pub fn State.apply(edit self, id: VolumeId, edits: [Edit]) {
  volume = @volume(id)
  for change in edits {
    @blocks.apply(id, volume.geometry, volume.uploading_day(), change)
  }
}

pub fn State.seal(edit self, id: VolumeId) {
  var volume = @volume(id)
  volume.seal()
  @volumes.put(id, volume)
}

// ## Downloads

// `next` is the block that the following page starts from, if there may be more.
pub data Page { differences: List<Difference>, next: Block? }

pub fn State.differences(self, id: VolumeId, wanted: Day, held: Day?, first: Block) -> Page {
  volume = @volume(id)
  limit = volume.geometry.batch_size()
  candidates = match held {
    none => @blocks.in_use(id, first, volume.geometry.block_count(), limit)
    some(day) => @blocks.changed_on(id, volume.days_between(day, wanted), first, limit)
  }

  Page {
    differences: candidates.filter_map(block => @blocks.difference(id, block, wanted, held)),
    next: if candidates.size < limit { none } else { candidates[limit - 1] + 1 },
  }
}
