// The stored data: its tables are here, and the rest is in state/. Its methods edit a draft, which
// the store discards if they fail.
part state/access, state/rules, state/terms
part state/volumes, state/uploads, state/downloads, state/housekeeping

import error
import tasks
import time
import server/marks
import server/rules
import server/saved_state
import server/store
import ./blocks { Blocks, Difference, Edit }
import ./damage
import ./failures
import ./geometry { Block, Geometry, max_batch_blocks, max_batch_versions }
import ./history { Day }
import ./holds { HoldKey }
import ./paging { next_after, next_page }
import ./rejection { Rejection }
import ./volume { Name, Volume, VolumeId }

data VolumeIndexes { owner: store.Index<Text> }

VolumeIndexes is store.Indexes<VolumeId, Volume> {
  fn add_keys(edit self, id: VolumeId, _volume: Volume) { @owner.add(id.owner) }
}

// What a connection is using a volume for.
type Use = upload | download(points: List<Day>)

// A volume's points that a download or a grace period is keeping. No time is saved, since each gets
// a whole period at startup.
data Restored { points: List<Day> }

// A deleted volume whose blocks are still being freed. Those before `next` are done.
data Deleted { geometry: Geometry, next: Block = 0 }

pub type State {
  volumes: store.Table<VolumeId, Volume, store.InMemory, VolumeIndexes> = store.Table(),
  pub readonly blocks: Blocks = Blocks(),
  holds: store.Table<HoldKey, Use, store.Unsaved> = store.Table(),
  restored: store.Table<VolumeId, Restored> = store.Table(),
  deleted: store.Table<VolumeId, Deleted> = store.Table(),
  // How many deleted volumes and discarded nights have been freed, and how many had been when the
  // last compaction began.
  pub readonly freed: Int = 0,
  compacted: Int = 0,
}

pub State is store.Tables

pub const database = saved_state.Database<State>.new()

pub fn State.volume(self, id: VolumeId) -> Volume {
  // The answer depends on no other volume.
  claim if @volumes.row(id) is some(volume) {
    succeeds and identical(result, volume)
  } else {
    fails Rejection.no_volume
  }

  @volumes.get(id) else fail Rejection.no_volume
}

fn State.points(self, id: VolumeId) -> List<Day> { @volumes.get(id)?.points else [] }

pub fn State.volume_ids(self) -> List<VolumeId> { @volumes.all().keys() }

pub fn State.deleted_ids(self) -> List<VolumeId> { @deleted.all().keys() }

// ## Holds

fn State.is_held(self, id: VolumeId) -> Bool {
  claim result == any number: Int { @holds.row((id, number)) is not none }

  keys = @holds.all().under(id).keys()
  prove every hold: HoldKey {
    keys.has(hold) == (hold.0 == id and @holds.row(hold) is not none)
  }

  prove if keys.first() is some(hold) { keys.has(hold) and @holds.row((id, hold.1)) is not none }
  not keys.is_empty()
}

fn State.uploaders(self, id: VolumeId) -> List<HoldKey> {
  claim every hold: HoldKey {
    result.has(hold) == (hold.0 == id and @holds.row(hold) is some(:upload))
  }

  @holds.all().under(id).keys().filter(hold => @holds.get(hold) is some(:upload))
}

pub fn State.is_uploading(self, hold: HoldKey) -> Bool { @holds.get(hold) is some(:upload) }

// The points that downloads are using.
fn State.downloading(self, id: VolumeId) -> List<Day> {
  claim every number: Int {
    if @holds.row((id, number)) is some(:download(points)) { points.all(day => result.has(day)) }
  }

  claim result.is_empty() or any number: Int { @holds.row((id, number)) is not none }

  uses = @holds.all().under(id).values()
  prove if uses.first() is some(use) {
    uses.has(use) and any hold: HoldKey { hold.0 == id and @holds.row(hold) is not none }
  }

  uses.flat_map(use => match use {
    :upload => List<Day>()
    :download(points) => points
  })
}

pub fn State.release(edit self, ended: [HoldKey]) {
  for hold in ended { @holds.remove(hold) }
}
