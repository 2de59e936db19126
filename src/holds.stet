// A hold says that a connection is using a volume. Its row is in the store, so that taking one and
// tidying the volume can't interleave. Removing that row can fail, so a connection only reports
// here that its hold has ended, and the housekeeper keeps trying until the row is gone.
//
// Adding the row can fail too, on a full disk. So a download's points are also noted here, and
// whatever thins a volume is told of them.
import tasks
import ./history { Day }
import ./volume { VolumeId }

pub type HoldKey = (VolumeId, Int)

// This ends when it's dropped, however its connection ends.
pub unique type Hold { pub readonly key: HoldKey } cleanup Holds.end(key)

pub const hold_ended = tasks.Notify.new()

pub shared port Holds = Register {
  next_number,
  note_download,
  noted_points,
  end,
  ended,
  has_ended,
  forget,
}

pub type Register {
  last_number: Int = 0,
  download_points: Map<HoldKey, List<Day>> = Map(),
  ended_keys: Set<HoldKey> = Set(),
}

pub fn Register.new() -> Register { Register {} }

pub fn Hold.new(id: VolumeId) -> Hold { Hold { key: (id, Holds.next_number()) } }

fn Register.next_number(edit self) -> Int {
  @last_number += 1
  @last_number
}

fn Register.note_download(edit self, key: HoldKey, points: [Day]) { @download_points[key] = points }

// The points that this volume's downloads are using, whether or not their holds have rows.
fn Register.noted_points(self, id: VolumeId) -> List<Day> {
  var noted = List<Day>()
  for key, points in @download_points {
    if key.0 == id { noted.extend(points) }
  }

  noted
}

fn Register.end(edit self, key: HoldKey) {
  _ = @download_points.swap_remove(key)
  @ended_keys.add(key)
  hold_ended.wake_all()
}

// The holds that have ended, and may still have rows.
fn Register.ended(self) -> List<HoldKey> { @ended_keys.keys() }

fn Register.has_ended(self) -> Bool { not @ended_keys.is_empty() }

fn Register.forget(edit self, keys: [HoldKey]) {
  for key in keys { @ended_keys.swap_remove(key) }
}
