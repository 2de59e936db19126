// A hold says that a connection is uploading to a volume or downloading from it. Its row is in the
// store, so that taking one and thinning the volume can't interleave. Removing that row can fail,
// so a connection only reports here that its hold has ended, and the housekeeper keeps trying until
// the row is gone.
import ./reminders
import ./volume { VolumeId }

pub type HoldKey = (VolumeId, Int)

// This ends when it's dropped, however its connection ends.
pub unique type Hold { pub readonly key: HoldKey } cleanup Holds.end(key)

pub fn Hold.new(id: VolumeId) -> Hold { Hold { key: (id, Holds.next_number()) } }

pub shared port Holds = Register { next_number, end, ended, has_ended, forget }

pub type Register { last_number: Int = 0, ended_keys: Set<HoldKey> = Set() }

pub fn Register.new() -> Register { Register {} }

fn Register.next_number(edit self) -> Int {
  @last_number += 1
  @last_number
}

fn Register.end(edit self, key: HoldKey) {
  @ended_keys.add(key)
  reminders.alarm.wake_all()
}

// The holds that have ended, and may still have rows.
fn Register.ended(self) -> List<HoldKey> { @ended_keys.keys() }

fn Register.has_ended(self) -> Bool { not @ended_keys.is_empty() }

fn Register.forget(edit self, keys: [HoldKey]) {
  for key in keys { @ended_keys.swap_remove(key) }
}
