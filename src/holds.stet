// A hold says that a connection is using a volume. Its row is in the store, so that taking one and
// thinning the volume can't interleave. Removing that row can fail, so a connection only reports
// here that its hold has ended, and the housekeeper keeps trying until the row is gone.
//
// Adding the row can fail too, on a full disk. So a download's points are also noted here, and
// whatever thins a volume is told of them. They stay noted for a grace period after it ends.
import tasks
import ./grace { Graces }
import ./history { Day }
import ./reminders
import ./volume { VolumeId }

pub type HoldKey = (VolumeId, Int)

// This ends when it's dropped, however its connection ends.
pub unique type Hold { pub readonly key: HoldKey } cleanup Holds.end(key)

// A change that may thin or delete a volume, with the points that were noted when it set out. Keep
// this until the change is over, so that a download which it doesn't know of can wait for it.
pub unique type Thinning { key: HoldKey, pub readonly noted: List<Day> }
  cleanup Holds.end_thinning(key)

const thinning_ended = tasks.Notify.new()

pub shared port Holds = Register {
  next_number,
  note_download,
  accept_download,
  noted_points,
  end,
  ended,
  has_ended,
  forget,
  begin_grace,
  next_lapse,
  lapse_graces,
  begin_thinning,
  end_thinning,
  has_earlier_thinning,
}

data Download { points: List<Day>, is_accepted: Bool = false }

pub type Register {
  grace_period: Duration,
  last_number: Int = 0,
  downloads: Map<HoldKey, Download> = Map(),
  ended_keys: Set<HoldKey> = Set(),
  graces: Graces = Graces(),
  thinnings: Set<HoldKey> = Set(),
}

pub fn Register.new(grace_period: Duration) -> Register { Register { grace_period } }

pub fn Hold.new(id: VolumeId) -> Hold { Hold { key: (id, Holds.next_number()) } }

pub fn Thinning.new(id: VolumeId) -> Thinning {
  noted = Holds.noted_points(id, Clock.monotonic())
  Thinning { key: Holds.begin_thinning(id), noted }
}

// Returns false if the task was canceled first.
pub fn Hold.wait_for_earlier_thinnings(self) -> Bool {
  thinning_ended.wait_until(forever, () => not Holds.has_earlier_thinning(@key))
}

fn Register.next_number(edit self) -> Int {
  @last_number += 1
  @last_number
}

fn Register.note_download(edit self, key: HoldKey, points: [Day]) {
  @downloads[key] = Download { points }
}

// Only a download that gets this far has a grace period.
fn Register.accept_download(edit self, key: HoldKey) {
  if edit @downloads.get(key) is some(download) { download.is_accepted = true }
}

// The points that this volume's downloads and grace periods keep, whether or not they have rows.
fn Register.noted_points(self, id: VolumeId, now: MonotonicTime) -> List<Day> {
  // **A period counts until it's over, and no longer.** No other volume's restore counts, so nor
  // does another owner's.
  claim every day: Day {
    result.has(day)
      == ((@graces.end_of(id, day) is some(end) and now < end)
        or (any key, download in @downloads { key.0 == id and download.points.has(day) }))
  }

  var noted = @graces.points(id, now)
  for key, download in @downloads {
    if key.0 == id { noted.extend(download.points) }
  }

  noted
}

fn Register.end(edit self, key: HoldKey) {
  if @downloads.swap_remove(key) is some(download) and download.is_accepted {
    @begin_grace(key.0, download.points)
  }

  @ended_keys.add(key)
  reminders.alarm.wake_all()
}

// The holds that have ended, and may still have rows.
fn Register.ended(self) -> List<HoldKey> { @ended_keys.keys() }

fn Register.has_ended(self) -> Bool { not @ended_keys.is_empty() }

fn Register.forget(edit self, keys: [HoldKey]) {
  for key in keys { @ended_keys.swap_remove(key) }
}

// Gives these points a whole period from now.
fn Register.begin_grace(edit self, id: VolumeId, points: [Day]) {
  if @grace_period <= 0s { return }
  until = Clock.monotonic() + @grace_period
  for day in points { @graces.keep(id, day, until) }
}

fn Register.next_lapse(self) -> MonotonicTime { @graces.next_lapse }

// Returns the volumes that have a point whose grace period has just ended.
fn Register.lapse_graces(edit self) -> List<VolumeId> { @graces.lapse(Clock.monotonic()) }

fn Register.begin_thinning(edit self, id: VolumeId) -> HoldKey {
  key = (id, @next_number())
  @thinnings.add(key)
  key
}

fn Register.end_thinning(edit self, key: HoldKey) {
  @thinnings.swap_remove(key)
  thinning_ended.wake_all()
}

fn Register.has_earlier_thinning(self, hold: HoldKey) -> Bool {
  @thinnings.any(key => key.0 == hold.0 and key.1 < hold.1)
}
