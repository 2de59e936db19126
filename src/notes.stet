// The points that restores are keeping. A download's hold can't be saved on a full disk, so its
// points are also noted here, in memory. They stay noted for a grace period after it ends.
import ./grace { Graces }
import ./history { Day }
import ./holds { Hold, HoldKey }
import ./volume { VolumeId }

// A download's points are noted until this is dropped, which starts any grace period. The
// housekeeper learns of that period when the download's hold ends, so the hold has to outlive this.
pub unique type Note { pub readonly key: HoldKey } cleanup Notes.end_download(key)

pub fn Note.new(hold: Hold, points: [Day]) -> Note {
  note = Note { key: hold.key }
  Notes.begin_download(note.key, points)
  note
}

pub shared port Notes = Notebook {
  begin_download,
  accept_download,
  end_download,
  begin_grace,
  next_lapse,
  lapse_graces,
  points,
}

data Download { points: List<Day>, is_accepted: Bool = false }

pub type Notebook {
  grace_period: Duration,
  downloads: Map<HoldKey, Download> = Map(),
  graces: Graces = Graces(),
}

pub fn Notebook.new(grace_period: Duration) -> Notebook { Notebook { grace_period } }

fn Notebook.begin_download(edit self, key: HoldKey, points: [Day]) {
  @downloads[key] = Download { points }
}

// Only a download that gets this far has a grace period.
fn Notebook.accept_download(edit self, key: HoldKey) {
  if edit @downloads.get(key) is some(download) { download.is_accepted = true }
}

fn Notebook.end_download(edit self, key: HoldKey) {
  if @downloads.swap_remove(key) is some(download) and download.is_accepted {
    @begin_grace(key.0, download.points)
  }
}

// Gives these points a whole period from now.
fn Notebook.begin_grace(edit self, id: VolumeId, points: [Day]) {
  if @grace_period <= 0s { return }
  until = Clock.monotonic() + @grace_period
  for day in points { @graces.keep(id, day, until) }
}

fn Notebook.next_lapse(self) -> MonotonicTime { @graces.next_lapse }

// Returns the volumes that have a point whose grace period has just ended.
fn Notebook.lapse_graces(edit self) -> List<VolumeId> { @graces.lapse(Clock.monotonic()) }

// The points that this volume's downloads and grace periods keep, whether or not they have rows.
fn Notebook.points(self, id: VolumeId, now: MonotonicTime) -> List<Day> {
  // **A period counts until it's over, and no longer.** No other volume's restore counts, so nor
  // does another owner's.
  claim every day: Day {
    result.has(day)
      == ((@graces.end_of(id, day) is some(end) and now < end)
        or (any key, download in @downloads { key.0 == id and download.points.has(day) }))
  }

  var noted = @graces.points(id, now)
  for key, download in @downloads {
    if key.0 == id { noted.extend(download.points) }
  }

  noted
}
