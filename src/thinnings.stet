// The changes under way that may thin or delete a volume. Each knows only of the points that were
// noted when it set out, and the store may save it after a change that set out later. So a new
// download waits for those that don't know of it.
import tasks
import ./history { Day }
import ./notes { Notes }
import ./volume { VolumeId }

// Keep this until the change is over.
pub unique type Thinning { number: Int, pub readonly noted: List<Day> }
  cleanup Thinnings.end(number)

pub fn Thinning.new(id: VolumeId) -> Thinning {
  noted = Notes.points(id, Clock.monotonic())
  Thinning { number: Thinnings.begin(id), noted }
}

// The thinnings of a volume that had set out by some moment.
pub type Earlier { id: VolumeId, last_number: Int }

pub fn so_far(id: VolumeId) -> Earlier { Earlier { id, last_number: Thinnings.last_number() } }

// Returns false if the task was canceled before they were all over.
pub fn Earlier.wait(self) -> Bool { ended.wait_until(forever, () => not Thinnings.has_any(self)) }

const ended = tasks.Notify.new()

pub shared port Thinnings = UnderWay { begin, end, last_number, has_any }

pub type UnderWay { count: Int = 0, volumes: Map<Int, VolumeId> = Map() }

pub fn UnderWay.new() -> UnderWay { UnderWay {} }

fn UnderWay.begin(edit self, id: VolumeId) -> Int {
  @count += 1
  @volumes[@count] = id
  @count
}

fn UnderWay.end(edit self, number: Int) {
  @volumes.swap_remove(number)
  ended.wake_all()
}

fn UnderWay.last_number(self) -> Int { @count }

fn UnderWay.has_any(self, earlier: Earlier) -> Bool {
  @volumes.any((number, id) => id == earlier.id and number <= earlier.last_number)
}
