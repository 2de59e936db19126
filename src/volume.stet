// One volume: its restore points, and the night that is being uploaded.
import server/store
import ./geometry { Geometry }
import ./history { Day }
import ./rejection { Rejection }
import ./retention { Policy }

const name_characters =
  ascii_set_where(c => c is 'a'..='z' | 'A'..='Z' | '0'..='9' | '.' | '_' | '-')

pub type Name = Text where 1 <= it.size <= 64 and it.bytes.all(c => name_characters.has(c))

// Every stored key begins with this, so one owner's requests can't reach another's rows.
pub data VolumeId is Ordered { owner: Text, name: Name }

pub type Volume {
  pub readonly geometry: Geometry,
  pub readonly policy: Policy,
  pub readonly points: List<Day> = [],  // The nights that can be restored, oldest first.
  pub readonly upload: Day? = none,     // The night that has begun and isn't sealed.
}
  claim every i in 1..@points.size { @points[i - 1] < @points[i] }

  // **An unsealed night is later than every point,** so it isn't one and its edits can't reach one.
  claim if @upload is some(day) { @points.all(point => point < day) }

pub Volume is store.Row

pub fn Volume.new(geometry: Geometry, policy: Policy) -> Volume { Volume { geometry, policy } }

// Starts a night. `base` is the point that the client's changes are relative to.
pub fn Volume.begin(edit self, day: Day, base: Day?, today: Day) {
  claim @points == old @points
  claim if succeeds {
    old @upload is none and @upload == day and base == @points.last()
  }

  if @upload is not none { fail Rejection.busy }
  if base != @points.last() { fail Rejection.stale }
  if base is some(newest) and day <= newest { fail Rejection.past }

  // One night from a wrong clock would make every later one `past`. It's already tomorrow in some
  // time zones, though.
  if day > today + 1 { fail Rejection.future }
  @upload = day
}

pub fn Volume.uploading_day(self) -> Day { @upload else panic("an upload has begun") }

pub fn Volume.seal(edit self) {
  claim old @upload is some(day) and @points == old @points + [day] and @upload is none

  @points.push(@uploading_day())
  @upload = none
}

pub fn Volume.check_point(self, day: Day) {
  if not @points.has(day) { fail Rejection.no_point }
}

pub fn Volume.check_held_point(self, day: Day) {
  if not @points.has(day) { fail Rejection.no_held_point }
}

// The days on which a block can have changed between two points, which may be in either order.
pub fn Volume.days_between(self, one: Day, other: Day) -> List<Day> {
  @points.filter(day => min(one, other) < day <= max(one, other))
}
