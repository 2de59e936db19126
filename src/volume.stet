// One volume: its restore points, and the night that is being uploaded.
import server/store
import ./geometry { Block, Geometry }
import ./history { Day }
import ./rejection { Rejection }
import ./retention { is_increasing, Policy }

const name_characters =
  ascii_set_where(c => c is 'a'..='z' | 'A'..='Z' | '0'..='9' | '.' | '_' | '-')

pub type Name = Text where 1 <= it.size <= 64 and it.bytes.all(c => name_characters.has(c))

// Every stored key begins with this, so one owner's requests can't reach another's rows.
pub data VolumeId is Ordered { owner: Text, name: Name }

// The job of folding every block that has a version on `day`. Those before `next` are done.
pub data Sweep { day: Day, next: Block = 0 }

// A block that's edited after a mark keeps its content at the mark on `day`, which is the one after
// the night's. No block before `first` has a version on that day.
pub data Undo { day: Day, first: Block, fate: Fate = :open }

// Whether those edits are still arriving, are being undone, or are being kept by a newer mark. The
// last two are called settling, and take a batch of blocks at a time.
pub type Fate = open | undone | kept

pub type Volume {
  pub readonly geometry: Geometry,
  pub readonly policy: Policy,
  pub readonly points: List<Day> = [],    // The nights that can be restored, oldest first.
  pub readonly upload: Day? = none,       // The night that has begun and isn't sealed.
  pub readonly sweeps: List<Sweep> = [],  // The unfinished ones, in the order they will run.
  pub readonly mark: Name? = none,        // The label of the night's last mark.
  pub readonly undo: Undo? = none,
  // Whether the abandoned night is one that a DISCARD gave up.
  pub readonly owes_room: Bool = false,
}
  claim every i in 1..@points.size { @points[i - 1] < @points[i] }

  // **An unsealed night is later than every point,** so it isn't one and its edits can't reach one.
  claim if @upload is some(day) { @points.all(point => point < day) }
  claim if @mark is not none {
    @upload is some(day) and @sweeps.all(sweep => sweep.day < day)
  }
  claim if @undo is some(undo) {
    @mark is not none and @upload is some(day) and undo.day == day + 1
  }

pub Volume is store.Row, Equal

pub fn Volume.new(geometry: Geometry, policy: Policy) -> Volume { Volume { geometry, policy } }

// Starts a night. `base` is the point that the client's changes are relative to.
pub fn Volume.begin(edit self, day: Day, base: Day?, today: Day) {
  require not @has_abandoned_night()
  claim @points == old @points and @sweeps == old @sweeps
  claim if succeeds {
    old @upload is none and @upload == day and base == @points.last()
  }

  // No valid night is refused.
  claim succeeds
    == (old @upload is none
      and base == @points.last()
      and @points.all(point => point < day)
      and day <= today + 1)

  if @upload is not none { fail Rejection.busy }
  @check_night(day, base, today)
  @upload = day
}

pub fn Volume.check_night(self, day: Day, base: Day?, today: Day) {
  if base != @points.last() { fail Rejection.stale }
  if base is some(newest) and day <= newest { fail Rejection.past }

  // One night from a wrong clock would make every later one `past`. It's already tomorrow in some
  // time zones, though.
  if day > today + 1 { fail Rejection.future }
}

pub fn Volume.uploading_day(self) -> Day { @upload else panic("an upload has begun") }

pub fn Volume.seal(edit self) {
  claim old @upload is some(day) and @points == old @points + [day] and @upload is none
  claim @accounts_for_all_of(old self)

  day = @uploading_day()
  @end_night()
  @points.push(day)
}

// Gives up the night that was being uploaded. Its sweep goes first, as the next night waits for it.
pub fn Volume.abandon(edit self) {
  claim @points == old @points and @upload is none
  claim @accounts_for_all_of(old self)

  day = @upload else return
  @end_night()
  @sweeps.insert(0, Sweep { day })
}

// Promises the abandoned night's room back. `advance_sweep` ends that once the night has gone.
pub fn Volume.owe_room(edit self) { @owes_room = true }

// The next night waits for the undo day's sweep too.
fn Volume.end_night(edit self) {
  if @undo.take() is some(undo) { @sweeps.insert(0, Sweep { day: undo.day, next: undo.first }) }
  @mark = none
  @upload = none
}

// Goes back to the night's last mark, or gives the night up if it has none.
pub fn Volume.interrupt(edit self) {
  claim @accounts_for_all_of(old self)

  if @mark is none { return @abandon() }
  if edit @undo is some(undo) and undo.fate is :open { undo.fate = :undone }
}

pub fn Volume.set_mark(edit self, label: Name) {
  require @upload is not none and not @is_settling() and not @has_abandoned_night()

  @mark = label
  if edit @undo is some(undo) { undo.fate = :kept }
}

// Call this before the night's blocks are edited, with the first of them.
pub fn Volume.prepare_undo(edit self, first: Block) {
  require not @is_settling()

  if @mark is none { return }
  @undo = Undo { day: @uploading_day() + 1, first: min(first, @undo?.first else first) }
}

pub fn Volume.is_settling(self) -> Bool { @undo is some(undo) and undo.fate is not :open }

// The day on which the blocks are as they were at the night's last mark.
pub spec fn Volume.marked_day(self) -> Day? {
  if @undo is some(undo) and undo.fate is not :kept { undo.day } else { @upload }
}

// Records how far settling has got. It's finished if there's no next block.
pub fn Volume.advance_settling(edit self, next: Block?) {
  first = next else {
    @undo = none
    return
  }

  if edit @undo is some(undo) { undo.first = first }
}

// Removes the points that the policy doesn't keep, unless they're in use by a download or a grace
// period. That changes no block: their versions show through in the next point until a sweep folds
// them into it.
pub fn Volume.thin(edit self, in_use: [Day]) {
  // **A point that's in use stays,** and so do the newest ones.
  claim every day in in_use {
    if (old @points).has(day) { @points.has(day) }
  }

  claim every i, day in old @points {
    if i >= old @points.size - @policy.daily { @points.has(day) }
  }

  // **Only the policy removes a point,** and it removes every one that nothing needs.
  claim every day in old @points {
    @points.has(day) == (@policy.keeps(old @points, day) or in_use.has(day))
  }

  // Thinning never makes a point.
  claim every day in @points { (old @points).has(day) }
  claim @upload == old @upload and @policy == old @policy and @geometry == old @geometry
  claim @mark == old @mark and @undo == old @undo
  claim @accounts_for_all_of(old self)

  @keep_only(@policy.kept(@points) + in_use)
}

// Removes the other points, and adds their sweeps.
fn Volume.keep_only(edit self, kept: [Day]) {
  proved require if @points.last() is some(newest) { kept.has(newest) }
  claim every day: Day {
    @points.has(day) == ((old @points).has(day) and kept.has(day))
  }

  claim @upload == old @upload and @policy == old @policy and @geometry == old @geometry
  claim @mark == old @mark and @undo == old @undo
  claim @accounts_for_all_of(old self)

  staying = only(@points, kept)
  for done, day in @points {
    invariant every i in 1..done {
      kept.has(@points[i]) or @sweeps.has(Sweep { day: @points[i] })
    }

    if kept.has(day) { continue }

    // The oldest point has a version of nearly every block, and most are still needed. The rest
    // are hidden by later versions, so it's enough to sweep those.
    @sweeps.push(Sweep { day: if day == @points[0] { staying[0] } else { day } })
  }

  prove @points.size == 0
    or (staying.size > 0 and @points.has(staying[0]) and @points[0] <= staying[0])
  @points = staying
}

fn only(days: [Day], kept: [Day]) -> List<Day> {
  proved require is_increasing(days)
  claim is_increasing(result)
  claim every day: Day { result.has(day) == (days.has(day) and kept.has(day)) }

  days.filter(day => kept.has(day))
}

// Whether a block may have a version on this day: it's a point, the upload or its undo day, or a
// sweep is still to reach the block. A version from before the oldest point is part of every point,
// so it may stay.
pub spec fn Volume.accounts_for(self, day: Day, block: Block) -> Bool {
  @points.has(day)
    or @upload == day
    or (@undo is some(undo) and undo.day == day and undo.first <= block)
    or (any sweep in @sweeps { sweep.day == day and sweep.next <= block })
    or (@points.first() is some(oldest) and day < oldest)
}

pub spec fn Volume.accounts_for_all_of(self, before: Volume) -> Bool {
  every day: Day, block: Block {
    if before.accounts_for(day, block) { @accounts_for(day, block) }
  }
}

// While this is true, some blocks have versions that would show through in a later night.
pub fn Volume.has_abandoned_night(self) -> Bool {
  claim if not result and @upload is none {
    every day: Day, block: Block {
      if @accounts_for(day, block) { @points.last() is some(newest) and day <= newest }
    }
  }

  @sweeps.any(sweep => @points.all(point => point < sweep.day))
}

// The days whose contents a sweep has to preserve.
pub fn Volume.kept_days(self) -> List<Day> {
  claim every day: Day {
    result.has(day) == (@points.has(day) or @upload == day or @undo?.day == day)
  }

  day = @upload else return @points
  if @undo is some(undo) { @points + [day, undo.day] } else { @points + [day] }
}

// Records how far the first sweep has got. It's finished if there's no next block.
pub fn Volume.advance_sweep(edit self, next: Block?) {
  claim @points == old @points
    and @upload == old @upload
    and @policy == old @policy
    and @geometry == old @geometry
  claim @mark == old @mark and @undo == old @undo
  claim every day: Day, block: Block {
    if (old self).accounts_for(day, block) and not @accounts_for(day, block) {
      (old @sweeps).first() is some(sweep)
        and day == sweep.day
        and sweep.next <= block
        and (next is none or next is some(end) and block < end)
    }
  }

  if next is some(block) { @sweeps[0].next = block } else { _ = @sweeps.remove(0) }
  if @owes_room and not @has_abandoned_night() { @owes_room = false }
}

// The days on which a block can have changed between two points, which may be in either order. An
// expired day counts until it has been swept.
pub fn Volume.days_between(self, one: Day, other: Day) -> List<Day> {
  claim if @points.has(one) and @points.has(other) {
    every day: Day, block: Block {
      if @accounts_for(day, block) and min(one, other) < day <= max(one, other) { result.has(day) }
    }
  }

  days = @points + @sweeps.map(sweep => sweep.day)
  days.filter(day => min(one, other) < day <= max(one, other))
}

// Whether this has the geometry and policy that it had before a change, and every point which that
// policy keeps. A night that the change sealed counts toward the policy's sets.
pub fn Volume.follows_policy_of(self, before: Volume) -> Bool {
  claim result
    == if before.upload is some(day) and @points.has(day) {
      @has_all_kept(before, before.points + [day])
    } else {
      @has_all_kept(before, before.points)
    }

  nights = if before.upload is some(day) and @points.has(day) {
    before.points + [day]
  } else {
    before.points
  }

  @geometry == before.geometry
    and @policy == before.policy
    and @policy.kept(nights).all(day => @points.has(day))
}

pub spec fn Volume.has_all_kept(self, before: Volume, nights: [Day]) -> Bool {
  @geometry == before.geometry
    and @policy == before.policy
    and (every day: Day {
      if before.policy.keeps(nights, day) { @points.has(day) }
    })
}
