// What one block has held over time. A restore point has no bytes of its own: its disk is whatever
// each block's history says for that day.
import time
import server/store

pub type Day = time.DayNumber

// A block's bytes are stored once under their SHA-256, however many days have them.
pub type Digest = [u8; 32]

// Emptying a block is recorded like any other change, so it hides the versions before it.
pub type Content = empty | stored(Digest)

// The block has this content from `day` until its next version.
pub data Version { day: Day, content: Content }

pub type History { pub readonly versions: List<Version> = [] }
  claim every i in 1..@versions.size { @versions[i - 1].day < @versions[i].day }

pub History is store.Row, Equal

pub fn History.new() -> History { History {} }

pub fn History.content_on(self, day: Day) -> Content {
  // A block is empty until its first version, and then has the newest that isn't from a later day.
  claim if @versions.all(version => version.day > day) { result is :empty }
  claim every i, version in @versions {
    if version.day <= day and (i == @versions.size - 1 or @versions[i + 1].day > day) {
      result == version.content
    }
  }

  claim result is :empty or @holds(result)

  count = @versions.partition_point(version => version.day <= day)
  if count == 0 { :empty } else { @versions[count - 1].content }
}

// Returns the content to send to a client that wants one day and holds another, or an empty disk.
pub fn History.change_between(self, held: Day?, wanted: Day) -> Content? {
  spec had = if held is some(day) { @content_on(day) } else { Content.empty }

  // **The client ends up with the wanted content,** and is sent nothing that it already has.
  claim (result else had) == @content_on(wanted)
  claim result != some(had)

  content = @content_on(wanted)
  is_same = if held is some(day) { @content_on(day) == content } else { content is :empty }
  if is_same { none } else { content }
}

pub fn History.holds(self, content: Content) -> Bool {
  @versions.any(version => version.content == content)
}

// Most edits leave most versions where they were, so asking this first saves a search for each.
pub fn History.has_at(self, at: Int, version: Version) -> Bool {
  claim if result { @holds(version.content) }

  @versions.get(at) == version
}

pub spec fn History.has_version_on(self, day: Day) -> Bool {
  any version in @versions { version.day == day }
}

// Gives the block this content from `day` on. That takes no version if it hasn't changed.
pub fn History.record(edit self, day: Day, content: Content) {
  // **A night changes no earlier point,** and what it wrote or emptied stays that way afterward.
  claim every other: Day {
    @content_on(other) == if other < day { (old self).content_on(other) } else { content }
  }

  claim every version in @versions {
    version == Version { day, content } or (version.day < day and (old @versions).has(version))
  }

  @versions.truncate(@versions.partition_point(version => version.day < day))
  if @content_on(day) != content { @versions.push(Version { day, content }) }
}

// Returns a history of just the oldest versions, up to this many.
pub fn History.truncated(self, count: Size) -> History {
  claim result.versions.size == min(count, @versions.size)
  claim every version in result.versions { @versions.has(version) }

  History { versions: @versions.first_items(count) }
}

// Whether none of these days falls between the version at this position and the next.
fn History.is_hidden(self, at: Int, days: [Day]) -> Bool {
  proved require 0 <= at < @versions.size and days.is_sorted()
  claim if result {
    every day in days {
      day < @versions[at].day or (at + 1 < @versions.size and @versions[at + 1].day <= day)
    }
  }

  first = days.get(days.partition_point(day => day < @versions[at].day)) else return true
  at + 1 < @versions.size and @versions[at + 1].day <= first
}

// How many versions none of these days has. Folding frees the bytes of no more than that many.
pub fn History.hidden_count(self, days: [Day]) -> Size {
  require days.is_sorted()

  var count = 0
  for at in 0..@versions.size {
    if @is_hidden(at, days) { count += 1 }
  }

  count
}

// Drops up to `count` of those versions. The oldest go first, since one from before the oldest
// point has no sweep of its own, and is only found through the version that hides it.
pub fn History.without_hidden(self, days: [Day], count: Size) -> History {
  require days.is_sorted()
  claim every day in days { result.content_on(day) == @content_on(day) }
  claim every version in result.versions { @versions.has(version) }

  var rest = copy self, at = 0
  while at < rest.versions.size and @versions.size - rest.versions.size < count {
    invariant at >= 0
    invariant every day in days { rest.content_on(day) == @content_on(day) }
    invariant every version in rest.versions { @versions.has(version) }

    if rest.is_hidden(at, days) { _ = rest.versions.remove(at) } else { at += 1 }
  }

  rest
}

// Returns a history of just these days. A version from another day moves to the next of them,
// unless a newer one hides it by then. Versions that come after all of them are dropped.
pub fn History.folded(self, days: [Day]) -> History {
  require days.is_sorted()

  // **Folding changes no day that's kept.**
  claim every day in days { result.content_on(day) == @content_on(day) }

  // Nothing is left of the other days.
  claim every version in result.versions { days.has(version.day) }
  claim every version in result.versions { version.content is :empty or @holds(version.content) }

  // If the day before is kept too, no version can have moved here.
  claim every version in result.versions {
    @has_version_on(version.day) or not (any day in days { day + 1 == version.day })
  }

  var folded = History()
  for done, day in days {
    // Recording a day leaves the earlier ones as they were.
    invariant every earlier in days[..done] { folded.content_on(earlier) == @content_on(earlier) }

    folded.record(day, @content_on(day))
  }

  folded
}

// A block can only differ between two days if it has a version after the first, up to the second.
pub proof fn same_without_versions(history: History, earlier: Day, later: Day) {
  require earlier <= later
  require every version in history.versions { version.day <= earlier or version.day > later }
  claim history.content_on(earlier) == history.content_on(later)
}
