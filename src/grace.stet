// When each point's grace period ends. A point has one entry, however often it's restored.
import ./history { Day }
import ./volume { VolumeId }

pub type Graces {
  ends: Map<VolumeId, Map<Day, MonotonicTime>> = Map(),
  pub readonly next_lapse: MonotonicTime = MonotonicTime.distant_future(),  // None ends sooner.
}

pub fn Graces.new() -> Graces { Graces {} }

pub spec fn Graces.end_of(self, id: VolumeId, day: Day) -> MonotonicTime? {
  if @ends.get(id) is some(ends) and ends.has(day) { ends[day] } else { none }
}

// This goes by the time, since `lapse` may not have been called for a while.
pub fn Graces.points(self, id: VolumeId, now: MonotonicTime) -> List<Day> {
  claim every day: Day {
    result.has(day) == (@end_of(id, day) is some(end) and now < end)
  }

  ends = @ends.get(id) else return []
  ends.keys().filter(day => now < ends[day])
}

pub fn Graces.keep(edit self, id: VolumeId, day: Day, until: MonotonicTime) {
  claim @end_of(id, day) == until
  claim every other_id: VolumeId, other_day: Day {
    if other_id != id or other_day != day {
      @end_of(other_id, other_day) == (old self).end_of(other_id, other_day)
    }
  }

  @next_lapse = min(@next_lapse, until)
  @ends.get_or_insert(id, Map()).put(day, until)
}

// Forgets the periods that have ended, and returns their volumes.
pub fn Graces.lapse(edit self, now: MonotonicTime) -> List<VolumeId> {
  if now < @next_lapse { return [] }

  var lapsed = List<VolumeId>(), staying = Graces()
  for id, ends in @ends {
    for day, end in ends {
      if end > now { staying.keep(id, day, until: end) } else { lapsed.push(id) }
    }
  }

  self = staying
  lapsed
}
