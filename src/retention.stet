// Decides which restore points to keep. It counts the days, weeks and months that have a point, and
// never looks at the clock, so a volume whose uploads stop doesn't lose its points.
import time
import ./history { Day }

pub type Count = Int where 0 <= it <= 366

// How many days, weeks and months keep their newest point. There's always at least one day, since
// the next upload builds on the newest point.
pub data Policy { daily: Count, weekly: Count, monthly: Count } where daily >= 1

// Returns the points in the daily, weekly and monthly sets. One point can be in several.
pub fn Policy.kept(self, points: [Day]) -> List<Day> {
  require points.is_sorted()
  proved require is_increasing(points)

  // **Exactly the points of the three sets are kept.**
  claim every day: Day { result.has(day) == @keeps(points, day) }

  // **The newest points are kept,** as many as the policy has days.
  claim every i, day in points {
    if i >= points.size - @daily { result.has(day) }
  }

  prove every i, day in points { points.count(later => later > day) == points.size - 1 - i } by {
    later_days(points, i)
  }

  points.last_items(@daily)
    + Period.week.set_of(points, @weekly)
    + Period.month.set_of(points, @monthly)
}

pub type Period = week | month

// Returns the newest point in each of the last `count` periods that have one.
fn Period.set_of(self, points: [Day], count: Count) -> List<Day> {
  proved require is_increasing(points)
  claim every day: Day { result.has(day) == @set_has(points, count, day) }

  var set = List<Day>()
  for at, point in reverse points {
    invariant set.size == min(count, points[at..].count(day => @ends_with(points, day)))
    invariant every day: Day {
      set.has(day) == (points[at..].has(day) and @set_has(points, count, day))
    }

    prove points.count(later => later > point and @ends_with(points, later))
        == points[at + 1..].count(day => @ends_with(points, day)) by {
      later_count(self, points, at)
    }

    is_newest = at == points.size - 1 or not @has_both(point, points[at + 1])
    prove is_newest == @ends_with(points, point) by { ends_at(self, points, at) }
    if is_newest and set.size < count { set.push(point) }
  }

  set
}

fn Period.has_both(self, one: Day, other: Day) -> Bool {
  claim result == (@number(one) == @number(other))

  (first, second) = (time.Date.from_day_number(one), time.Date.from_day_number(other))
  match self {
    :week => first.monday() == second.monday()
    :month => first.with_day(1) == second.with_day(1)
  }
}

// ## What a policy means

pub spec fn Policy.keeps(self, points: [Day], day: Day) -> Bool {
  (points.has(day) and points.count(later => later > day) < @daily)
    or Period.week.set_has(points, @weekly, day)
    or Period.month.set_has(points, @monthly, day)
}

// Whether `day` is the newest point of its period, and fewer than `count` later periods have one.
pub spec fn Period.set_has(self, points: [Day], count: Count, day: Day) -> Bool {
  points.has(day)
    and @ends_with(points, day)
    and points.count(later => later > day and @ends_with(points, later)) < count
}

// Whether no later point is in the same period as `day`.
pub spec fn Period.ends_with(self, points: [Day], day: Day) -> Bool {
  every later in points {
    if later > day { @number(later) != @number(day) }
  }
}

// Which period a day is in.
pub spec fn Period.number(self, day: Day) -> Int {
  match self {
    :week => (day + 3).floor_div(7)  // Day 0 is a Thursday, and a week starts on Monday.
    :month => time.date_of_epoch_day(day).year * 12 + time.date_of_epoch_day(day).month
  }
}

pub spec fn is_increasing(days: [Day]) -> Bool {
  every i in 1..days.size { days[i - 1] < days[i] }
}

// ## Lemmas

proof fn number_grows(period: Period, one: Day, other: Day) {
  require one <= other
  claim period.number(one) <= period.number(other)

  // A later day has a later date, so its month is no earlier.
  time.date_round_trip_from_day(one)
  time.date_round_trip_from_day(other)
  time.epoch_day_is_monotonic(time.date_of_epoch_day(other), time.date_of_epoch_day(one))
}

proof fn ends_at(period: Period, points: [Day], at: Int) {
  require is_increasing(points), 0 <= at < points.size
  claim period.ends_with(points, points[at])
    == (at == points.size - 1 or period.number(points[at]) != period.number(points[at + 1]))

  // A period's number never falls, so it's enough to look at the next point.
  if at < points.size - 1 {
    number_grows(period, points[at], points[at + 1])
    prove every i in at + 1..points.size {
      period.number(points[at + 1]) <= period.number(points[i])
    } by {
      number_grows(period, points[at + 1], points[i])
    }
  }
}

proof fn later_count(period: Period, points: [Day], at: Int) {
  require is_increasing(points), 0 <= at < points.size
  claim points.count(later => later > points[at] and period.ends_with(points, later))
    == points[at + 1..].count(day => period.ends_with(points, day))
  prove points[..at + 1].count(later => later > points[at] and period.ends_with(points, later)) == 0

  count_same(
    points[at + 1..],
    later => later > points[at] and period.ends_with(points, later),
    day => period.ends_with(points, day),
  )
}

proof fn later_days(points: [Day], at: Int) {
  require is_increasing(points), 0 <= at < points.size
  claim points.count(later => later > points[at]) == points.size - 1 - at
  prove points[..at + 1].count(later => later > points[at]) == 0
}
