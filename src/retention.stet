// Decides which restore points to keep. It counts the days, weeks and months that have a point, and
// never looks at the clock, so a volume whose uploads stop doesn't lose its points.
import time
import ./history { Day }

pub type Count = Int where 0 <= it <= 366

// How many days, weeks and months keep their newest point. There's always at least one day, since
// the next upload builds on the newest point.
pub data Policy { daily: Count, weekly: Count, monthly: Count } where daily >= 1

// Returns the points in the daily, weekly and monthly sets. One point can be in several.
pub fn Policy.kept(self, points: [Day]) -> List<Day> {
  require points.is_sorted()

  // **The newest points are kept,** as many as the policy has days.
  claim every i, day in points {
    if i >= points.size - @daily { result.has(day) }
  }

  weekly = newest_of_each(points, day => time.Date.from_day_number(day).monday())
  monthly = newest_of_each(points, day => time.Date.from_day_number(day).with_day(1))
  points.last_items(@daily) + weekly.last_items(@weekly) + monthly.last_items(@monthly)
}

fn newest_of_each(points: [Day], start_of_period: fn(Day) -> time.Date) -> List<Day> {
  points.chunks_by(start_of_period).map(period => period[period.size - 1])
}
