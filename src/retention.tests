fn day(text: Str) -> Day {
  (time.Date.parse(text) else panic("not a date")).day_number()
}

fn kept_dates(policy: Policy, points: [Day]) -> Text {
  kept = policy.kept(points)
  points
    .filter(point => kept.has(point))
    .map(point => "{time.Date.from_day_number(point)}")
    .join(" ")
}

test "nightly points thin into days, Sundays and the ends of months" {
  first = day("2025-10-01")
  points = List.filled_by(98, i => Day(first + i))  // The last is Tuesday, January 6.
  expect kept_dates(Policy { daily: 2, weekly: 3, monthly: 3 }, points)
    == "2025-11-30 2025-12-28 2025-12-31 2026-01-04 2026-01-05 2026-01-06"
}

test "a gap of years expires nothing, and the same month of two years is two months" {
  points = ["1969-12-31", "2020-03-10", "2021-03-10", "9999-12-31"].map(day)
  expect kept_dates(Policy { daily: 1, weekly: 0, monthly: 3 }, points)
    == "2020-03-10 2021-03-10 9999-12-31"
}

expect Policy { daily: 1, weekly: 1, monthly: 1 }.kept([]) == []

// Whether a point is the newest of its period, and fewer than `count` later periods have one.
fn model_keeps(points: [Day], point: Day, count: Int, period: fn(Day) -> Int) -> Bool {
  later_periods = Set.of(points.filter(other => other > point).map(period))
  not later_periods.has(period(point)) and later_periods.size < count
}

fn month_number(point: Day) -> Int {
  date = time.Date.from_day_number(point)
  date.year * 12 + date.month
}

type Gap = Int where 1 <= it <= 20
type Few = Int where 0 <= it <= 4

test "thinning every night keeps what a plain model keeps of all the nights" (
  gaps: List<Gap>,
  extra_days: Few,
  weekly: Few,
  monthly: Few,
) {
  policy = Policy { daily: 1 + extra_days, weekly, monthly }
  var all_nights = List<Day>(), points = List<Day>(), tonight = day("1969-11-20")
  for gap in gaps {
    tonight += gap
    all_nights.push(tonight)
    points.push(tonight)
    kept = policy.kept(points)
    points.retain(point => kept.has(point))
  }

  expect points == all_nights.filter(night => {
    model_keeps(all_nights, night, policy.daily, point => point)
      // Day 0 is a Thursday.
      or model_keeps(all_nights, night, weekly, point => (point + 3).floor_div(7))
      or model_keeps(all_nights, night, monthly, month_number)
  })
}
