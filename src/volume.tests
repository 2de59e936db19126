fn new_volume() -> Volume {
  Volume(Geometry { size: 2_000, block_size: 512 }, Policy { daily: 2, weekly: 0, monthly: 0 })
}

test "a night may be dated tomorrow, for clients east of UTC, but no later" {
  var volume = new_volume()
  expect volume.begin(12, none, today: 10) fails :future
  volume.begin(11, none, today: 10)
}

fn volume_with(points: [Day], take volume: Volume = new_volume()) -> Volume {
  for day in points {
    volume.begin(day, volume.points.last(), today: day)
    volume.seal()
  }

  volume
}

test "an expired day is swept, but the oldest point's blocks aren't all visited" {
  var volume = volume_with([1, 2, 3, 4, 5, 6])
  volume.thin(in_use: [2])
  expect volume.points == [2, 5, 6]
  expect volume.sweeps.map(sweep => sweep.day) == [2, 3, 4]
  expect volume.days_between(5, 2).sorted() == [3, 4, 5]
}

test "a change that loses a week's or a month's point doesn't follow the policy" {
  empty = Volume(new_volume().geometry, Policy { daily: 1, weekly: 2, monthly: 2 })

  // These are Saturday, January 31, 1970, and then two Sundays and a Monday in February.
  before = volume_with([30, 38, 45, 46], empty)
  expect volume_with([30, 45, 46], empty).follows_policy_of(before)
  expect not volume_with([38, 45, 46], empty).follows_policy_of(before)
  expect not volume_with([30, 38, 46], empty).follows_policy_of(before)
}

test "a night counts toward the policy only once it's sealed" {
  var before = volume_with([1, 2])
  before.begin(3, 2, today: 3)
  expect volume_with([2, 3]).follows_policy_of(before)
  expect not volume_with([2]).follows_policy_of(before)
}
