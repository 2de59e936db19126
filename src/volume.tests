fn new_volume() -> Volume {
  Volume(Geometry { size: 2_000, block_size: 512 }, Policy { daily: 2, weekly: 0, monthly: 0 })
}

test "a night may be dated tomorrow, for clients east of UTC, but no later" {
  var volume = new_volume()
  expect volume.begin(12, none, today: 10) fails :future
  volume.begin(11, none, today: 10)
}

fn volume_with(points: [Day]) -> Volume {
  var volume = new_volume()
  for day in points {
    volume.begin(day, volume.points.last(), today: day)
    volume.seal()
  }

  volume
}

test "an expired day is swept, but the oldest point's blocks aren't all visited" {
  var volume = volume_with([1, 2, 3, 4, 5, 6])
  volume.thin(downloading: [2])
  expect volume.points == [2, 5, 6]
  expect volume.sweeps.map(sweep => sweep.day) == [2, 3, 4]
  expect volume.days_between(5, 2).sorted() == [3, 4, 5]
}
