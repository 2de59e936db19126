fn new_volume() -> Volume {
  Volume(Geometry { size: 2_000, block_size: 512 }, Policy { daily: 2, weekly: 0, monthly: 0 })
}

test "a night may be dated tomorrow, for clients east of UTC, but no later" {
  var volume = new_volume()
  expect volume.begin(12, none, today: 10) fails :future
  volume.begin(11, none, today: 10)
}
