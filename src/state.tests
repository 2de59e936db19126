// These tests call the State's methods directly, with no store and no server.
import ./geometry { Geometry }
import ./retention { Policy }

fn small_volume() -> Volume {
  Volume(Geometry { size: 2_000, block_size: 512 }, Policy { daily: 2, weekly: 0, monthly: 0 })
}

test "an owner's quota of volumes doesn't affect other owners" {
  var state = State {}
  for n in 0..1_000 {
    state.create(VolumeId { owner: "ann", name: "vm{n}" }, small_volume())
  }

  expect state.create(VolumeId { owner: "ann", name: "vm" }, small_volume()) fails :too_many
  state.create(VolumeId { owner: "anna", name: "vm" }, small_volume())
}
