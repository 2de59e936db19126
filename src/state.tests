// These tests call the State's methods directly, with no store and no server.
import random
import ./geometry { Geometry }
import ./retention { Policy }

fn small_volume() -> Volume {
  Volume(Geometry { size: 2_000, block_size: 512 }, Policy { daily: 2, weekly: 0, monthly: 0 })
}

test "an owner's quota of volumes doesn't affect other owners" {
  var state = State {}
  for n in 0..1_000 {
    expect state.create(VolumeId { owner: "ann", name: "vm{n}" }, small_volume())
  }

  expect state.create(VolumeId { owner: "ann", name: "vm" }, small_volume()) fails :too_many
  expect state.create(VolumeId { owner: "anna", name: "vm" }, small_volume())
}

test "a new volume doesn't inherit a deleted one's record of restores" {
  var world = World {}
  expect world.state.create(vm(), small_volume())
  world.begin(gap: 1)
  world.end_upload(is_sealed: true)
  world.begin_download(1, none)
  world.download_page(0)
  expect world.state.restored_points(vm()) == [1]

  world.delete(1)
  expect world.state.restored_points(vm()) == []
}

// ## The rules
// These tests break each rule on purpose, which the requests never do.

// Returns the rule that this edit breaks, when days 1 to 3 are sealed and 1 is being downloaded.
fn rule_broken_by(make_edit: fn(edit State) fails Rejection) -> Text? {
  var world = World {}
  expect world.state.create(vm(), small_volume())
  for byte in [u8(1), 2, 3] {
    world.begin(gap: 1)
    world.write(0, byte)
    world.end_upload(is_sealed: true)
    if byte == 1 { world.begin_download(1, none) }
  }

  var after = copy world.state, tx = saved_state.fake_tx("", Moment.epoch())
  make_edit(edit after)
  saved_state.run_rules(world.state, after, edit tx)
  tx.broken_rule.map(rule => "{rule}")
}

fn is_allowed(make_edit: fn(edit State) fails Rejection) -> Bool {
  rule_broken_by(make_edit) is none
}

test "a sealed point's blocks can't be edited or folded away" {
  geometry = small_volume().geometry
  expect is_allowed(state => state.blocks.apply(vm(), geometry, 4, :clear(0)))
  expect not is_allowed(state => state.blocks.apply(vm(), geometry, 3, :clear(0)))
  expect not is_allowed(state => { _ = state.blocks.fold(vm(), [0], [1, 3], 9) })
}

test "a point that's being downloaded can't be removed" {
  expect is_allowed(state => { _ = state.volumes.update(vm(), volume => volume.thin([1])) })
  expect not is_allowed(state => { _ = state.volumes.update(vm(), volume => volume.thin([])) })
}

// Replaces vm's row with one that has these points.
fn State.forge(edit self, points: [Day], take volume: Volume = small_volume()) {
  for day in points {
    volume.begin(day, volume.points.last(), today: day)
    volume.seal()
  }

  @volumes.put(vm(), volume)
}

test "a point that the policy keeps can't be removed, nor can the policy or the geometry change" {
  rule = "only its policy or a deletion removes a sealed point"
  (geometry, policy) = (small_volume().geometry, small_volume().policy)
  expect is_allowed(state => state.forge([1, 2, 3]))
  expect rule_broken_by(state => state.forge([1, 3])) == rule
  expect rule_broken_by(state => state.forge([1, 2])) == rule
  expect rule_broken_by(state => state.forge([1, 3], Volume(geometry, Policy {
    ..policy,
    daily: 1,
  }))) == rule

  expect rule_broken_by(
    state => state.forge([1, 2, 3], Volume(Geometry { ..geometry, size: 9 }, policy))
  ) == rule
  expect rule_broken_by(state => {
    state.release(state.holds.all().keys())
    state.volumes.remove(vm())
  }) == rule
}

test "a night that isn't being uploaded can't become a point" {
  expect rule_broken_by(state => state.forge([1, 2, 3, 4]))
    == "only a night that's being uploaded becomes a point"
}

// ## A model
// It keeps a whole disk for each night, with one number for each block. Zero is an empty block.

const block_count = 5
const page_size = 2  // Downloads and sweeps take several steps, so other steps can come between.

type ModelDisk = [u8; block_count]

data Download { hold: HoldKey, wanted: Day, held: Day?, disk: ModelDisk, next: Block = 0 }

type World {
  state: State = State {},
  nights: Map<Day, ModelDisk> = Map(),
  upload: (HoldKey, Day, ModelDisk)? = none,
  marked: (Name, Day, ModelDisk)? = none,
  replaced: HoldKey? = none,
  downloads: List<Download> = [],
  holds_taken: Int = 0,
}

fn vm() -> VolumeId { VolumeId { owner: "ann", name: "vm" } }

fn World.points(self) -> List<Day> { @state.volume(vm()).points }

fn World.new_hold(edit self) -> HoldKey {
  @holds_taken += 1
  (vm(), @holds_taken)
}

fn World.begin(edit self, gap: Int) {
  base = @nights.keys().last()
  (hold, day) = (@new_hold(), Day((base else 0) + gap))
  if @state.begin_upload(hold, day, base, now: Moment.from_seconds(day * 86_400)) {
    @upload = (hold, day, if base is some(newest) { @nights[newest] } else { [0; block_count] })
  } else {
    @state.release([hold])
  }

  @marked = none
}

fn World.write(edit self, block: Block, byte: u8) {
  edit night = @upload else return
  night.2[block] = byte
  change: Edit = if byte == 0 { :clear(block) } else { :write(block, 7, [byte]) }
  expect @state.apply(night.0, [change]) == 1
}

fn World.end_upload(edit self, is_sealed: Bool) {
  (hold, day, disk) = @upload.take() else return
  if is_sealed {
    @state.seal(hold, [])
    @nights[day] = disk
    @marked = none
  }

  @state.release([hold])
}

fn World.begin_download(edit self, wanted: Day, held: Day?) {
  hold = @new_hold()
  @state.begin_download(hold, wanted, held)
  disk = if held is some(day) { @nights[day] } else { [0; block_count] }
  @downloads.push(Download { hold, wanted, held, disk })
}

fn World.download_page(edit self, index: Size) {
  var download = @downloads.remove(index)
  expect @points().has(download.wanted) and @points().has(download.held else download.wanted)

  page = @state.differences(vm(), download.wanted, download.held, download.next, page_size)
  for difference in page.differences {
    (block, byte) = match difference {
      :write(block, bytes) => (block, bytes[7])
      :empty(block) => (block, u8(0))
    }

    expect download.disk[block] != byte  // Only a block that differs is sent.
    download.disk[block] = byte
  }

  if page.next is some(next) { return @downloads.push(Download { ..download, next }) }
  expect download.disk == @nights[download.wanted]
  @state.release([download.hold])
}

fn World.tidy(edit self) {
  @state.thin(vm(), [])
  _ = @state.free_leftovers(vm(), page_size)
}

fn World.take_random_step(edit self, edit rng: random.Rng) {
  points = @points()
  match rng.below(12) {
    0..=6 if @upload is none => @begin(gap: 1 + rng.below(6))
    0..=3 => @write(rng.below(block_count), u8(rng.below(4)))
    4..=6 => @end_upload(is_sealed: rng.below(4) > 0)
    7 | 8 => @tidy()
    9 => if rng.choice(points) is some(wanted) {
      @begin_download(wanted, points.get(rng.below(points.size + 1)))
    }
    else => if not @downloads.is_empty() { @download_page(rng.below(@downloads.size)) }
  }
}

fn World.finish_everything(edit self) {
  @end_upload(is_sealed: false)
  while not @downloads.is_empty() { @download_page(0) }
  @tidy()
  while @state.has_leftovers(vm()) { @tidy() }
}

fn World.resume(edit self, day: Day) {
  hold = @new_hold()
  if @marked is some((label, marked_day, disk)) and day == marked_day {
    expect @state.resume(hold, day) == label
    @replaced = @upload?.0 else @replaced
    @upload = (hold, day, disk)
  } else {
    expect @state.resume(hold, day) fails :no_mark
  }
}

fn World.discard(edit self) {
  if @upload is not none {
    expect @state.discard(vm()) fails :busy
  } else if @marked.take() is none {
    expect @state.discard(vm()) fails :no_mark
  } else {
    @state.discard(vm())
  }
}

// If the volume goes, this makes another like it.
fn World.delete(edit self, newest: Day?) {
  was = @state.volume(vm())
  if newest != @nights.keys().last() {
    expect @state.delete(vm(), newest, []) fails :stale
  } else if @upload is not none or not @downloads.is_empty() {
    expect @state.delete(vm(), newest, []) fails :busy
  } else {
    @state.delete(vm(), newest, [])
    expect @state.volume(vm()) fails :no_volume
    @nights = Map()
    @marked = none

    @tidy()
    while not @state.create(vm(), Volume(was.geometry, was.policy)) {}
    expect @state.blocks.stored_count() == 0
  }
}

// Nights last longer here than in `take_random_step`, and BEGIN seldom discards one.
fn World.take_step_with_marks(edit self, edit rng: random.Rng) {
  match rng.below(24) {
    0..=2 => @resume((@marked?.1 else 1) + if rng.below(8) == 0 { 1 } else { 0 })
    3 => if rng.below(3) == 0 { @discard() } else { @end_upload(is_sealed: false) }
    4 => if @replaced is some(hold) {
      expect @state.apply(hold, [:write(0, 7, [9])]) fails :replaced
      expect @state.mark(hold, "stale") fails :replaced
      expect @state.seal(hold, []) fails :replaced
    }
    5..=8 => @tidy()

    // A connection lets its night settle before it does anything else.
    _ if @upload is not none and @state.volume(vm()).is_settling() =>
      _ = @state.settle(vm(), page_size)
    9..=11 => if @upload is some((hold, day, disk)) {
      label: Name = "{rng.below(3)}"
      @state.mark(hold, label)
      @marked = (label, day, disk)
    }
    12..=19 => @write(rng.below(block_count), u8(rng.below(4)))
    else => @take_random_step(edit rng)
  }
}

fn World.take_step_with_deletions(edit self, edit rng: random.Rng) {
  match rng.below(60) {
    0 => @delete(rng.choice(@points()))
    1 => @delete(@nights.keys().last())
    2 => {
      @end_upload(is_sealed: false)
      @delete(@nights.keys().last())
    }
    else => @take_step_with_marks(edit rng)
  }
}

test "uploads, downloads and sweeps agree with a model, however they interleave" (seed: u64) {
  check_against_model(seed, 200, (world, rng) => world.take_random_step(edit rng))
}

test "marks, takeovers and discards agree with the model too" (seed: u64) {
  check_against_model(seed, 600, (world, rng) => world.take_step_with_marks(edit rng))
}

test "so do deletions, and the volumes that follow them" (seed: u64) {
  check_against_model(seed, 600, (world, rng) => world.take_step_with_deletions(edit rng))
}

fn check_against_model(
  seed: u64,
  steps: Size,
  take_step: fn(edit World, edit random.Rng) fails Rejection,
) {
  var world = World {}, rng = random.new(seed)
  policy = Policy { daily: 1 + rng.below(3), weekly: rng.below(3), monthly: rng.below(3) }
  expect world.state.create(
    vm(),
    Volume(Geometry { size: block_count * 512, block_size: 512 }, policy),
  )
  for _ in 0..steps { take_step(edit world, edit rng) }
  world.check_what_is_left(policy)
}

fn World.check_what_is_left(edit self, policy: Policy) {
  points = @points()
  for wanted in points {
    @begin_download(wanted, none)
    for held in points { @begin_download(wanted, held) }
  }

  // Once all is quiet, nothing is stored but what the policy's points and a paused night need.
  @finish_everything()
  kept = Set.of(policy.kept(@nights.keys()))
  expect Set.of(@points()) == kept

  var needed = Set<(Int, u8)>()
  var disks = kept.map(day => @nights[day])
  if @marked is some((_, _, disk)) { disks.push(disk) }
  for disk in disks {
    for block, byte in disk {
      if byte != 0 { needed.add((block, byte)) }
    }
  }

  expect @state.blocks.stored_count() == needed.size
}

// ## How much one change takes on
// The store holds all that a change frees in memory, so that mustn't grow with a volume's past.

// Seals nights that each write to most blocks, and keeps them all.
fn World.seal_many(edit self, edit rng: random.Rng, nights: Size) {
  for _ in 0..nights {
    @begin(gap: 1)
    for block in 0..block_count { @write(block, u8(rng.below(1 << rng.below(9)))) }
    (hold, day, disk) = @upload.take() else panic("the night has begun")
    @state.seal(hold, noted: @points())
    @nights[day] = disk
  }
}

test "however many points go at once, no change frees more than a batch, and all is freed" (
  seed: u64,
) {
  var world = World {}, rng = random.new(seed)
  policy = Policy { daily: 1 + rng.below(3), weekly: rng.below(3), monthly: rng.below(3) }
  geometry = Geometry { size: block_count * 512, block_size: 512 }
  expect world.state.create(vm(), Volume(geometry, policy))
  world.seal_many(edit rng, 1 + rng.below(60))

  // Points leave their grace periods in a few groups, some while the others are being swept.
  var noted = world.points(), limit = 1 + rng.below(4)
  while not noted.is_empty() or world.state.has_leftovers(vm()) {
    if rng.below(4) == 0 { noted = noted.filter(_ => rng.below(2) == 0) }
    world.state.thin(vm(), noted)

    before = world.state.blocks.stored_count()
    _ = world.state.free_leftovers(vm(), limit)
    expect before - world.state.blocks.stored_count() <= limit
  }

  world.check_what_is_left(policy)
}

// It also holds an index key, with the volume's name, for each version of each block that's edited.

fn State.version_days(self, last_day: Day) -> List<List<Day>> {
  var days = List.filled(max_batch_blocks, List<Day>())
  for day in 1..=last_day {
    for block in @blocks.look_up(vm(), day, 0, max_batch_blocks) { days[block].push(day) }
  }

  days
}

// Makes one change, which has to edit some blocks, and checks how many versions those had.
fn State.expect_small(edit self, last_day: Day, change: fn(edit State) fails Rejection) {
  before = @version_days(last_day)
  change(edit self)
  after = @version_days(last_day)

  var versions = 0
  for block, days in before {
    if days != after[block] { versions += days.size }
  }

  expect 0 < versions <= 10_000
}

test "however many points a volume has, no kind of change edits more than 10,000 versions" {
  var state = State {}
  geometry = Geometry { size: max_batch_blocks * 512, block_size: 512 }
  expect state.create(vm(), Volume(geometry, Policy { daily: 23, weekly: 0, monthly: 0 }))

  hold = (vm(), 1)
  last_day = 26
  for day in 1..=25 {
    expect state.begin_upload(hold, day, state.points(vm()).last(), Moment.from_seconds(1 << 30))
    if day < 25 {
      for change in whole_disk(u8(day)) { _ = state.apply(hold, [change]) }
      state.seal(hold, noted: [1])
    }
  }

  kind = each("upload", "mark", "undo", "abandon", "thin", "delete")
  if kind == "upload" {
    return state.expect_small(last_day, it => { _ = it.apply(hold, whole_disk(99)) })
  }

  if kind is "mark" | "undo" { state.mark(hold, "m") }
  if kind is "mark" | "undo" | "abandon" {
    for change in whole_disk(99) { _ = state.apply(hold, [change]) }
  }

  if kind == "mark" { state.mark(hold, "n") } else if kind != "thin" { state.release([hold]) }
  if kind == "thin" { state.thin(vm(), []) }
  if kind == "delete" { state.delete(vm(), 24, []) }

  state.expect_small(last_day, it => { _ = it.free_leftovers(vm()) })
  while state.has_leftovers(vm()) { _ = state.free_leftovers(vm()) }
  points = match kind {
    "delete" => 0
    "thin" => 23
    "mark" => 25
    else => 24
  }

  expect state.blocks.stored_count() == points * max_batch_blocks
}

fn whole_disk(byte: u8) -> List<Edit> {
  List.filled_by(max_batch_blocks, block => Edit.write(block, 0, [byte]))
}
