// Three whole blocks and a short one.
const disk = Geometry { size: 1_600, block_size: 512 }

fn vm() -> VolumeId { VolumeId { owner: "ann", name: "vm" } }

fn Blocks.fill(edit self, day: Day, block: Block, byte: u8) {
  @apply(vm(), disk, day, :write(block, 0, List.filled(disk.size_of(block), byte)))
}

fn Blocks.bytes_on(self, day: Day, block: Block) -> List<u8>? {
  :stored(digest) = @history(vm(), block).content_on(day) else return none
  @bytes(vm(), block, digest)
}

test "a write to part of a block keeps the rest, and leaves earlier days alone" {
  var blocks = Blocks()
  blocks.apply(vm(), disk, 1, :write(3, 2, ['a', 'b']))
  blocks.apply(vm(), disk, 2, :write(3, 3, ['c', 'd']))
  expect blocks.bytes_on(1, 3) == [0, 0, 'a', 'b'] + List.filled(60, u8(0))
  expect blocks.bytes_on(2, 3) == [0, 0, 'a', 'c', 'd'] + List.filled(59, u8(0))
}

test "a write to an emptied block doesn't bring back what it held" {
  var blocks = Blocks()
  blocks.fill(1, 0, 'a')
  blocks.apply(vm(), disk, 2, :clear(0))
  blocks.apply(vm(), disk, 3, :write(0, 0, ['b']))
  expect blocks.bytes_on(2, 0) is none
  expect blocks.bytes_on(3, 0) == [u8('b')] + List.filled(511, u8(0))
}

test "zeros take no space" {
  var blocks = Blocks()
  blocks.fill(1, 0, 0)
  blocks.fill(1, 1, 'a')
  blocks.apply(vm(), disk, 1, :clear(1))
  expect blocks.histories.size() == 0 and blocks.contents.size() == 0
}

test "a block's bytes are stored once, and only while some day has them" {
  var blocks = Blocks()
  for day, byte in "aba".bytes { blocks.fill(day, 0, byte) }
  expect blocks.contents.size() == 2

  for byte in "cde".bytes { blocks.fill(2, 0, byte) }
  expect blocks.contents.size() == 3
  expect blocks.bytes_on(0, 0) == List.filled(512, u8('a'))
}

test "the blocks in use are listed in pages, without another volume's" {
  var blocks = Blocks()
  for block in [0, 2, 3] { blocks.fill(1, block, 'a') }
  blocks.apply(VolumeId { owner: "bob", name: "vm" }, disk, 1, :write(1, 0, ['b']))
  expect blocks.in_use(vm(), 0, 4, 2) == [0, 2]
  expect blocks.in_use(vm(), 1, 3, 2) == [2]
}

test "the blocks that changed on several days are merged into one page" {
  var blocks = Blocks()
  for (day, block) in [(1, 0), (2, 3), (2, 2), (3, 1), (3, 2)] { blocks.fill(day, block, u8(day)) }
  expect blocks.changed_on(vm(), [2, 3], 0, 2) == [1, 2]
  expect blocks.changed_on(vm(), [2, 3], 2, 9) == [2, 3]
}

test "folding frees the bytes that no kept day has" {
  var blocks = Blocks()
  for day, byte in "abcb".bytes { blocks.fill(day, 0, byte) }
  expect blocks.fold(vm(), [0], [0, 3], 9) == 1
  expect blocks.contents.size() == 2
  expect blocks.bytes_on(3, 0) == List.filled(512, u8('b'))

  expect blocks.fold(vm(), [0], [], 9) == 1
  expect blocks.histories.size() == 0 and blocks.contents.size() == 0
}

test "folding frees a few versions at a time, even of one block" {
  var blocks = Blocks()
  for day, byte in "abcdef".bytes { blocks.fill(day, 0, byte) }
  for day, byte in "ab".bytes { blocks.fill(day, 1, byte) }

  expect blocks.fold(vm(), [0, 1], [2, 5], 2) == 0 and blocks.contents.size() == 6
  expect blocks.fold(vm(), [0, 1], [2, 5], 2) == 1 and blocks.contents.size() == 4
  expect blocks.fold(vm(), [1], [2, 5], 2) == 1 and blocks.contents.size() == 3
  expect [2, 5].map(day => blocks.bytes_on(day, 0)?.first() else 0) == "cf"
}

test "edits with an undo day can be undone or kept, and either frees the other bytes" {
  var blocks = Blocks()
  for block in [0, 1] { blocks.fill(1, block, 'a') }
  blocks.fill(2, 0, 'b')
  for change in [Edit.write(0, 0, ['x']), :write(0, 1, ['y']), :clear(1), :write(2, 0, ['z'])] {
    blocks.apply(vm(), disk, 2, change, undo_day: 3)
  }

  changed = blocks.look_up(vm(), 3, 0, 9)
  expect changed == [0, 1, 2]

  is_undone = each(true, false)
  expect blocks.settle(vm(), changed, 2, kept_day: if is_undone { 3 } else { 2 }) == 3
  expect blocks.look_up(vm(), 3, 0, 9) == []
  expect [0, 1, 2].map(block => blocks.bytes_on(2, block)?.first_items(3).utf8_lossy() else "")
    == if is_undone { ["bbb", "aaa", ""] } else { ["xyb", "", "z\u{0}\u{0}"] }
  expect blocks.contents.size() == if is_undone { 3 } else { 4 }
}

test "erasing frees a few versions at a time, even of one block, and none of another volume's" {
  var blocks = Blocks()
  for day, byte in "abcde".bytes { blocks.fill(day, 0, byte) }
  for block in [2, 3] { blocks.fill(1, block, 'a') }
  for (owner, name) in [("ann", "v"), ("ann", "vm2"), ("anna", "vm")] {
    blocks.apply(VolumeId { owner, name }, disk, 1, :write(0, 0, ['a']))
  }

  expect blocks.erase(vm(), 0, 2) == 0 and blocks.contents.size() == 8
  expect blocks.erase(vm(), 0, 2) == 0 and blocks.contents.size() == 6
  expect blocks.erase(vm(), 0, 2) == 3 and blocks.contents.size() == 4
  expect blocks.erase(vm(), 3, 2) is none and blocks.contents.size() == 3
  expect blocks.histories.size() == 3 and blocks.in_use(vm(), 0, none, 9) == []
}

test "the rules notice the loss of bytes that a history refers to" {
  var before = Blocks()
  before.fill(1, 0, 'a')

  var after = copy before
  after.contents.remove((vm(), 0, sha256.sha256(List.filled(512, u8('a')))))
  expect not after.lost_no_bytes(before)
}

test "the rules notice a new content whose bytes aren't stored" {
  var before = Blocks()
  before.fill(1, 0, 'a')

  // The missing bytes are new, or are those that only another block has.
  (block, byte) = each((0, u8('b')), (1, u8('a')))
  var after = copy before, history = before.history(vm(), block)
  history.record(2, content_of(List.filled(512, byte)))
  after.histories.put((vm(), block), history)
  expect not after.stored_new_bytes(before)

  after = copy before
  after.fill(2, block, byte)
  expect after.stored_new_bytes(before)
}

test "the rules notice other bytes under a digest" {
  var before = Blocks()
  before.fill(1, 0, 'a')

  var after = copy before
  after.fill(2, 0, 'b')
  expect after.replaced_no_bytes(before)

  after.contents.put(before.contents.all().keys()[0], BlockBytes { bytes: ['b'] })
  expect not after.replaced_no_bytes(before)
}

type Few = Int where 0 <= it <= 3

type Step =
  | fill(is_bobs: Bool, day: Few, block: Few, byte: Few)
  | fold(block: Few, is_kept: [Bool; 4])

// The proofs about sweeps and restores take this for granted.
test "the walks find the blocks that a scan of every history finds" (steps: List<Step>) {
  days: List<Day> = [0, 1, 2, 3]
  var blocks = Blocks()
  for step in steps {
    match step {
      :fill(is_bobs, day, block, byte) => {
        id = VolumeId { owner: if is_bobs { "bob" } else { "ann" }, name: "vm" }
        blocks.apply(id, disk, day, :write(block, 0, [u8(byte)]))
      }
      :fold(block, is_kept) => _ = blocks.fold(vm(), [block], days.filter(day => is_kept[day]), 9)
    }
  }

  used = [0, 1, 2, 3].filter(block => not blocks.history(vm(), block).versions.is_empty())
  for first in 0..=4 {
    for limit in 1..=4 {
      expect blocks.in_use(vm(), first, none, limit)
        == used.filter(block => first <= block).first_items(limit)
    }

    for end in first..=4 {
      for limit in 1..=4 {
        expect blocks.in_use(vm(), first, end, limit)
          == used.filter(block => first <= block < end).first_items(limit)
      }
    }
  }

  for day in days {
    scanned = [0, 1, 2, 3].filter(block => {
      blocks.history(vm(), block).versions.any(version => version.day == day)
    })

    for first in 0..=4 {
      for limit in 1..=4 {
        expect blocks.look_up(vm(), day, first, limit)
          == scanned.filter(block => block >= first).first_items(limit)
      }
    }
  }
}
