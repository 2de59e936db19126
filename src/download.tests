import server/scenarios
import ./client { ask, connect, upload, with_volume, write }

with scenarios

fn block_of(letter: Str) -> Text { letter.repeat(512) }

// The reply to a RESTORE that has these records.
fn reply(records: [Text]) -> Text { "OK 1600\n{records.join("")}END\n" }

test "a full restore empties the disk, and then writes every block that holds something" {
  with_volume(() => {
    upload(1, [write(0, block_of("a")), write(1_536, "z".repeat(64))])
    expect ask("RESTORE vm 2020-01-01\n")
      == reply(["EMPTY 0 1600\n", write(0, block_of("a")), write(1_536, "z".repeat(64))])
  })
}

test "a restore sends just the blocks that differ, going forward or back" {
  with_volume(() => {
    upload(1, [write(0, "a".repeat(1_600))])
    upload(2, [write(0, block_of("b")), write(512, block_of("b"))])
    upload(3, [write(0, block_of("a")), write(1_024, block_of("a"))])
    expect ask("RESTORE vm 2020-01-03 2020-01-01\n") == reply([write(512, block_of("b"))])
    expect ask("RESTORE vm 2020-01-01 2020-01-03\n") == reply([write(512, block_of("a"))])
    expect ask("RESTORE vm 2020-01-03 2020-01-02\n") == reply([write(0, block_of("a"))])
    expect ask("RESTORE vm 2020-01-02 2020-01-02\n") == reply([])
  })
}

test "emptied blocks are sent as one range, and are left out of a full restore" {
  with_volume(() => {
    upload(1, [write(0, "a".repeat(1_600))])
    upload(2, ["EMPTY 500 1100\n"])
    first_block = write(0, "a".repeat(500) + "\u{0}".repeat(12))
    expect ask("RESTORE vm 2020-01-02 2020-01-01\n") == reply([first_block, "EMPTY 512 1088\n"])
    expect ask("RESTORE vm 2020-01-02\n") == reply(["EMPTY 0 1600\n", first_block])
  })
}

test "a night's records apply in order" {
  with_volume(() => {
    upload(1, [write(0, "a".repeat(1_024)), "EMPTY 0 1024\n", write(512, block_of("b"))])
    expect ask("RESTORE vm 2020-01-01\n") == reply(["EMPTY 0 1600\n", write(512, block_of("b"))])
  })
}

test "only a sealed point of the owner's can be wanted or held" {
  with_volume(() => {
    upload(1, [write(0, "a")])
    connect("a")
    expect client.send("a", "BEGIN vm 2020-01-02 2020-01-01\n") == "OK\n"
    expect ask("RESTORE vm 2020-01-02\n") == "ERR no_point\n"
    expect ask("RESTORE vm 2020-01-01 2020-01-02\n") == "ERR no_held_point\n"

    connect("bob", owner: "bob")
    expect client.send("bob", "RESTORE vm 2020-01-01\n") == "ERR no_volume\n"
  })
}
