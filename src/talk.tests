// Two owners have volumes with the same name, days and bytes, which is when a key that left out the
// owner would do the most harm.
import tasks
import server/scenarios
import ./client {
  ask, begin, block_of, connect, large_layout, large_size, restore_large, send, upload, with_volume,
  write, write_large,
}
import ./main

with scenarios

const layout = large_layout(daily: 2)

// Bob is refused in each way, and then uploads, abandons, empties, folds and restores his own vm.
fn bobs_replies() -> List<Text> {
  [
    "LIST vm\n",
    "RESTORE vm 2020-01-01\n",
    begin(1),
    "CREATE vm {large_size} 512 1 0 0\nRESTORE vm 2020-01-01\n",
    begin(2),
    "{begin(1)}{write(0, block_of("a"))}{write(513, "b")}SEAL\nRESTORE vm 2020-01-01\n",
    "RESTORE vm 2020-01-01 2020-01-02\n",
    begin(2) + write_large("x"),
    "{begin(2)}EMPTY 0 {large_size}\nSEAL\n",
    "{begin(3)}SEAL\nLIST vm\nRESTORE vm 2020-01-03\n",
  ].map(requests => ask(requests, "bob"))
}

// Seals two nights, and leaves the third unsealed on the connection "ann".
fn upload_anns_nights() {
  upload(1, [write(0, "a".repeat(1_536))])
  upload(2, [write(512, block_of("c"))])
  connect("ann")
  expect send("ann", begin(3) + write_large("d")) == "OK\n"
}

fn restored(records: [Text]) -> Text { "OK {large_size}\n{records.join("")}END\n" }

test "another owner's uploads, empties and folds leave my volume of the same name alone" {
  client.without_grace(layout, () => {
    upload_anns_nights()
    since = scenarios.checkpoint()
    _ = bobs_replies()
    expect since.was_logged("swept 2020-01-03 of bob's vm")

    (a, c) = (block_of("a"), block_of("c"))
    expect ask("LIST vm\n") == "OK {large_size} 512 2020-01-01 2020-01-02\n"
    expect ask("RESTORE vm 2020-01-01\n")
      == restored(["EMPTY 0 {large_size}\n", write(0, a), write(512, a), write(1_024, a)])
    expect ask("RESTORE vm 2020-01-02 2020-01-01\n") == restored([write(512, c)])

    expect send("ann", "SEAL\n") == "OK\n"
    expect restore_large(3) == "d".repeat(large_size)
  })
}

test "another owner's replies are the same whether or not I have a volume" {
  // Bob gets exactly these in both runs.
  empty_disk = "EMPTY 0 {large_size}\n"
  first_night = [empty_disk, write(0, block_of("a")), write(512, "\u{0}b" + "\u{0}".repeat(510))]
  expected: List<Text> = [
    "ERR no_volume\n",
    "ERR no_volume\n",
    "ERR no_volume\n",
    "OK\nERR no_point\n",
    "ERR stale\n",
    "OK\nOK\n{restored(first_night)}",
    "ERR no_held_point\n",
    "OK\n",
    "OK\nOK\n",
    "OK\nOK\nOK {large_size} 512 2020-01-01 2020-01-03\n{restored([empty_disk])}",
  ]

  scenarios.run(main.main, settings: client.settings, () => {
    if each(false, true) {
      expect ask("CREATE vm {layout}\n") == "OK\n"
      upload_anns_nights()
    }

    expect bobs_replies() == expected
  })
}

test "two owners can upload and fold volumes of the same name at once" {
  with_volume("512 512 1 0 0", () => {
    expect ask("CREATE vm 512 512 1 0 0\n", "bob") == "OK\n"
    owners = ["ann", "bob"]
    for owner in owners { connect(owner, owner) }
    replies = simulate(only: [], () => tasks.map(owners, owner => {
      first = "{begin(1)}{write(0, block_of("z"))}SEAL\n"
      second = "{begin(2)}{write(0, owner)}SEAL\n"
      client.send_until(owner, "{first}{second}RESTORE vm 2020-01-02\n", "END\n")
    }))

    for i, owner in owners {
      block = write(0, owner + "z".repeat(509))
      expect replies[i] == "OK\n".repeat(4) + "OK 512\nEMPTY 0 512\n{block}END\n"
    }
  })
}
