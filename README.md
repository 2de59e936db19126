# Changed block restore points

A TCP server that keeps nightly restore points of virtual disks. After one full upload, a client sends only what has changed or become empty. The server seals each night as a point, thins old points into daily, weekly and monthly sets, and restores any point by sending just the blocks that differ from the one that the client holds.

## Running it

    stet build
    TOKENS=ann:an-example-token-for-ann tmp/main --listen 127.0.0.1:9000 --data data

`TOKENS` lists `owner:token` pairs, separated by commas. Use random tokens. Nothing is encrypted, so put a tunnel in front of the server if the network isn't trusted.

This uploads two nights from bash, and then restores the second onto the first:

    exec 3<>/dev/tcp/127.0.0.1/9000
    printf 'AUTH an-example-token-for-ann\nCREATE vm 1048576 512 7 4 12\n' >&3
    printf 'BEGIN vm 2026-01-01\nWRITE 0 5\nhelloWRITE 4096 5\nworldSEAL\n' >&3
    printf 'BEGIN vm 2026-01-02 2026-01-01\nEMPTY 4096 4096\nSEAL\n' >&3
    printf 'LIST vm\nRESTORE vm 2026-01-02 2026-01-01\n' >&3
    head -n 10 <&3

After six lines of `OK`, it prints:

    OK 1048576 512 2026-01-01 2026-01-02
    OK 1048576
    EMPTY 4096 512
    END

## The protocol
A request is a line of words. Numbers are decimal, sizes and offsets are in bytes, and a day is YYYY-MM-DD.

| Request | Reply | |
|-|-|-|
| `AUTH token` | `OK` | This has to come first. |
| `CREATE volume size block_size daily weekly monthly` | `OK` | Makes a volume of zeros. The last three say how many days, weeks and months keep their newest point. |
| `LIST volume` | `OK size block_size day…` | Lists the points, oldest first. |
| `BEGIN volume day [base]` | `OK` | Starts a night. `base` is the newest point, and is left out only if there is none. Records follow, and then `SEAL`. |
| `SEAL` | `OK` | The night is a restore point, and is on disk. |
| `RESTORE volume day [held]` | `OK size`, records, `END` | The records turn the point `held` into `day`, which may be older or newer. Without `held`, they begin by emptying the whole disk. |

Records are the same in both directions. They apply in order, and get no reply.

| Record | |
|-|-|
| `WRITE offset length` | Exactly `length` bytes follow the line. |
| `EMPTY offset length` | The range is zeros. |

An upload's ranges can have any size and alignment, but the server stores and restores whole blocks. So choose a block size that matches your change tracking, such as 65536. If you lose track of the changes, send `EMPTY` for the whole disk and then all of its data. Blocks that turn out to be the same take no more space.

Any failure is a line `ERR word`, after which the server closes the connection. src/rejection.stet explains each word, apart from `full` (no disk or memory to spare) and `down` (the store failed). A night whose connection ends before `SEAL` is discarded. If `SEAL` gets `ERR down` or no reply, `LIST` says whether it was sealed. A restore is complete only at `END`. One that was cut off leaves a disk that is neither point, so repeat the same request, or restore in full.

A volume's name has up to 64 letters, digits, dots, dashes and underscores. A disk can be up to 1 PiB, a block is 512 bytes to 512 KiB, each count of a policy is at most 366, and an owner can have 1,000 volumes.

## How it works
Each block has a history of the days on which it changed (src/history.stet), and a point is just a day to read those histories at. Thinning removes the day from the volume's list (src/volume.stet). The housekeeper then folds that day's versions into the next point, a batch at a time, and frees the bytes that no point needs. It removes an unsealed night in the same way.

With a 4 GiB disk and 64 KiB blocks, a full upload ran at about 120 MiB/s and a full restore at 800 MiB/s, in 150 MB of memory. Nothing larger has been tried, except for sparse disks. Leave room for three times the data that the points hold, since the store frees space in the background.

## What's proved
These take the store library at its word.
- No upload, thinning or folding changes which content a block has in any remaining point, whether that's bytes or emptiness. Content is named by its SHA-256. That the bytes behind that name aren't freed is checked on every change, and not proved.
- A point isn't removed while a download has a hold on it. That a download takes its hold and keeps it to the end is only tested.
- Thinning keeps the newest points, as many as the policy has days. The weekly and monthly sets are only tested.
- The night that's being uploaded is never one of the points.
- In a block's history, what a night wrote or emptied stays that way on later days, until it's written again.
- For any block, the content that's chosen for a restore is the wanted point's, and it's left out exactly when the held point has the same. Finding the blocks to compare is only tested.

The rest is only tested, against plain models, with simulated crashes and disk faults, and by test/run.py on the built server. That includes the protocol, writes to part of a block, that an abandoned night never shows up in a later one, that a sealed night survives a power failure, and that owners can't reach each other's volumes.
