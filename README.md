# Changed block restore points

This is a TCP server that keeps nightly backups of virtual disks, without storing a whole copy for each night. A client uploads a disk once, and after that sends only what has changed or become empty. The server calls each disk a *volume* and each upload a *night*, and a finished night becomes a restore *point*. It thins old points into daily, weekly and monthly sets. It restores any point in full, or sends just the blocks that differ from a point that the client already holds.

## Backing up and restoring a disk
Build the server, and start it:

    stet build
    TOKENS=ann:an-example-token-for-ann tmp/main --listen 127.0.0.1:9000 --data data

Then run this in bash on Linux, in another terminal and an empty folder. It makes a disk of 1 MiB, and backs it up on two nights.

    exec 3<>/dev/tcp/127.0.0.1/9000
    ask() { echo "$1" >&3; read -r reply <&3; echo "$reply"; }
    ask 'AUTH an-example-token-for-ann'

    # The volume has blocks of 64 KiB, and keeps 7 daily, 4 weekly and 12 monthly points.
    head -c 1048576 /dev/urandom > disk.img
    ask 'CREATE vm 1048576 65536 7 4 12'

    # The first night sends the whole disk.
    ask 'BEGIN vm 2026-01-01'
    echo 'WRITE 0 1048576' >&3; cat disk.img >&3
    ask 'SEAL'

    # The second builds on the first, and sends only what has changed.
    cp disk.img yesterday.img
    printf hello | dd of=disk.img conv=notrunc status=none
    ask 'BEGIN vm 2026-01-02 2026-01-01'
    echo 'WRITE 0 5' >&3; head -c 5 disk.img >&3
    ask 'SEAL'
    ask 'LIST vm'

That prints `OK` six times, and then the disk's size, its block size and its points:

    OK 1048576 65536 2026-01-01 2026-01-02

In the same shell, restore the second night to a new file, and then take that file back to the first night.

    apply() {
      while read -r kind offset length <&3 && [[ $kind = WRITE || $kind = EMPTY ]]; do
        if [[ $kind = WRITE ]]; then head -c "$length" <&3; else head -c "$length" /dev/zero; fi |
          dd of="$1" bs=64K seek="$offset" oflag=seek_bytes conv=notrunc status=none
      done
      echo $kind $offset
    }

    ask 'RESTORE vm 2026-01-02'; apply restored.img
    cmp restored.img disk.img && echo 'This is the second night.'
    ask 'RESTORE vm 2026-01-01 2026-01-02'; apply restored.img
    cmp restored.img yesterday.img && echo 'This is the first night.'

The second restore sends only one block. Together they print:

    OK 1048576
    END
    This is the second night.
    OK 1048576
    END
    This is the first night.

## The protocol
A request is a line of words. Numbers are decimal, sizes and offsets are in bytes, and a day is YYYY-MM-DD.

| Request | Reply | What it does |
|-|-|-|
| `AUTH token` | `OK` | It signs in, and has to come first. The token is the rest of the line. |
| `CREATE volume size block_size daily weekly monthly` | `OK` | It makes a volume of zeros. The last three are its *policy*, which says how many days, weeks and months keep their newest point. |
| `LIST volume` | `OK size block_size day…` | It lists the points, oldest first. |
| `BEGIN volume day [base]` | `OK` | It starts a night, whose records follow. `base` is the newest point, if there is one. |
| `MARK label` | `OK` | It saves the night so far on disk, and may come between any two records. |
| `SEAL` | `OK` | It ends the night, which is then a point and is on disk. |
| `RESUME volume day` | `OK label` | It carries on a night from its last saved mark, and undoes whatever came after that. |
| `DISCARD volume` | `OK` | It discards a paused night. |
| `RESTORE volume day [held] [FROM offset]` | `OK size`, records, `END` | The records turn the point `held` into `day`, which may be older or newer. Without `held`, they begin by emptying the disk. With `FROM`, they change nothing before `offset`. |
| `DELETE volume [newest]` | `OK` | It removes the volume for good, with its points and any paused night. `newest` is the newest point, if there is one. |

There are two records, which apply in order and get no reply. `WRITE offset length` is followed by exactly that many bytes, and `EMPTY offset length` says that the range is zeros. An upload may send any range, but the server stores and restores whole blocks, so choose a block size that matches your change tracking. If you lose track of the changes, send `EMPTY` for the whole disk and then all of its data. Blocks that are the same take no more space.

A name or a label has up to 64 letters, digits, dots, dashes and underscores. A disk can be up to 1 PiB, and a block is 512 bytes to 512 KiB. Each count of a policy is at most 366, and `daily` is at least 1.

**A held point is named only by its day.** The server can't check what your disk really has. So if you hold a day of a volume that has since been deleted and created again, restore in full, or you'll get a mix of both disks.

### Errors
A failure is the line `ERR word`, after which the server closes the connection.

| Word | What it means |
|-|-|
| `bad` | The line isn't allowed here, or an argument is invalid. |
| `denied` | The first line wasn't `AUTH` with a valid token. |
| `throttled` | Your address has tried too many wrong tokens. |
| `exists` | You already have a volume of that name. |
| `too_many` | You already have 1,000 volumes. |
| `no_volume` | You have no volume of that name. |
| `no_point` | The day that you want isn't a point. |
| `no_held_point` | The day that you hold isn't a point, or no longer is, so restore in full. |
| `stale` | `BEGIN` or `DELETE` didn't name the newest point. |
| `past` | The night isn't after the newest point. |
| `future` | The night is after tomorrow in UTC. |
| `range` | A record, or a restore's offset, goes past the end of the disk. |
| `busy` | Another connection is uploading to the volume. `DELETE` also gets this during a restore and its grace period. |
| `no_mark` | The volume has no unsealed night with a mark, or none of that day. |
| `replaced` | Another connection has resumed this night. |
| `full` | The server is short of disk or memory, and refused the request. At `AUTH`, it has no memory for another connection. |
| `down` | The server's store failed or is damaged, or memory ran out partway. **The request may have taken effect.** |

### If an upload breaks
A night with no mark is discarded if its connection ends before `SEAL`. So in a long upload, send `MARK` now and then, with a label that tells you where you'd got to. You needn't wait for each `OK`, but read them as you go, or the connection will stall. However that connection then ends, the night is *paused*, and waits with no time limit until you resume it. A `BEGIN` that gets `OK` discards it, even for the same day.

`RESUME` takes over even if the server hasn't noticed that the old link is dead. The label that it names may be later than the last one you saw answered. Send everything after that label again, along with any earlier range that has changed since.

If `SEAL` gets `ERR down` or no reply, the server may still be working on it, so a `LIST` without that night settles nothing.
- If one of the night's marks was answered, repeat `RESUME` until it gets `OK` or `no_mark`. After `OK`, carry on from that mark. `no_mark` means that the night was sealed, unless you've sent `BEGIN` or `DISCARD` since.
- If you sent marks and none was answered, try `RESUME` too. After `no_mark`, go on as below.
- If it had no mark, repeat `BEGIN` until it isn't `busy`. After `OK`, send the night again. After `stale`, `LIST` shows what was sealed.

### If a restore breaks
A restore is complete only at `END`, and until then your disk is neither point. Repeat the request, and add `FROM` with the end of the last `WRITE` that you applied in full, if there was one. The offset has to be a multiple of the block size, or the disk's size.

To give you time for that, every restore that gets `OK` keeps its wanted and held points for a *grace period* after it ends, even if it ends at `END`. Those points can be listed and restored like any other, and each new restore renews their period. Once nothing keeps an expired point, it goes within a minute.

A restart gives every such point a whole new period. **So restarts that come more often than the grace period keep `DELETE` busy, and keep expired points.** A restore that the server's disk was too full to record may lose its grace in a restart.

## Running the server
`TOKENS` lists `owner:token` pairs, separated by commas, and each owner has their own volumes. Use random tokens, since **anyone with your token can delete your backups.** Nothing is encrypted, so use a tunnel if the network isn't trusted. `--restore-grace SECONDS` sets the grace period, from 0 to 604800, and is 3600 if it's left out.

| Exit code | What it means |
|-|-|
| 0 | The server was stopped by SIGTERM. |
| 1 | It failed in some other way than those below, such as that it couldn't listen. |
| 2 | A flag or `TOKENS` is missing or invalid. |
| 3 | Another server is using the data. |
| 4 | The store's journal, or its own records of its files, is damaged. |

**Memory.** `STET_MEMORY=256M` limits the server's memory, and that much allows ten connections. It needs 32 MB to start, and about 96 MB to be sure of taking nights of more than a few MiB. Thinning and freeing need the memory that was enough to take the nights, so don't lower the limit on existing data. With 48 MB, on 4.5 GiB that was stored with no limit, a deleted volume's room didn't come back, and `CREATE` of its name got `full`. With 96 MB, deleting 6 GiB of 14 worked.

**Disk.** Leave room for at least five times the data that the points hold. A 1 GiB volume that keeps one day took 4.7 GiB after a full rewrite. Of that, 3.4 GiB was in removed files that were still open, which `du` doesn't show. Only `DELETE` and `DISCARD` promise to give room back. They do that in the background, which may rewrite much of the store, and they work on a full disk while the store has room in reserve.

**Speed.** With a 4 GiB disk and 64 KiB blocks, a full upload ran at about 120 MiB/s and a full restore at 800 MiB/s, in 150 MB of memory. Records far smaller than a block are much slower, and so are restores across hundreds of points, and blocks that change in each of hundreds of points.

### Damaged files
The server finds damage only when it reads it, and doesn't repair it. A request that meets some gets `down`. After that, **every owner's nights get `down`** until a restart, and again once the damage is next found. The log says `nights are refused`, and names the file once the store has tried to merge it. `LIST` and restores of undamaged points keep working. A restore of a damaged point stops at the damaged block, and you can get the rest with `FROM`.

A night vouches only for the blocks that it sends, so only a full restore checks a whole point, and even that may be read from memory. Neither `DELETE` nor a restart gets rid of damage. To take nights again, stop the server, and do one of these:
- If you have a good copy of the file that the log names, put it in its place in data/store, and nothing is lost. A `.table` file never changes, so a copy from any time will do.
- Otherwise rename the data folder, and start the server on a sound disk. Each owner then creates their volumes again, and sends a full night. To restore an earlier point, run a second server with `--data` set to the old folder.

### Data from older builds
This build opens the data of every older one as it is, and doesn't recheck it against the facts that the proofs rest on. Going back may not work, so copy the data before you upgrade. A build without marks, grace periods or `DELETE` may refuse the data once that feature has been used. One whose `DISCARD` gives no room back may refuse any data that this one has saved.

## What's proved
The proofs trust the store library, and suppose that no two blocks have the same SHA-256. Most are about one step on the stored data, so unless a line says otherwise, it's only tested that a request takes the right steps and reports their outcome. Nothing is proved about time, memory, room on the disk or damaged files.

**These hold for every change to the stored data,** including any that's added later:
- No change alters a block of any remaining point, and the bytes that a block needs are always stored.
- Only its policy or a client's `DELETE` removes a point, and the policy never removes the newest. A volume's size, block size and policy never change.
- A point isn't removed while the store has a record that it's being downloaded.
- Only the night that's being uploaded or is paused can become a point.

The server also checks each change as it runs, and refuses one that would alter a point, lose one that it should keep, or lose a block's bytes.

**These hold for single requests:**
- Thinning keeps exactly the policy's points, and those that it's told a restore is keeping.
- An upload seals or marks its night only at the client's `SEAL` or `MARK`, once every earlier edit has been saved. Neither changes a block.
- Saving edits changes only the blocks that they name. A block that was emptied, or written in full, stays that way on later days until it's written again.
- `RESUME` finds a night exactly when it's of that day and has a mark. The connection that it replaces can't then save an edit, a mark or a seal.
- A restore is offered exactly the sealed points, and accepts exactly the offsets that are described above. It asks for its points to be kept before it replies, and checks that they're still there before it reads each batch of blocks.
- Each block that a restore chooses has the wanted point's bytes, and differs from the held point.
- A deletion goes through exactly when it names the volume's newest point, and it's told of no upload, restore or grace period. A refused one changes nothing.
- Each command names only volumes of the owner who signed in, and its changes leave every other volume's points and blocks alone. One volume's restores never keep another's points.

**These hold if the store's two walks over a volume's blocks return the right ones,** which is only tested:
- A new volume has no blocks, whatever a deleted one of its name had.
- A night begins as an exact copy of the point that it builds on, or as an empty disk, so nothing of an abandoned night is in it.
- Each batch of a restore has every block that differs, from where it starts to where the next one does.
- Only a newer mark, a seal, `BEGIN`, `DISCARD` or `DELETE` changes what a mark saved. Once undoing has finished, the night is as it was at the mark.

## What's only tested
The tests use plain models, simulated crashes and disk faults, and the scripts in test/, which run the built server. These are the main things that rest on them alone:
- Requests are parsed and turned into the right edits, including writes to part of a block, and a restore sends all of its batches as the right records.
- A sealed night, an answered mark and an answered `DELETE` survive a power failure.
- `BEGIN` gets past an abandoned night, a resumed upload waits for its undoing, and a refused request leaves a paused night as it was.
- Grace periods start and end on time, and each seal, thinning and `DELETE` is told of them and of every download, even on a full disk. So it's only tested that a broken restore can be carried on.
- Each seal and the background work do drop the expired points, and thinning every night keeps the same points as thinning once would.
- Freeing finishes and gives its room back, even after a restart or on a full disk.
- The server works in little memory, and says `full` when it has too little.
- Damage is handled as described above, and both ways of recovering work.
- Signing in finds the right owner, throttling and timeouts work, and the data's files are private. Another owner's replies don't show whether I have a volume, apart from their timing and `full`.

To check all of it, run `stet prove --thorough` and `stet test --thorough --scripts`. NOTES.md has the finer rules, and AGENTS.md is a guide to the code.
