# Changed block restore points

A TCP server that keeps nightly restore points of virtual disks. After one full upload, a client sends only what has changed or become empty. The server seals each night as a point, thins old points into daily, weekly and monthly sets, and restores any point by sending just the blocks that differ from the one that the client holds. A broken upload or restore can carry on from where it got to, and a retired volume can be deleted.

## Running it

    stet build
    TOKENS=ann:an-example-token-for-ann tmp/main --listen 127.0.0.1:9000 --data data

`TOKENS` lists `owner:token` pairs, separated by commas. Use random tokens. Nothing is encrypted, so put a tunnel in front of the server if the network isn't trusted. **Anyone with your token can destroy your backups,** since `DELETE` can't be undone.

`--restore-grace SECONDS` sets how long a restore keeps its points after it ends, from 0 to 604800. It's 3600 if left out, and with 0 an expired point goes as soon as its last download ends. Any other value makes the server exit with code 2.

`STET_MEMORY=256M` limits the server's memory, which also limits its connections, to 10 in that much. It needs 32 MB to start, and about 96 MB to be sure of taking nights of more than a few MiB. Thinning and freeing work in any amount that it starts with. A request that memory is too short for gets `ERR full`, or `ERR down` if it may have taken effect.

This uploads two nights from bash, and then restores the second onto the first:

    exec 3<>/dev/tcp/127.0.0.1/9000
    printf 'AUTH an-example-token-for-ann\nCREATE vm 1048576 512 7 4 12\n' >&3
    printf 'BEGIN vm 2026-01-01\nWRITE 0 5\nhelloWRITE 4096 5\nworldSEAL\n' >&3
    printf 'BEGIN vm 2026-01-02 2026-01-01\nEMPTY 4096 4096\nSEAL\n' >&3
    printf 'LIST vm\nRESTORE vm 2026-01-02 2026-01-01\n' >&3
    head -n 10 <&3

After six lines of `OK`, it prints:

    OK 1048576 512 2026-01-01 2026-01-02
    OK 1048576
    EMPTY 4096 512
    END

## The protocol
A request is a line of words. Numbers are decimal, sizes and offsets are in bytes, and a day is YYYY-MM-DD.

| Request | Reply | |
|-|-|-|
| `AUTH token` | `OK` | This has to come first. The token is the rest of the line. |
| `CREATE volume size block_size daily weekly monthly` | `OK` | Makes a volume of zeros. The last three say how many days, weeks and months keep their newest point. |
| `DELETE volume [newest]` | `OK` | Removes the volume, with its points and any paused night. `newest` is the newest point, and is left out only if there is none. |
| `LIST volume` | `OK size block_size day…` | Lists the points, oldest first. |
| `BEGIN volume day [base]` | `OK` | Starts a night. `base` is the newest point, and is left out only if there is none. Records follow, and then `SEAL`. |
| `MARK label` | `OK` | May come anywhere among a night's records. The label and all earlier records are on disk. |
| `SEAL` | `OK` | The night is a restore point, and is on disk. |
| `RESUME volume day` | `OK label` | Carries on a night from its last saved mark, and undoes whatever came after that. Records follow, as after `BEGIN`. |
| `DISCARD volume` | `OK` | Discards the paused night, and gives its room back as `DELETE` does. It works on a full disk, while the store has room in reserve. |
| `RESTORE volume day [held] [FROM offset]` | `OK size`, records, `END` | The records turn the point `held` into `day`, which may be older or newer. Without `held`, they begin by emptying the whole disk. With `FROM`, they change nothing before `offset`. |

Records are the same in both directions. They apply in order, and get no reply.

| Record | |
|-|-|
| `WRITE offset length` | Exactly `length` bytes follow the line. |
| `EMPTY offset length` | The range is zeros. |

An upload's ranges can have any size and alignment, but the server stores and restores whole blocks. So choose a block size that matches your change tracking, such as 65536. If you lose track of the changes, send `EMPTY` for the whole disk and then all of its data. Blocks that turn out to be the same take no more space, and their stored copies are read to check them.

Any failure is a line `ERR word`, after which the server closes the connection. src/rejection.stet explains each word, apart from `full` (no disk or memory to spare) and `down` (the store failed, or a file is damaged). A night with no mark is discarded if its connection ends before `SEAL`. If its `SEAL` gets `ERR down` or no reply, the server may still be working on the night, so a `LIST` without it settles nothing. Repeat the same `BEGIN` until it isn't `busy`: `OK` means that the night has to be sent again, and after `stale`, `LIST` shows what was sealed. A restore is complete only at `END`. One that was cut off leaves a disk that is neither point, so carry it on, repeat the same request, or restore in full.

Every restore that gets `OK` keeps its wanted point and any held point for the grace period after it ends, even if it ends at `END`. They're listed and can be wanted or held like any other, and each new restore gives them a new period. Once nothing keeps an expired point, it goes within a minute, even on a busy night. If the server stops or crashes, the points that were being kept get a whole new period from startup. **A restore that the disk was too full to record may lose its grace in a restart.** It still works, and keeps its points while the server stays up.

A volume's name or a mark's label has up to 64 letters, digits, dots, dashes and underscores. A disk can be up to 1 PiB, a block is 512 bytes to 512 KiB, each count of a policy is at most 366, and an owner can have 1,000 volumes.

## Carrying on an upload
Send `MARK` now and then, with a label that tells you where you'd got to, such as an offset. You needn't wait for its `OK`, but read the replies as you go, since they come in order and unread ones eventually stall the connection. If the connection ends in any way before the seal, even by an `ERR` or a crash, the night is *paused*. It waits with no time limit, and isn't listed.

    > BEGIN vm 2026-01-03 2026-01-02     < OK
    > WRITE 0 65536 …
    > MARK 65536                         < OK
    > WRITE 65536 65536 …                  (the link dies)

    > AUTH …                             < OK
    > RESUME vm 2026-01-03               < OK 65536
    > WRITE 65536 65536 …
    > SEAL                               < OK

Go by the label that `RESUME` names, which may be later than the last one you saw answered. Send everything after it again, along with any earlier range that has changed on your disk since. You needn't wait for the server to notice a dead link: `RESUME` takes over, and the old connection gets `replaced`. After `no_mark`, there's nothing to carry on, so `BEGIN` again.

A `BEGIN` that gets `OK` discards the paused night, even for the same day. So **if a marked night's `SEAL` gets no reply** or `ERR down`, don't repeat the `BEGIN`. Send `RESUME`, until it gets one of these:
- `OK label` means that the night wasn't sealed, and that the old connection no longer can seal it. Carry on from that mark.
- `ERR no_mark` means that it was sealed, and `LIST` then shows it. That holds if one of its marks was answered, and you've sent no `BEGIN` or `DISCARD` since. If none was answered, go on as for a night with no mark.

## Carrying on a restore
A restore's `WRITE`s come in order of offset. After a cut, repeat the request within the grace period, and add `FROM` with the end of the last `WRITE` that you applied in full. If there was none, repeat it as it was. The offset has to be a multiple of the block size, or the disk's size. A larger one gets `range`, and any other gets `bad`.

    > RESTORE vm 2026-01-03              < OK 1048576
                                         < EMPTY 0 1048576
                                         < WRITE 0 65536 …
                                         < WRITE 65536 65536 …   (cut off partway)

    > AUTH …                             < OK
    > RESTORE vm 2026-01-03 FROM 65536   < OK 1048576
                                         < EMPTY 65536 983040
                                         < WRITE 65536 65536 …
                                         < END

## Deleting a volume
    > DELETE vm 2026-01-03               < OK
    > CREATE vm 2097152 4096 7 4 12      < OK

The `OK` comes quickly, once the deletion is on disk, and the volume no longer counts toward your 1,000. Its space is freed in the background, even across a restart. You can `CREATE` its name again at once, but that reply waits until the old blocks are freed. `DELETE` works on a full disk while the store has room in reserve, and is how you give a full server room back.

`DISCARD` gives a paused night's room back in the same way. **Only those two promise room back.** What thinning, undoing or a `BEGIN` frees stays in the files until the store gets to it, which it may not do while the server is idle or full.

`stale` means that you didn't name the newest point, so see whether the disk is still being backed up. Otherwise you get `busy` while the volume has an upload or a restore, and **until the grace period of its last restore is over,** since that restore may have to be repeated. Neither changes anything. After `down` or no reply, repeat the request: `no_volume` then means that it's gone.

## If the server's disk goes bad
The store checks each piece of a file as it reads it. A request that meets damage gets `ERR down`, and so does a night that sends a block whose stored copy is damaged. The store can't merge a damaged file, and so can't free room. So **once the server has found damage, every owner's nights get `ERR down`** until it's restarted, and again when it next finds it. The log then says `nights are refused`, and names the file once a merge has met it.

`LIST` keeps working, and so do restores of undamaged points. A restore of a damaged point stops at the damaged block, and you can get the rest with `FROM` an offset past it.

**The server doesn't repair damage, or search for any that nothing has read.** A night only vouches for the blocks that it sends, so it can get `OK` though a block that it takes from an earlier night is damaged. Only a full restore checks a whole point, and what was just read may come from memory and not the disk. If the damage is in the store's journal or its own records of its files, the server exits with code 4 at startup.

`DELETE` doesn't get rid of damage, and nor does a restart. To take nights again, stop the server and do one of these:
- **If you have a good copy of the file that the log names,** put it in its place in data/store, and start the server. Nothing is lost. A `.table` file never changes, so a copy from any time will do.
- **Otherwise, start afresh.**
  1. Rename the data folder, as with `mv data damaged`, and start the server, which makes an empty one. Use a sound disk.
  2. Each owner sends `CREATE` for their volumes again, and then a full night with no `base`.
  3. The earlier points aren't in the new folder. To restore one, run a server with `--data damaged` on another port. Remove that folder once nobody needs them.

## How it works
Each block has a history of the days on which it changed (src/history.stet), and a point is just a day to read those histories at. Thinning removes the day from the volume's list (src/volume.stet). The housekeeper then folds that day's versions into the next point, a batch at a time, and removes the bytes that no point needs. It removes an unsealed night in the same way. A batch is limited by the versions that it edits and frees as well as by its blocks, so the memory that it takes hardly grows with a volume's points.

A block that's edited after a mark keeps its content at the mark as a version on the day after the night's, so no bytes are copied. Undoing puts those versions back, and a newer mark or the seal drops them. Either visits only the blocks edited since the mark. A `MARK` does that before it's answered, so only after one that wasn't answered may a resumed upload have to wait for the rest of it. Data from a build without marks opens as it is, but that build may refuse the data once a night has been marked.

Grace periods are timed in memory (src/grace.stet), and the store saves only which points are being kept. So a restore waits for a sync, unless its points are being kept already. Data from a build without grace periods opens as it is, but that build may refuse the data once a restore has been recorded.

`DELETE` only swaps the volume's row for one that says how far freeing has got. The housekeeper erases the blocks a batch at a time, and then has the store compact its files, which may rewrite much of the other volumes' data in the background. It does that too once a `DISCARD`'s night has been swept away. A build without `DELETE` refuses the data once a volume has been deleted, and one whose `DISCARD` gives no room back may refuse data that this one has saved.

With a 4 GiB disk and 64 KiB blocks, a full upload ran at about 120 MiB/s and a full restore at 800 MiB/s, in 150 MB of memory. A marked upload was about a tenth slower, or took two to three times as long with 512-byte blocks. Resuming near the end of a 2 GiB one took 15 ms. Deleting a 4 GiB volume was answered in 1 ms, and its room was back in about 20 s. With 512-byte blocks, freeing ran at about 20 MiB/s. Nothing larger has been tried, except for sparse disks. Leave room for three times the data that the points hold, since the store frees space in the background.

Three kinds of use are much slower:
- Records far smaller than a block. With 512 KiB blocks, records of 4 KiB upload at 2.5 MiB/s.
- Restoring across hundreds of points. With 512-byte blocks, going across 365 took 39 s, where a full restore took 4 s.
- Blocks that change in each of hundreds of points. Sealing 946 nights of 512 such blocks took 11 minutes in all, in 256 MB of memory and under a name of 64 letters.

## What's proved
These take the store library at its word. A block's *content* is either emptiness or the SHA-256 of its bytes, so they also suppose that no two blocks have the same hash. A *hold* is the store's record that a connection is uploading to a volume or downloading from it. A point is *noted* while the server's memory has it down for a download or a grace period.

Most of these rules are about one step on the stored data. Unless a rule says so, it's only tested that a request takes the right steps with the right arguments, and reports their outcome. Nothing is proved about how long anything takes, or about memory, room on the disk or damaged files.

**For every change to the stored data,** including any that's added later:
- No change alters which content a block has in any remaining point.
- Only a volume's policy or its deletion removes a sealed point, and the policy never removes the newest. A volume is removed only by a client's `DELETE`, and its size, block size and policy never change.
- A point isn't removed while a download has a hold on it.
- Only the night that's being uploaded or is paused can become a point.
- Every content that a block has on any day is stored, as bytes that have that SHA-256.

**About retention and uploads:**
- Thinning keeps exactly the policy's daily, weekly and monthly points, and the noted points that it's told of. Sealing and tidying never drop one of those, or the saved record of a noted one. That they do drop the rest is only tested.
- An upload seals or marks its night only at the client's `SEAL` or `MARK`, with no edit waiting to be saved and no save that failed. Tidying never makes a night a point. That `BEGIN` and `DISCARD` never do is only tested.
- Sealing and marking change no block, and a mark saves the night as it then stands.
- `RESUME` finds a night exactly when it's of that day and has a mark. It names that mark, and leaves its connection with the volume's only upload hold. A connection without that hold can't save an edit, a mark or a seal.
- Saving a night's edits changes only the blocks that they name. A block whose last edit empties it is then empty, and one whose last edit writes all of it has the new content. Folding changes nothing in a night that's still being uploaded, unless it's on its way back to its mark.
- In a block's history, what a night wrote or emptied stays that way on later days, until it's written again.

**About restores:**
- A restore gets a hold exactly when the wanted day and any held day are points. The hold covers both, and both are recorded for a restart. If the disk is too full to save that, the restore goes ahead with neither.
- Before a restore is answered `OK`, it asks for both its points to be noted and given a grace period, even on a full disk. That they then are is only tested.
- Before each page (a batch of a restore's blocks) is read, the server checks that both points are still there.
- An offset is accepted exactly when it's the disk's size or a multiple of the block size within it, and stands for the block that starts there.
- Each block that's chosen for a restore has the wanted point's content, and differs from the held point. The server can't tell whether the client's disk really is that point.

**About deleting:**
- A deletion goes through exactly when the volume exists, its newest point is named, no connection has a hold on it, and it's told of no download or grace period. `stale` comes before `busy`, and a refused one changes nothing.
- It removes the volume's points, its paused night and its record of restores. Freeing its blocks doesn't bring the volume back.

**About owners:**
- Each of today's commands names only volumes of the owner who signed in. That signing in finds the right owner is only tested.
- A request or a tidy for one volume leaves every other volume's points, blocks, holds and record of restores alone. The exception is that `BEGIN`, `DISCARD` and `DELETE` first clear any holds that have ended.
- The points that are noted for a volume are exactly those of its own downloads, and of its grace periods that aren't over at the time given. They're never another owner's.
- Whether a volume is found, can be created or can be restored depends only on its owner's volumes.

**On one condition,** which is that the store's two walks over a volume's blocks (`Blocks.look_up` and `Blocks.in_use`) return the right ones. The prover can't follow those, so they're only tested, against a scan and through the real server.
- A new volume has no blocks, whatever a deleted one of its name had.
- A night begins as an exact copy of the point that it builds on, or as an empty disk. So nothing that an abandoned night stored is in it.
- Each page of a restore has every block that differs, up to where the next page starts, however far the folding of expired days has got. It has none from before where it starts.
- No change loses a night's mark, or alters which content a block had at it, unless the change marks, seals or discards a night, or deletes a volume. Only `BEGIN` and `DISCARD` discard one. Once undoing has finished, each block has the content that it had at the mark.

Those four, and what's said above about stored bytes, rest on facts that are proved of a new store and proved to survive every change. Data that an earlier build saved isn't rechecked against them.

## What's checked as it runs
The server refuses a change that would free bytes which a block needs, give a block a content whose bytes aren't stored, or replace stored bytes with others. It checks the first four rules about every change too, apart from which request removes a volume, and it checks before each page of a restore that its points are still there.

## What's only tested
The tests use plain models, simulated crashes and disk faults, and the scripts in test/ on the built server. slow/full_size.py runs larger cases, and isn't part of the gate.
- That `BEGIN` gets past an abandoned or paused night, and starts the new one.
- That a resumed connection waits for the undoing to finish, that `BEGIN` and `DISCARD` get `busy` when they should, and that a refused request leaves a marked night as it was.
- Parsing requests, turning a night's records into edits, finding the blocks that an `EMPTY` covers, handing each batch of them to the store until all are saved, writes to part of a block, and that a connection's edits stop once its night is abandoned.
- That a download asks for every page from its offset on, formats its records, and keeps its hold to the end.
- When a grace period starts and ends, that a restart renews it, that a refused restore gets none, and that its point goes within a minute on a busy night.
- That each seal and tidy is told of the noted points, even one that overlaps the start of a restore. So it's only tested that a cut-off restore can be repeated or carried on.
- That a point in its grace period doesn't change which others the policy keeps.
- That a restore works, and keeps its points, when the disk is too full for the store to take its hold.
- That thinning night after night keeps the same points as thinning once would, and that sweeps and undoing finish and free their space, even on a full disk.
- That a `DELETE` is told of every download and grace period, that freeing finishes and gives the room back, even after a restart or on a full disk, and that a `CREATE` gets past it.
- That a `DISCARD` gives its room back in the same way.
- That no change frees or edits more than a batch, that uploads, thinning and freeing work in little memory, and that a client gets `full` when it's too little.
- That a night which sends a damaged block isn't sealed, that damage gets `down` and stops later nights, that other points still restore, and both ways of recovering from it.
- That a sealed night, an answered mark or an answered `DELETE` survives a power failure.
- Signing in, throttling, the timeouts, and that the data's files are private.
- That a second owner's replies, taken together, are the same whether or not I have a volume. That leaves out timing and `full`, since owners share the server's disk.
