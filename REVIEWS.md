# Reviews
All five bugs below have since been fixed, and test/ and slow/ have their cases.

## 2027-01-07, of 42b824f
Two bugs were found, both on the built server. No restore gave wrong bytes, and no sealed night or answered mark was lost.

### Bug 1: a volume can stop taking nights for good, on a server with a memory limit
**Input.** Start the server with `STET_MEMORY=256M`, which README.md gives as enough for 962 points. Import a backlog of nights on one connection, each as soon as the one before is sealed, with fresh random bytes in every write:
1. `CREATE vm 2147483648 65536 7 0 0`.
2. Seal 2020-01-01 and 2020-01-02, each writing the whole disk.
3. Seal each of the next 198 days, writing just the disk's last 4 MiB.

**Right answer.** Every night is valid, and the disk has room, so each gets `OK`. The expired points' space is freed. If memory is really short, README.md promises `ERR full`.

**What it did.** The connection was reset in the 114th night, with no `ERR`. Every later `BEGIN vm` was cut off with no reply too, a minute later and after a restart. The log kept saying `can't tidy the volumes`, and no expired night was swept. Only a restart without the limit got the volume going again.

**A smaller input does it too.** With the same limit and `--restore-grace 30`, `CREATE vm 4194304 65536 7 0 0`. Seal 70 nights that each rewrite the whole disk, and restore each one to check it. Stop the server with SIGTERM, and start it again.
- 150 s later, `LIST vm` still had all 70 points. It should have 7, by rule 10 and "goes within a minute". The log says `can't tidy the volumes: "the work ran out of memory"`.
- One more night was sealed. After that, every `BEGIN vm` was cut off with no reply, even after another restart.
- Other owners suffer too. Bob deleted a volume of 512 MiB, and most of it was still on the disk a minute later.

Without the first restart, none of that happened, and Bob's room was all back. 140 nights did the same with `STET_MEMORY=512M`. With no limit, 200 nights were thinned correctly, but that 4 MiB volume took the server to about 900 MB.

### Bug 2: `DISCARD` may give no room back, so a full server stays full
**Input.** Use a disk of 4 GiB, and random bytes in blocks of 65536. Upload 300 MiB to `vm`, send `MARK m` and disconnect. Seal nights of 32 MiB of new blocks in a second volume, until they keep getting `ERR full`. Send `DISCARD vm`, which gets `OK`. Then try a night of 128 MiB in the second volume, once a minute.

**Right answer.** That night is sealed. NOTES.md says that the space of whatever is discarded is freed, and that `DISCARD` and sweeps work on a full disk.

**What it did.** All six tries got `ERR full`, and the data's files didn't shrink. When those 300 MiB were sealed and then deleted instead, the next two such nights were sealed. Discarding 700 MiB or 1 GiB did make room, within about two minutes. The disk's size was imposed by a wrapper that fails the server's writes with ENOSPC, and answers its `fstatfs`.

**To see it without a full disk,** pause a night of 1 GiB in `vm`, seal 3 GiB in another volume, and send `DISCARD vm`. The files still took 4,110 MiB after five minutes, and after a restart. With `DELETE`, they were down to 3,081 MiB in 30 s.

### For the owner to decide
Each of these was seen, and follows from the rules as they're written.
- **Should restarts be able to hold up a `DELETE` for ever?** Each one renews the grace period. With a period of 4 s and a restart every 3 s, one finished restore made `DELETE` `busy` until the restarts stopped. A week's grace on a server that reboots weekly would do the same, and keep expired points too. This adds to the open question in NOTES.md.
- **Should a restore notice that the held point is from a deleted volume?** Only its day names it. After `DELETE vm`, `CREATE vm` and new nights on the same days, `RESTORE vm 2020-01-02 2020-01-01` sent just the new volume's differences, and `END`. A client that holds the old 01-01 is left with a mix of both disks, and no warning.
- **Is it acceptable that a restore on a full disk loses its grace in a restart?** README.md warns of it. After such a restore, a kill and one more night, repeating it got `no_point`. A client that was cut off then has to restore another point in full.
- **Is "three times the data" enough room?** A 1 GiB volume that keeps one day, and was rewritten in full, took 4.2 GiB of the disk 15 s after the seal. 2.9 GiB of that was in removed files that the server still had open, which `du` doesn't show. In other runs, such files were let go within three minutes.

### What was tried, and was right
- Nine clients of three owners at once, against a model of whole disks and of the policy, through 63 kills and stops. They made 7,000 seals, 1,800 resumes, 500 deletions and 21,000 restores, with odd sizes, held points and offsets.
- Days from 0000-01-01 to past tomorrow, huge and signed numbers, names such as `..` and `FROM`, CRLF, data that looks like `SEAL`, a last line cut short, and a refusal with 50 MB behind it.
- A stranger's `DELETE`, a second server on the same data, data reached through a link, and a table or journal cut in half (exit code 4).
- `DELETE` on a full disk of 4 GiB, with 200 MiB to 1 GiB to free.
- Restores read at 4 KB/s, 2,000 marks in a night in three orders, and 100,000 small `EMPTY`s.

Power failures and failing syncs weren't tried.

## 2027-01-07, of 62a912f
A second review of the same code, looking where the first didn't. Three more bugs were found, all on the built server. No restore gave wrong bytes, and no power failure or failing sync lost anything that had been answered. The two bugs above are still open.

### Bug 3: after one damaged bit on the server's disk, new nights get `OK` and can't be restored
**Input.** Use `--restore-grace 0`, and random bytes.
1. Ann sends `CREATE vm 67108864 65536 7 0 0`, and seals the whole disk as 2020-01-01. Bob sends `CREATE v 209715200 65536 1 0 0`, and seals his whole disk too.
2. Stop the server. Find the 32 bytes at offset 10,486,760 of Ann's disk in the store's `.table` files, flip one bit of them, and start it again.
3. `RESTORE vm 2020-01-01` ends in `ERR down` after 8 MiB, which is fair.
4. Ann's own disk is fine, so she uploads it afresh: `BEGIN vm 2020-01-02 2020-01-01`, `EMPTY 0 67108864`, a `WRITE` of the whole disk, and `SEAL`.
5. `RESTORE vm 2020-01-02`.

**Right answer.** The server was sent every byte of 01-02 after the damage, so by rule 1 that point restores. Or else the night gets an `ERR`, so that Ann knows she has no backup.

**What it did.** The `SEAL` got `OK`, and the restore ended in `ERR down` at the same place. So did a third full night, after a restart. Ann is told of a good backup each night, and has none that restores in full. Only a night that gave that block different bytes restored to `END`. The log names the damaged file, but an uploading client hears nothing.

**Deleting the volume doesn't get her out of it, and Bob suffers too.**
- `DELETE vm` got `OK`, but `CREATE vm` was then cut off with no reply, and still was minutes later, after a restart. The log kept saying `can't tidy the volumes: "the work panicked"`.
- Bob then sealed 59 full nights of his 200 MiB volume, which keeps one day. The files grew to 10.4 GiB, and were still 5.6 GiB after five idle minutes. Without the flipped bit, the same run stayed near 1 GiB or less, and settled at 233 MiB.

### Bug 4: with a memory limit, a volume with a long name stops taking nights, with no `ERR`
Unlike bug 1, this needs no expired point, and it's the use that README.md says "worked in 256 MB" with 962 points.

**Input.** Start the server with `STET_MEMORY=256M`. Send `CREATE name 2097152 4096 366 366 366`, with a name of 64 letters. Seal 946 nights that each rewrite the whole disk with random bytes: the 28th of each month from 1996-01 to 2018-06, then 310 nights a week apart, and then each of the 366 days up to 2027-01-07. The policy keeps them all.

**Right answer.** Each night gets `OK`, as they all did with no limit. If memory is really short, README.md promises `ERR full`.

**What it did.** The connection was reset in the 770th night, with no `ERR`. Repeating failed nights got as far as 818 points. The next night was then reset in all 14 tries, two of them after a restart. The log says `task stopped: Memory`. With a name of 2 letters, one night was reset, the 852nd, and repeating it worked. With 36 letters, as in a UUID, the first reset was in the 741st.

### Bug 5: on a busy night, grace periods and expired points outlast what's promised
This one is mild, since it rights itself.

**Input.** Use `--restore-grace 5`. Bob has 1,000 volumes of 12 MiB, with blocks of 65536 and a policy of `1 0 0`, and each has one full night. He rewrites them all in a second night, 100 connections at a time, which takes about four minutes. Every 20 s meanwhile, Ann makes two volumes of 2,048 bytes with that policy, and seals and restores a night in each. She seals a second night in one and watches its `LIST`, and repeats a `DELETE` of the other.

**Right answer.** The `DELETE` gets `OK` once the 5 s are over, since nothing else makes it `busy`. The expired point "goes within a minute" of then.

**What it did.** `DELETE` was `busy` for up to 49 s after the restore, though a single request took only about a second. An expired point was listed for up to 83 s. With 400 volumes of 24 MiB, that was 44 s.

### For the owner to decide
- **What should an operator do about a damaged file?** README.md doesn't say. The log says to copy that file from a backup of the store, and that writes will stop otherwise. README.md never suggests keeping such a backup, and damage is found only when something happens to read it.
- **Is it acceptable that a small server takes so few clients?** It took 10 connections at once with `STET_MEMORY=256M`, and 42 with 1G. The rest got `ERR full` at `AUTH`, which README.md explains only as "no disk or memory to spare". A client can't tell that from a full disk except by when it comes.

### What was tried, and was right
- Six clients of three owners, following README.md's steps for a lost reply, against a model of whole disks. They made 5,400 seals, 830 resumes, 680 deletions and 10,800 restores, through 70 power failures and spells of slow syncs and of failing syncs, writes and reads. A wrapper imposed those on the server's system calls, and made a power failure by killing it and undoing some or all of its unsynced writes.
- A `RESUME` during a `SEAL`'s slow sync, and a second `DELETE` during the first one's. Neither said `no_mark` or `no_volume` before the sync had finished.
- A spell of read errors and one of failing syncs, with no restart afterward. Uploads were cut off while they lasted, and then uploads and freeing carried on.
- A disk that holds the server's own files, through 25 power failures. Disks filled with each byte value, a restore piped into an upload, and a client that shuts its sending side early.
- A 12 GiB volume, in about 130 MB of memory. Deleting a small one beside it didn't slow uploads.
- 150 clients at once with no memory limit, and strangers who trickle bytes to fill every connection.
- 2,500 points in a grace period, a mark and a `DISCARD` of a million blocks, and a pause of 70 s inside a `WRITE`.
- Tokens with slashes, colons, spaces and accents, and ones that look like HTTP.

A full disk was tried only as short spells of failing writes. README.md's list of what's proved wasn't checked again.
