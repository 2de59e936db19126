# Reviews

## 2027-01-07, of 42b824f
Two bugs were found, both on the built server. No restore gave wrong bytes, and no sealed night or answered mark was lost.

### Bug 1: a volume can stop taking nights for good, on a server with a memory limit
**Input.** Start the server with `STET_MEMORY=256M`, which README.md gives as enough for 962 points. Import a backlog of nights on one connection, each as soon as the one before is sealed, with fresh random bytes in every write:
1. `CREATE vm 2147483648 65536 7 0 0`.
2. Seal 2020-01-01 and 2020-01-02, each writing the whole disk.
3. Seal each of the next 198 days, writing just the disk's last 4 MiB.

**Right answer.** Every night is valid, and the disk has room, so each gets `OK`. The expired points' space is freed. If memory is really short, README.md promises `ERR full`.

**What it did.** The connection was reset in the 114th night, with no `ERR`. Every later `BEGIN vm` was cut off with no reply too, a minute later and after a restart. The log kept saying `can't tidy the volumes`, and no expired night was swept. Only a restart without the limit got the volume going again.

**A smaller input does it too.** With the same limit and `--restore-grace 30`, `CREATE vm 4194304 65536 7 0 0`. Seal 70 nights that each rewrite the whole disk, and restore each one to check it. Stop the server with SIGTERM, and start it again.
- 150 s later, `LIST vm` still had all 70 points. It should have 7, by rule 10 and "goes within a minute". The log says `can't tidy the volumes: "the work ran out of memory"`.
- One more night was sealed. After that, every `BEGIN vm` was cut off with no reply, even after another restart.
- Other owners suffer too. Bob deleted a volume of 512 MiB, and most of it was still on the disk a minute later.

Without the first restart, none of that happened, and Bob's room was all back. 140 nights did the same with `STET_MEMORY=512M`. With no limit, 200 nights were thinned correctly, but that 4 MiB volume took the server to about 900 MB.

### Bug 2: `DISCARD` may give no room back, so a full server stays full
**Input.** Use a disk of 4 GiB, and random bytes in blocks of 65536. Upload 300 MiB to `vm`, send `MARK m` and disconnect. Seal nights of 32 MiB of new blocks in a second volume, until they keep getting `ERR full`. Send `DISCARD vm`, which gets `OK`. Then try a night of 128 MiB in the second volume, once a minute.

**Right answer.** That night is sealed. NOTES.md says that the space of whatever is discarded is freed, and that `DISCARD` and sweeps work on a full disk.

**What it did.** All six tries got `ERR full`, and the data's files didn't shrink. When those 300 MiB were sealed and then deleted instead, the next two such nights were sealed. Discarding 700 MiB or 1 GiB did make room, within about two minutes. The disk's size was imposed by a wrapper that fails the server's writes with ENOSPC, and answers its `fstatfs`.

**To see it without a full disk,** pause a night of 1 GiB in `vm`, seal 3 GiB in another volume, and send `DISCARD vm`. The files still took 4,110 MiB after five minutes, and after a restart. With `DELETE`, they were down to 3,081 MiB in 30 s.

### For the owner to decide
Each of these was seen, and follows from the rules as they're written.
- **Should restarts be able to hold up a `DELETE` for ever?** Each one renews the grace period. With a period of 4 s and a restart every 3 s, one finished restore made `DELETE` `busy` until the restarts stopped. A week's grace on a server that reboots weekly would do the same, and keep expired points too. This adds to the open question in NOTES.md.
- **Should a restore notice that the held point is from a deleted volume?** Only its day names it. After `DELETE vm`, `CREATE vm` and new nights on the same days, `RESTORE vm 2020-01-02 2020-01-01` sent just the new volume's differences, and `END`. A client that holds the old 01-01 is left with a mix of both disks, and no warning.
- **Is it acceptable that a restore on a full disk loses its grace in a restart?** README.md warns of it. After such a restore, a kill and one more night, repeating it got `no_point`. A client that was cut off then has to restore another point in full.
- **Is "three times the data" enough room?** A 1 GiB volume that keeps one day, and was rewritten in full, took 4.2 GiB of the disk 15 s after the seal. 2.9 GiB of that was in removed files that the server still had open, which `du` doesn't show. In other runs, such files were let go within three minutes.

### What was tried, and was right
- Nine clients of three owners at once, against a model of whole disks and of the policy, through 63 kills and stops. They made 7,000 seals, 1,800 resumes, 500 deletions and 21,000 restores, with odd sizes, held points and offsets.
- Days from 0000-01-01 to past tomorrow, huge and signed numbers, names such as `..` and `FROM`, CRLF, data that looks like `SEAL`, a last line cut short, and a refusal with 50 MB behind it.
- A stranger's `DELETE`, a second server on the same data, data reached through a link, and a table or journal cut in half (exit code 4).
- `DELETE` on a full disk of 4 GiB, with 200 MiB to 1 GiB to free.
- Restores read at 4 KB/s, 2,000 marks in a night in three orders, and 100,000 small `EMPTY`s.

Power failures and failing syncs weren't tried.
