# Notes

## Open questions
None.

## Rules that must always hold
1. A point restores exactly the bytes that my disk had that night, whichever point I hold.
2. Removing one restore point never changes the bytes of another.
3. A half-uploaded night is never offered for restoring, and none of it shows up in a later night. That includes a paused one.
4. A point that I'm downloading is never thinned away.
5. A block that I emptied never reappears from an older night.
6. Once I'm told that a night is sealed, only my policy or my `DELETE` of its volume removes it. My policy never removes my newest.
7. Nobody else can read or change my volumes, and that includes which points they keep.
8. If my restore is cut off and I repeat it within the grace period, I get that same point, byte for byte, however many nights were sealed meanwhile.
9. Keeping a point longer never changes the bytes of any point, and never costs me one that my policy keeps.
10. An expired point that I've stopped restoring doesn't stay for ever.
11. A restore whose point has gone never sends another night's bytes and `END`.
12. A resumed night has everything that I sent before the mark that `RESUME` named, and nothing that any earlier connection sent after it.
13. Once a mark is answered `OK`, only my own `BEGIN`, `DISCARD` or `DELETE` loses the work before it.
14. A restore that I carry on leaves exactly the bytes that an unbroken one would.
15. Deleting a volume changes no other volume, mine or anyone else's.
16. Once `DELETE` is answered `OK`, nothing of that volume comes back, either after a crash or in a new volume of the same name.
17. When a night is answered `OK`, every block that I sent in it can be restored, unless the server's disk goes bad afterward.
18. Thinning and freeing always finish, in the memory that was enough to take the nights.

## Other rules
- Anyone with a token may connect. Each token's owner has their own volumes, with no quota on bytes. So one owner can fill the server, and deleting a volume is how an owner gives room back.
- A volume's size, block size and policy never change, and a single point can't be deleted.
- A night has to be later than the newest point, so there's one point a day at most. It can't be later than tomorrow in UTC.
- A policy keeps at least one day. Weeks run from Monday to Sunday, and one point can count as daily, weekly and monthly at once.
- A policy counts the days, weeks and months that have a point, and not the calendar. So a volume whose uploads stop keeps what its policy has, until it's deleted.
- Points are thinned when a night is sealed. An expired one that a download or a grace period keeps goes within a minute of when nothing does, whatever other volumes are doing.
- Every restore that's answered `OK` keeps its wanted point and any held point for a grace period after it ends, however it ends. A refused restore keeps nothing.
- A point in its grace period is listed, and can be wanted or held. Each new restore gives it a new period.
- `--restore-grace SECONDS` sets the period, from 0 to 604800, and is 3600 if left out. It's elapsed time, so setting the server's clock doesn't affect it.
- After a stop or a crash, each point that a download or a grace period was keeping gets a whole period from startup, of the length that's set then. So does one whose period had ended without the server being able to save that.
- A restore that the disk was too full to record may lose its grace in a restart.
- A download keeps the point that the client holds, even if it began on a full disk. Once that point has been thinned, the client gets `no_held_point` and needs a full restore.
- A volume takes one upload at a time. Another `BEGIN`, or a `DISCARD`, gets `busy` until the server sees that the first one's connection has ended.
- `MARK` is answered once its label and all earlier records would survive a power failure. A night with a mark is paused, with no time limit, however its connection ends before it's sealed.
- `RESUME` names the last saved mark, which may be later than the last one that was answered, and undoes whatever came after it. It takes over from a connection that's still uploading, which gets `replaced` at its next `MARK` or `SEAL` at the latest.
- A `BEGIN` that's answered `OK` discards the paused night, and so does `DISCARD`. A refused `BEGIN`, `RESUME` or `DISCARD` leaves a marked night as it was. One that gets `down` or no reply may have taken effect.
- `BEGIN` replies only once the volume's abandoned or paused night, if it has one, has been swept away. If the store fails after a paused night was discarded, the reply is `OK` and then the `ERR`.
- After a `DISCARD`, the night's space goes back to the server's disk without another request, even across a restart or on a full disk. Space that thinning, undoing or a `BEGIN` frees goes back only when the store gets to it, which may be never while the server is idle.
- What came after a paused night's mark is undone without waiting for a `RESUME`.
- A restore `FROM` an offset changes nothing before it, and keeps its points like any other. An offset past the disk's size gets `range`, however large it is. Any other that isn't that size or a multiple of the block size gets `bad`. A missing volume or point is reported first, unless the offset isn't a number.
- Carrying on an upload or a restore doesn't go through the part that's already done. After a mark that was saved but not answered, the upload may first wait for the tidying that the mark began.
- `DELETE` removes a volume with its points and any paused night, and is answered once that would survive a power failure, however large the volume is. It has to name the newest point, or none if there's none, and otherwise gets `stale`.
- A `DELETE` that isn't `stale` gets `busy` while the volume has an upload, a restore or a point in its grace period. A refused one changes nothing. One that gets `down` or no reply may have taken effect.
- `DELETE` never cuts a restore or its grace period short, even on a full disk or after `END`. A period that's over when the request arrives never makes it `busy`.
- A deleted volume stops counting toward my 1,000 at once, and its space goes back to the server's disk without another request, even across a restart. A `CREATE` of its name waits until its blocks are freed, unless it gets `too_many`.
- A connection that `RESUME` replaced doesn't hold up a `DELETE`, and can't touch a new volume of that name.
- A block of zeros is the same as an empty one.
- Restores still work when the server's disk is full, even after a crash. So do `DISCARD`, `DELETE`, sweeps, freeing a deleted volume, and the thinning that follows a grace period, while the store has room in reserve.
- A request that memory is too short for gets `full`, or `down` if it may have taken effect.
- A request that meets damage gets `down`. Once the server has found any, so does every owner's `BEGIN` and `RESUME`, and a night that's under way does at its next batch of records or its `SEAL`. A restart forgets it, until it's found again. `CREATE`, `DELETE` and `DISCARD` still work unless they meet it, but no room comes back.
- Restores get `down` while the disk's syncs fail.
- After 30 wrong tokens, a public address gets one more try every 2 seconds, and otherwise `throttled`. A token of 16 bytes or more is never throttled.
- Only the server's own user can read its files.
- A client is disconnected after 10 seconds of silence before `AUTH`, 10 minutes of silence after it, or a minute of not reading a reply, so it has to read its marks' replies now and then. `EMPTY 0 0` keeps a quiet upload alive.
