# Notes

## Open questions
None.

## Rules that must always hold
1. A point restores exactly the bytes that my disk had that night, whichever of the volume's points I hold, and whether or not I had to carry the restore on. So a block that I emptied never reappears from an older night.
2. Removing a point, or keeping one longer, never changes the bytes of another, and never costs me one that my policy keeps.
3. A half-uploaded night is never offered for restoring, and none of it shows up in a later night. That includes a paused one.
4. Once I'm told that a night is sealed, only my policy or my `DELETE` of its volume removes it, and my policy never removes my newest. Every block that I sent in it can be restored, unless the server's disk goes bad afterward.
5. A point that I'm downloading is never thinned away. If my restore is cut off and I repeat it within the grace period, I get that same point, however many nights were sealed meanwhile.
6. A restore whose point has gone never sends another night's bytes and `END`.
7. A resumed night has everything that I sent before the mark that `RESUME` named, and nothing that any earlier connection sent after it.
8. Once a mark is answered `OK`, only my own `BEGIN`, `DISCARD` or `DELETE` loses the work before it.
9. Nobody else can read or change my volumes, and that includes which points they keep. Deleting a volume changes no other, mine or anyone else's.
10. Once `DELETE` is answered `OK`, nothing of that volume comes back, either after a crash or in a new volume of the same name.
11. An expired point that I've stopped restoring goes once its grace period is over. Thinning and freeing always finish, in the memory that was enough to take the nights.

## Other rules
**Volumes and points**
- There's no quota on bytes, so one owner can fill the server.
- A single point can't be deleted.
- A policy counts the days, weeks and months that have a point, and not the calendar, so a volume whose uploads stop keeps what it has. Weeks run from Monday to Sunday, and one point can count as daily, weekly and monthly at once.
- Points are thinned when a night is sealed. One that a restore was keeping goes on time whatever other volumes are doing, and at once if the grace period is 0.
- A block of zeros is the same as an empty one.

**Uploads**
- A volume takes one upload at a time. Another `BEGIN`, or a `DISCARD`, gets `busy` until the server sees that the first one's connection has ended.
- `BEGIN` replies only once the volume's abandoned or paused night has been swept away. If the store fails after a paused night was discarded, the reply is `OK` and then the `ERR`.
- A refused `BEGIN`, `RESUME` or `DISCARD` leaves a marked night as it was.
- What came after a paused night's mark is undone without waiting for a `RESUME`.
- A connection that `RESUME` replaced gets `replaced` at its next `MARK` or `SEAL` at the latest. It doesn't hold up a `DELETE`, and can't touch a new volume of that name.
- Carrying on an upload or a restore doesn't go through the part that's already done. After a mark that was saved but not answered, the upload may first wait for the work that the mark began.

**Restores**
- A restore's `WRITE`s come in order of offset.
- An offset past the disk's size gets `range`, however large it is, and any other invalid one gets `bad`. A missing volume or point is reported first, unless the offset isn't a number.
- A refused restore keeps nothing.
- A grace period is elapsed time, so setting the server's clock doesn't affect it.
- The period that a restart gives has the length that's set then. It also goes to a download that the restart cut off, and to a point whose period had ended without the server being able to save that.

**Deleting**
- `DELETE` is answered as soon as it would survive a power failure, however large the volume is. After `down` or no reply, `no_volume` means that it went through.
- `stale` comes before `busy`. `DELETE` never cuts a restore or its grace period short, even on a full disk, and a period that's over when it arrives never makes it `busy`.
- A deleted volume stops counting toward my 1,000 at once. A `CREATE` of its name waits until its blocks are freed, unless it gets `too_many`.
- The room that `DELETE` and `DISCARD` promise comes back without another request, even across a restart. What thinning, undoing or a `BEGIN` frees may stay in the files while the server is idle or full.

**A full or failing disk**
- Restores work on a full disk, even after a crash, and keep both their points while the server stays up. Sweeps, freeing and the thinning that follows a grace period work too, while the store has room in reserve.
- Restores get `down` while the disk's syncs fail.
- A night that sends a block again has its stored copy read, and gets `down` if that's damaged.
- Once damage has been found, `BEGIN` and `RESUME` get `down`, and a night that's under way does at its next batch of records or its `SEAL`. `CREATE`, `DELETE` and `DISCARD` still work unless they meet the damage, but no room comes back.

**Access**
- After 30 wrong tokens, a public address gets one more try every 2 seconds. A token of 16 bytes or more is never throttled.
- Only the server's own user can read its files.
- A client is disconnected after 10 seconds of silence before `AUTH`, 10 minutes of silence after it, or a minute of not reading a reply. `EMPTY 0 0` keeps a quiet upload alive.
