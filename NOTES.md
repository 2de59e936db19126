# Notes

## Open questions
SPEC.md is a brief. It leaves these open, and this is what the server does for now.

- **What do "daily, weekly and monthly" count?** They count the days, weeks and months that have a point, and not the calendar. So a volume whose uploads stop keeps what it has, for ever.
- **Who may connect?** Anyone with a token. Each token's owner has volumes of their own, which nobody else can see. Nothing limits how much of the server's disk one owner fills.
- **Can a volume be resized, deleted or given another policy?** No. A disk that has grown needs a new volume.
- **Can a broken upload be resumed?** No. It's discarded, and the night is sent again.
- **How does a full server get room back?** Someone has to add disk. Points expire only when a night is sealed, and a full server takes no night. So one owner can stop everyone's uploads.
- **Should restores work while the disk's syncs fail?** They get `down`. The store can't then say whether a seal was saved, so it couldn't promise to keep the point.
- **Should a cut-off restore keep its points for a while?** It doesn't. If the wanted point expired during the download, the client is left with a half-restored disk, and has to restore another point in full.

## Rules that must always hold
1. A point restores exactly the bytes that my disk had that night, whichever point I hold.
2. Removing one restore point never changes the bytes of another.
3. A half-uploaded night is never offered for restoring, and none of it shows up in a later night.
4. A point that I'm downloading is never thinned away.
5. A block that I emptied never reappears from an older night.
6. Once I'm told that a night is sealed, only my policy removes it, and never while it's my newest.
7. Nobody else can read or change my volumes.

## Other rules
- A night has to be later than the newest point, so there's one point a day at most. It can't be later than tomorrow in UTC.
- A policy keeps at least one day. Weeks run from Monday to Sunday, and one point can count as daily, weekly and monthly at once.
- Points are thinned when a night is sealed. One that a download is using goes once that download ends.
- A download also keeps the point that the client holds. Once that point has been thinned, the client gets `no_held_point` and needs a full restore.
- A volume takes one upload at a time. Another gets `busy` until the server sees that the first one's connection has ended.
- `BEGIN` replies only once the volume's abandoned night, if it has one, has been swept away.
- A block of zeros is the same as an empty one.
- Restores still work when the server's disk is full, even after a crash. So do sweeps, and the thinning that follows a download, while the store has room in reserve.
- After 30 wrong tokens, a public address gets one more try every 2 seconds, and otherwise `throttled`. A token of 16 bytes or more is never throttled.
- Only the server's own user can read its files.
- A client is disconnected after 10 seconds of silence before `AUTH`, 10 minutes of silence after it, or a minute of not reading a reply. `EMPTY 0 0` keeps a quiet upload alive.
