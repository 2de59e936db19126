# Notes

## Open questions
SPEC.md is a brief. It leaves these open, and this is what the server does for now.

- **What do "daily, weekly and monthly" count?** They count the days, weeks and months that have a point, and not the calendar. So a volume whose uploads stop keeps what it has, for ever.
- **Who may connect?** Anyone with a token. Each token's owner has volumes of their own, which nobody else can see. Nothing limits how much of the server's disk one owner fills.
- **Can a volume be resized, deleted or given another policy?** No. A disk that has grown needs a new volume.
- **Can a broken upload be resumed?** No. It's discarded, and the night is sent again.

## Rules that must always hold
1. A point restores exactly the bytes that my disk had that night, whichever point I hold.
2. Removing one restore point never changes the bytes of another.
3. A half-uploaded night is never offered for restoring, and none of it shows up in a later night.
4. A point that I'm downloading is never thinned away.
5. A block that I emptied never reappears from an older night.
6. Once I'm told that a night is sealed, only my policy removes it, and never while it's my newest.
7. Nobody else can read or change my volumes.
