# Changed block restore points

A TCP server that keeps nightly restore points of virtual disks. SPEC.md says what it's for.
