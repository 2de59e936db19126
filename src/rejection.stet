// Why a request was rejected. The client gets "ERR" and the case's name.
pub type Rejection =
  | bad            // The line isn't a request that's allowed here, or an argument is invalid.
  | denied         // The token is wrong.
  | throttled      // This address has tried too many wrong tokens.
  | exists         // There's already a volume with that name.
  | too_many       // The owner has as many volumes as are allowed.
  | no_volume      // The owner has no volume with that name.
  | no_point       // The wanted day isn't a restore point.
  | no_held_point  // The day that the client holds isn't a restore point, or no longer is.
  | busy           // Another connection is uploading to this volume, or a restore stops a DELETE.
  | no_mark        // The volume has no unsealed night with a mark, or none of that day.
  | replaced       // Another connection has resumed this night.
  | stale          // A BEGIN or a DELETE doesn't name the volume's newest point.
  | past           // The night isn't after the newest point.
  | future         // The night is after tomorrow.
  | range          // A record, or a restore's offset, goes past the end of the disk.
