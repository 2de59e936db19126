// Decides which restore points to keep.
pub type Count = Int where 0 <= it <= 366

// How many days, weeks and months keep their newest point. There's always at least one day, since
// the next upload builds on the newest point.
pub data Policy { daily: Count, weekly: Count, monthly: Count } where daily >= 1
