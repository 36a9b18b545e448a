// What the backup generator gives. The server judges a list by this, and the page shows it.

// `figure` is the one that counts during a shortfall, and is none if there isn't one.
pub fn watts(capacity: Int, figure: Int?) -> Int { figure else capacity }

expect watts(36_000, none) == 36_000 and watts(36_000, 31_000) == 31_000
