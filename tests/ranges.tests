// Small ranges for generated inputs, each named for its ends. Small numbers make ties, overlaps and
// conflicts common.

pub type UpTo3 = Int where 0 <= it <= 3
pub type UpTo4 = Int where 0 <= it <= 4
pub type UpTo12 = Int where 0 <= it <= 12
pub type UpTo30 = Int where 0 <= it <= 30
pub type UpTo60 = Int where 0 <= it <= 60

pub type OneTo3 = Int where 1 <= it <= 3
pub type OneTo30 = Int where 1 <= it <= 30
pub type OneTo100 = Int where 1 <= it <= 100
