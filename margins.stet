// The problem as plain numbers, which is all that fitting and swapping need.

// One target: its total, and how much a copy of each example adds to its count.
pub data Margin { total: Size, amounts: List<Size> }

// Returns the number as a Size. A count that's too large for one would take a population of more
// than 2^56 members.
pub inline fn as_count(number: i128) -> Size {
  proved require number >= 0

  Size.of(number) else too_many_members()
}

pub fn too_many_members() -> never { panic("the population has more members than fit in memory") }
