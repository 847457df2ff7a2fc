// The problem as plain numbers, which is all that fitting and swapping need.

// One target: its total, and how much a copy of each example adds to its count.
pub data Margin { total: Size, amounts: List<Size> }
