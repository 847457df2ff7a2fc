// The margins that the tests of rescaling and swaps share.

// It counts just the first pool.
pub fn margin(total: Size, take amounts: List<Size>) -> Margin { across([0], total, amounts) }

pub fn across(take covered: List<Size>, total: Size, take amounts: List<Size>) -> Margin {
  Margin { total, amounts, covered }
}
