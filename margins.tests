// The margins that the tests of rescaling and swaps share.

// It counts just the first zone.
pub fn margin(total: Size, take amounts: List<Size>) -> Margin { across([0], total, amounts) }

pub fn across(take zones: List<Size>, total: Size, take amounts: List<Size>) -> Margin {
  Margin { total, amounts, zones }
}
