test "each item gets its share, rounded up or down" (others: List<u16>, size: u32, seed: u16) {
  parts = others + [1]
  whole = parts.sum(part => Int(part))
  var rng = random.new(seed)
  copies = round_to_copies(parts.map(part => F64(part)), size, edit rng)

  expect copies.sum() == size
  for at, part in parts { expect (copies[at] * whole - Int(part) * size).abs() < whole }
}

test "on average an item gets its exact share" {
  weights = [0.1, 2.5, 0.0, 0.65, 1.75]
  var rng = random.new(1), sums = [0; 5]
  for _ in 0..4_000 {
    for at, count in round_to_copies(weights, 5, edit rng) { sums[at] += count }
  }

  // The standard error is at most 0.008.
  for at, weight in weights { expect (F64(sums[at]) / 4_000.0 - weight).abs() < 0.03 }
}

test "any two items can be rounded up together" {
  var rng = random.new(1), seen = Set<List<Size>>()
  for _ in 0..200 { seen.add(round_to_copies([0.5; 4], 2, edit rng)) }
  expect seen.size == 6
}

test "the largest size is shared out exactly" {
  var rng = random.new(1)
  expect round_to_copies([1.0, 3.0], 1 << 56, edit rng) == [1 << 54, 3 << 54]
}

test "a pool's weights that are all but whole aren't left to chance" {
  var rng = random.new(1), untouched = random.new(1)
  expect round_pool([2.99998, 1e-100, 7.00002], 10, edit rng) == [3, 0, 7]
  expect round_pool([0.0, 0.0], 0, edit rng) == [0, 0] and round_pool([], 0, edit rng) == []
  expect rng.next() == untouched.next()
}

test "a pool's small weights still get their chance" {
  var rng = random.new(1)
  lucky = List.filled_by(20_000, _ => round_pool([0.999, 0.001], 1, edit rng)[1]).sum()

  // The standard error is 4.5.
  expect 5 < lucky < 35
}

test "a pool gets its size even if its weights are too large to add up exactly" {
  var rng = random.new(1)
  size = (1 << 56) - 1
  expect round_pool([F64(size) / 3.0; 3], size, edit rng).sum() == size
}

test "a share of a stock is each item's share, rounded up or down" (
  held: List<u8>,
  part: u8,
  seed: u8,
) {
  var stock = held.map(count => Size(count)), rng = random.new(seed)
  whole = stock.sum()
  size = whole * part / 255
  for at, count in take_share(edit stock, size, edit rng) {
    expect count + stock[at] == held[at]
    expect (count * whole - Int(held[at]) * size).abs() < max(whole, 1)
  }

  expect stock.sum() == whole - size
}
