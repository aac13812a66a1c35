test "thin signatures take what the thick ones leave" {
  expect choose(43, [4, 16, 8]) == [16, 16, 8, 4]
  expect choose(32, [4, 16, 8]) == [16, 16]
  expect choose(1, [16, 8]) == [8]
}

test "the thickest size is passed over if it would waste paper" {
  expect choose(24, [16, 12]) == [12, 12]
  expect choose(35, [32, 12]) == [12, 12, 12]
}

test "with equal waste, fewer signatures win, and then thicker ones" {
  expect choose(24, [16, 12, 4]) == [12, 12]
  expect choose(24, [8, 12, 16]) == [16, 8]
}

test "thicker signatures come first" (pages: u8, first: u8, others: List<u8>) {
  sizes = ([first] + others).map(size => Count(4 + 4 * Int(size % 10)))
  expect choose(Int(pages) + 1, sizes).reversed().is_sorted()
}
