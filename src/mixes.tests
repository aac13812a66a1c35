test "thin signatures take what the thick ones leave" {
  expect choose(43, [4, 16, 8]) == [16, 16, 8, 4]
  expect choose(32, [4, 16, 8]) == [16, 16]
  expect choose(1, [16, 8]) == [8]
}

test "the thickest size is passed over if it would waste paper" {
  expect choose(24, [16, 12]) == [12, 12]
  expect choose(35, [32, 12]) == [12, 12, 12]
}

test "with equal waste, fewer signatures win, and then thicker ones" {
  expect choose(24, [16, 12, 4]) == [12, 12]
  expect choose(24, [8, 12, 16]) == [16, 8]
}

test "thicker signatures come first" (pages: u8, first: u8, others: List<u8>) {
  sizes = ([first] + others).map(size => Count(4 + 4 * Int(size % 10)))
  expect choose(Int(pages) + 1, sizes).reversed().is_sorted()
}

test "the mix is the best of all that three sizes can make, with ties to the thickest" {
  (thick, middle, thin) = each((16, 12, 8), (32, 20, 4), (20, 16, 12), (24, 16, 8))
  for pages in 1..=64 {
    // Each mix is how many signatures it has of each size.
    var mixes = List<(Int, Int, Int)>()
    for a in 0..=pages.ceil_div(thick) {
      for b in 0..=pages.ceil_div(middle) {
        mixes.push((a, b, max(pages - a * thick - b * middle, 0).ceil_div(thin)))
      }
    }

    (a, b, c) = mixes.min_by(((a, b, c)) => (a * thick + b * middle + c * thin, a + b + c, -a, -b))
      else panic("there's always a mix")
    expect choose(pages, [middle, thin, thick])
      == List.filled(a, thick) + List.filled(b, middle) + List.filled(c, thin)
  }
}
