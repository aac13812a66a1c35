// Returns the rows, the columns and the number of sheets.
fn shape(text: Str) -> (Int, Int, Int) {
  scheme = Scheme.parse(text)
  (scheme.rows, scheme.columns, scheme.sheet_count())
}

test "the folds decide the sheet's grid" {
  expect shape("4=left") == (1, 2, 1)
  expect shape("4=top") == (2, 1, 1)
  expect shape("8=left,left") == (1, 4, 1)
  expect shape("16=right,top,left") == (2, 4, 1)
  expect shape("12=top:1,bottom-under,left") == (3, 2, 1)
  expect shape("12=left:2,right,left") == (1, 6, 1)
}

test "a size that one sheet can't hold takes several" {
  expect shape("20=left") == (1, 2, 5)
  expect shape("32=right,top,left") == (2, 4, 2)
}

test "a size has to be a whole number of sheets" {
  expect Scheme.parse("12=top,left") fails :partial_sheet(12, 8)
  expect Scheme.parse("8=right,top,left") fails :too_many_folds(8)
  expect Scheme(1 << 48, List.filled(200, Fold { edge: :left })) fails :too_many_folds(_)
}

test "folds that can't make a signature are refused" {
  expect Scheme(4, []) fails :no_folds
  expect Scheme.parse("12=top:2,left") fails :flap_too_wide(1)
  expect Scheme.parse("6=left:1,left") fails :loose_leaf(1)
  expect Scheme.parse("8=left:1,right:1,left") fails :loose_leaf(2)  // This is a gatefold.
}

test "text that isn't a scheme is refused" {
  expect Scheme.parse(each("", "16", "=left", "0=left", "x=left")) fails :unreadable
  fold = each("", "up", "left-", "left-around", "left:", "left:0", "left:1-under")
  expect Scheme.parse("8=top,{fold}") fails :unreadable_fold(2)
}

test "a scheme is written in its shortest form" {
  expect "{Scheme.parse("12 = top-over:1, bottom-under, left")}" == "12=top:1,bottom-under,left"
}

test "a fold reads back as it was written" (fold: Fold) { expect Fold.parse("{fold}") == fold }
