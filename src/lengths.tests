test "a length is digits, perhaps with a point and one to three more" {
  expect parse_length("148") == 148
  expect parse_length("0") == 0
  expect parse_length("0.50") == 0.5
  expect parse_length("0.105") == 0.105
  expect parse_length("10000.000") == 10_000
  expect parse_length("0".repeat(50) + "7.5") == 7.5
}

test "nothing else is a length" {
  expect parse_length(each("", ".", ".5", "5.", "0.1005", "1.0000", "1.2.3", "1,5")) is none
  expect parse_length(each("+5", "-0", "1.-5", "1e3", "1.5e1", "1_0", " 5", "5mm", "٥")) is none
}

test "a length is at most 10000" {
  expect parse_length(each("10000.001", "10001", "18446744073709551617")) is none
}

test "a size is two lengths, and neither is 0" {
  expect Dimensions.parse("90x120.5") == Dimensions { width: 90, height: 120.5 }
  expect Dimensions.parse("0.001x10000") == Dimensions { width: 0.001, height: 10_000 }
  text = each("148", "148x", "x210", "0x210", "148x0.000", "1x2x3", "1X2", "1 x 2", "1x10001")
  expect Dimensions.parse(text) is none
}

test "a trim is three lengths, or one for all three" {
  expect Trim.parse("2,0,7") == Trim { head: 2, fore_edge: 0, foot: 7 }
  expect Trim.parse("0.5") == Trim { head: 0.5, fore_edge: 0.5, foot: 0.5 }
  expect Trim.parse(each("", "4,", "4,5", "4,,6", "4,5,6,", "4,5,6,7", "4, 5, 6", "4,5,x")) is none
}

test "a grip is an edge and a length, which may be 0" {
  edge = each(Edge.all)
  expect Grip.parse("{edge.name}:012.5") == Grip { edge, length: 12.5 }
  expect Grip.parse("{edge.name}:0") == Grip { edge, length: 0 }
}

test "nothing else is a grip" {
  expect Grip.parse(each("", "15", ":15", "head:15", "Top:15", "top-under:15", " top:15")) is none
  expect Grip.parse(each("top", "top:", "top: 15", "top:-1", "top:0.0001", "top:10000.001")) is none
  expect Grip.parse(each("15:top", "top=15", "top:1:2", "top:1,left:2")) is none
}

test "a distance is printed exactly, with no trailing zeros or commas" {
  expect "{distance(0)} {distance(100)} {distance(10_000)} {distance(0.05)}" == "0 100 10000 0.05"
  expect "{distance(10.001) / 2} {distance(1) - distance(1.5)}" == "5.0005 -0.5"
  expect "{distance(9999.999) * 1_000_000_000_000_000_001}" == "9999999000000000009999.999"
}

test "a printed length reads back as it was" (length: Length) {
  expect parse_length("{distance(length)}") == length
}
