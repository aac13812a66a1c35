// Lengths in millimetres: those that the binder gives, and those that are worked out from them.
import ./schemes { Edge }

pub type Millimetres = Decimal(3)
pub type Length = Millimetres where 0 <= it <= 10_000
pub type PositiveLength = Millimetres where 0 < it <= 10_000

// Reads digits, perhaps with a point and one to three more.
pub fn parse_length(text: Str) -> Length? {
  (whole, fraction) = text.cut('.')
  if not is_digits(whole) { return none }
  if fraction is some(digits) and not (is_digits(digits) and digits.size <= 3) { return none }
  Length.of(try Millimetres.read(text))
}

fn is_digits(text: Str) -> Bool {
  not text.is_empty() and text.bytes.all(byte => byte.is_digit())
}

// The size of a page, or of the paper.
pub data Dimensions { width: PositiveLength, height: PositiveLength }

// Reads a width and a height, such as "148x210".
pub fn Dimensions.parse(text: Str) -> Dimensions? {
  (width, some(height)) = text.cut('x') else return none
  Dimensions {
    width: try PositiveLength.of(try parse_length(width)),
    height: try PositiveLength.of(try parse_length(height)),
  }
}

// The waste that's cut from three edges of the book. The fore-edge is opposite the spine.
pub data Trim { head: Length = 3, fore_edge: Length = 3, foot: Length = 3 }

// Reads three lengths, such as "4,5,6", or one for all three.
pub fn Trim.parse(text: Str) -> Trim? {
  match text.split(',').map(word => parse_length(word)) {
    [some(all)] => Trim { head: all, fore_edge: all, foot: all }
    [some(head), some(fore_edge), some(foot)] => Trim { head, fore_edge, foot }
    else => none
  }
}

// The strip of the paper that the press holds, and can't print on. Unlike a fold's, its edge is
// named as you see it from the front.
pub data Grip { edge: Edge, length: Length }

// Reads an edge and a length, such as "bottom:15".
pub fn Grip.parse(text: Str) -> Grip? {
  (edge, some(length)) = text.cut(':') else return none
  Grip { edge: try Edge.from_name(edge), length: try parse_length(length) }
}

// A measurement, in ten-thousandths of a millimetre, so that half of any length is exact. It isn't
// a Decimal, as a thick signature's creep, across the panels of a wide sheet, can overflow an Int.
pub type Distance = distinct i128

pub fn distance(length: Length) -> Distance { Distance(i128(length.units) * 10) }

// Gives millimetres, with no trailing zeros.
pub Distance is Shown {
  fn text(self) -> Text {
    units = i128(self).abs()
    sign = if self < 0 { "-" } else { "" }
    "{sign}{units / 10_000}.{Int(units % 10_000).zero_pad(4)}".without_trailing_zeros()
  }
}
