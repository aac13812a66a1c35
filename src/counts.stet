// Numbers of pages and positions, as they come in from outside.

// The upper end is the most items that a list can hold, so memory runs out long before it matters.
pub type Count = Int where 1 <= it <= 1 << 48

// Reads digits alone, with no sign.
pub fn parse_count(text: Str) -> Count? { Count.of(try text.parse_digits(10)) }

expect parse_count("16") == 16
expect ["", "0", "-4", "+4", "4 ", "99999999999999999999"].all(text => parse_count(text) is none)
