// A plan as text, which draws each side of each sheet and can be edited by hand.
import ./books { Book }
import ./counts { parse_count }
import ./plans { Grid, Plan, Rotation, Sheet, Side, Signature, Slot }
import ./schemes { Scheme }

const legend = """
  # ^ > v < point to the head of each page. Turn a sheet left to right to see its back.
  # Fold it with its back up. Nest a signature's sheets with the first outermost.
  """

pub fn write(plan: Plan) -> Text {
  book = plan.book
  var text =
    "{legend}\npages {book.page_count}\nblanks {books.format_allowances(book.allowances)}\n"
  width = max("{book.page_count}^".size, "blank".size)
  var sheet_number = 0
  for index, signature in plan.signatures {
    text.add("\nsignature {index + 1} {signature.scheme}\n")
    for sheet in signature.sheets {
      sheet_number += 1
      for side in Side.all {
        text.add("sheet {sheet_number} {side.name}\n")
        for row in sheet.side(side) {
          for slot in row { text.add("  {slot_text(slot).pad_start(width)}") }
          text.add("\n")
        }
      }
    }
  }

  text
}

fn slot_text(slot: Slot) -> Text {
  match slot {
    :blank => "blank"
    :page(number, rotation) => "{number}{rotation.arrow}"
  }
}

// There's no line number if the text ended too soon.
pub data ParseError { line: Int?, message: Text }

pub ParseError is Shown {
  fn text(self) -> Text {
    if @line is some(line) { "line {line}: {@message}" } else { "at the end: {@message}" }
  }
}

// Reads a plan, without verifying it.
pub fn parse(text: Str) -> Plan {
  claim never panics

  var parser = Parser { lines: text.trim_prefix("\u{feff}").lines() }
  parser.advance()
  book = parser.book()
  var signatures = List<Signature>()
  while not parser.words.is_empty() { signatures.push(parser.signature(signatures.size + 1)) }
  Plan { book, signatures }
}

// `words` are those of the current line, and there are none at the end of the text.
type Parser {
  lines: List<Str>,
  line_number: Size = 0,
  words: List<Str> = [],
  sheets_read: Size = 0,
}

// Each sheet takes at least a line, so their count can't overflow.
spec fn Parser.can_count_sheet(self) -> Bool { @words.is_empty() or @sheets_read < @line_number }

// Moves to the next line that has more than a comment.
fn Parser.advance(edit self) {
  claim @words.is_empty() or @line_number > old @line_number

  @words.clear()
  while @words.is_empty() and @line_number < @lines.size {
    (content, _) = @lines[@line_number].cut('#')
    @words = content.words().list()
    @line_number += 1
  }
}

fn Parser.error(self, message: Str) -> ParseError {
  ParseError { line: if @words.is_empty() { none } else { @line_number }, message }
}

// Returns the rest of the line, if it starts with these words.
fn Parser.after(self, heading: Str) -> Text? { @words.join(" ").strip_prefix("{heading} ") }

fn Parser.book(edit self) -> Book {
  no_count = @error("expected pages and their number, such as pages 96")
  digits = @after("pages") else fail no_count
  page_count = parse_count(digits) else fail no_count
  @advance()

  places =
    @after("blanks") else fail @error("expected blanks and their places, such as blanks back")
  book = Book(page_count, books.parse_allowances(places)) catch e { fail @error("{e}") }
  @advance()
  book
}

// A binder gathers signatures and sheets by their numbers, while the check takes them as they're
// listed. So the numbers have to run in order, or the two would make different books.
fn Parser.signature(edit self, number: Int) -> Signature {
  proved require @can_count_sheet()
  claim if succeeds { @can_count_sheet() }

  heading = "signature {number}"
  folds = @after(heading) else fail @error("expected {heading}, with its size and folds")
  scheme = Scheme.parse(folds) catch e { fail @error("{e}") }
  @advance()

  var sheets = List<Sheet>()
  while @words is [first, ..] and first != "signature" {
    invariant @can_count_sheet()

    @sheets_read += 1
    front = @grid(:front)
    sheets.push(Sheet { front, back: @grid(:back) })
  }

  Signature { scheme, sheets }
}

fn Parser.grid(edit self, side: Side) -> Grid {
  claim if succeeds { @words.is_empty() or @line_number > old @line_number }

  heading = "sheet {@sheets_read} {side.name}"
  if @words.join(" ") != heading { fail @error("expected {heading}") }
  @advance()

  var rows: Grid = []
  while @words is [first, ..] and first != "signature" and first != "sheet" {
    rows.push(@words.map(word => {
      parse_slot(word) else fail @error("expected blank, or a page and one of ^ > v <, such as 12v")
    }))

    @advance()
  }

  rows
}

fn parse_slot(word: Str) -> Slot? {
  if word == "blank" { return :blank }
  for rotation in Rotation.all {
    if word.strip_suffix(rotation.arrow) is some(digits) {
      return :page(try parse_count(digits), rotation)
    }
  }

  none
}
