// Plans as a binder would have saved them.

pub const folio_plan = """
  pages 4
  blanks back

  signature 1 4=left
  sheet 1 front
       4^     1^
  sheet 1 back
       2^     3^

  """

pub const sideways_folio_plan = """
  pages 4
  blanks back

  signature 1 4=top
  sheet 1 front
       1<
       4<
  sheet 1 back
       2>
       3>

  """

pub const quarto_plan = """
  pages 7
  blanks back

  signature 1 8=top,left
  sheet 1 front
       5v     4v
    blank     1^
  sheet 1 back
       3v     6v
       2^     7^

  """

pub const folio_and_quarto_plan = """
  pages 12
  blanks back

  signature 1 4=left
  sheet 1 front
       4^     1^
  sheet 1 back
       2^     3^

  signature 2 8=top,left
  sheet 2 front
       9v     8v
      12^     5^
  sheet 2 back
       7v    10v
       6^    11^

  """

pub const mixed_plan = """
  # ^ > v < point to the head of each page. Turn a sheet left to right to see its back.
  # Fold it with its back up. Nest a signature's sheets with the first outermost.
  pages 11
  blanks back

  signature 1 8=top,left
  sheet 1 front
       5v     4v
       8^     1^
  sheet 1 back
       3v     6v
       2^     7^

  signature 2 4=left
  sheet 2 front
    blank     9^
  sheet 2 back
      10^    11^

  """

// Its places would have allowed page 1 on the right.
pub const left_handed_plan = """
  # ^ > v < point to the head of each page. Turn a sheet left to right to see its back.
  # Fold it with its back up. Nest a signature's sheets with the first outermost.
  pages 13
  blanks back:2,front:2

  signature 1 16=right,top,left
  sheet 1 front
       4v    11v     8v     7v
       3^    12^  blank  blank
  sheet 1 back
       6v     9v    10v     5v
       1^  blank    13^     2^

  """
