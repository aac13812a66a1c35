// Tests of `impose plan`.
import server/scenarios { CommandResult, run_command }
import ../books
import ../main { with_tool }
import ../plan_text
import ../samples { any_schemes, any_sequence, any_strict_book, blanks_that_fit }
import ./expected { failure, warning, warning_for }
import ./saved_plans { mixed_plan }

// Checks all that a request prints, apart from the two comments that begin every plan.
fn expect_plan(request: Str, sheets: Str, stderr: Str = "") {
  comments = mixed_plan.lines()[..2].join("\n")
  expect run_command("plan {request}") == CommandResult { stdout: "{comments}\n{sheets}", stderr }
}

test "two signatures of a middle size win over a thick one and two thin ones" with scenarios {
  with_tool(() => {
    expect_plan(
      "23 -s 16=right,top,left -s 12=top:1,bottom-under,left -s 4=left",
      """
        pages 23
        blanks back

        signature 1 12=top:1,bottom-under,left
        sheet 1 front
             7v     6v
            10^     3^
            11v     2v
        sheet 1 back
             5v     8v
             4^     9^
             1v    12v

        signature 2 12=top:1,bottom-under,left
        sheet 2 front
            19v    18v
            22^    15^
            23v    14v
        sheet 2 back
            17v    20v
            16^    21^
            13v  blank

        """,
    )
  })
}

test "the list follows nested sheets, and then a sideways one" with scenarios {
  with_tool(() => {
    stdout = """
       page  signature  sheet  side   row  column  rotation
          1          1      1  front    1       2         0
          2          1      1  back     1       1         0
          3          1      2  front    1       2         0
          4          1      2  back     1       1         0
          5          1      2  back     1       2         0
          6          1      2  front    1       1         0
          7          1      1  back     1       2         0
          8          1      1  front    1       1         0
          9          2      3  front    1       1       270
         10          2      3  back     1       1        90
         11          2      3  back     2       1        90
      blank          2      3  front    2       1         -

      """

    expect run_command("plan 11 -s 8=left -s 4=top --list") == CommandResult { stdout }
  })
}

test "the binder's sequence and blank places are followed" with scenarios {
  with_tool(() => {
    plan = run_command("plan 10 -s 8=top,left -s 4=left --sequence 4,8 --blanks front").stdout
    expect plan.contains("signature 1 4=left\nsheet 1 front\n     2^  blank\n")
  })
}

test "page 1 stays on the right when the back is listed first and could fill up" with scenarios {
  with_tool(() => {
    expect_plan(
      "13 -s 16=right,top,left --blanks back:2,front:2",
      """
        pages 13
        blanks back:2,front:2

        signature 1 16=right,top,left
        sheet 1 front
             3v    10v     7v     6v
             2^    11^  blank  blank
        sheet 1 back
             5v     8v     9v     4v
          blank    13^    12^     1^

        """,
    )

    expect run_command("plan 13 -s 16=right,top,left --blanks back:1,front:1")
      == failure(2, "the signatures leave 3 blanks, but the book allows 2")
  })
}

test "the place that's listed first gets as many blanks as the pages' sides allow" with scenarios {
  with_tool(() => {
    expect_plan(
      "5 -s 8=top,left -s 4=left --sequence 4,8 --blanks back:4,after-2:2,front",
      """
        pages 5
        blanks back:4,after-2:2,front

        signature 1 4=left
        sheet 1 front
             2^  blank
        sheet 1 back
          blank     1^

        signature 2 8=top,left
        sheet 2 front
             5v     4v
          blank  blank
        sheet 2 back
             3v  blank
          blank  blank

        """,
    )

    expect_plan(
      "5 -s 12=left --blanks back,front",
      """
        pages 5
        blanks back,front

        signature 1 12=left
        sheet 1 front
          blank     1^
        sheet 1 back
             2^  blank
        sheet 2 front
          blank     3^
        sheet 2 back
             4^  blank
        sheet 3 front
          blank     5^
        sheet 3 back
          blank  blank

        """,
    )
  })
}

test "a page that has to be on the wrong side comes as late as it can, with a warning"
    with scenarios {
  with_tool(() => {
    expect_plan(
      "13 -s 16=right,top,left --blanks after-12:2,front:2",
      """
        pages 13
        blanks after-12:2,front:2

        signature 1 16=right,top,left
        sheet 1 front
             3v    10v     7v     6v
             2^    11^    13^  blank
        sheet 1 back
             5v     8v     9v     4v
          blank  blank    12^     1^

        """,
      warning(13, "left"),
    )

    expect_plan(
      "3 -s 4=left --blanks front",
      """
        pages 3
        blanks front

        signature 1 4=left
        sheet 1 front
             3^  blank
        sheet 1 back
             1^     2^

        """,
      warning(1, "left"),
    )

    expect_plan(
      "6 -s 8=top,left --blanks front:1,after-3:1,back:1",
      """
        pages 6
        blanks front:1,after-3:1,back:1

        signature 1 8=top,left
        sheet 1 front
             4v  blank
          blank     1^
        sheet 1 back
             3v     5v
             2^     6^

        """,
      warning(4, "right"),
    )
  })
}

test "a request that can't be met prints no plan" with scenarios {
  with_tool(() => {
    expect run_command("plan 0 -s 4=left").exit_code == 2
    expect run_command("plan 5")
      == failure(2, "at least one signature size is needed, with its folds")
    expect run_command("plan 5 -s 4=top,left")
      == failure(2, "--signature 4=top,left: these folds make a sheet of more than 4 pages")
    expect run_command("plan 5 -s 4=left --blanks none")
      == failure(2, "the signatures leave 3 blanks, but the book allows 0")
    expect run_command("plan 5 -s 4=left --blanks after-6")
      == failure(2, "--blanks: blanks can't go after-6, as the book has no such page")
    expect run_command("plan 5 -s 4=left --sequence 4,x")
      == failure(2, "--sequence: expected sizes, such as 16,8,16")
    expect run_command("plan 5 -s 4=left --sequence 4")
      == failure(2, "the signatures hold 4 pages, but the book has 5")
    expect run_command("plan 5 -s 4=left --sequence 8")
      == failure(2, "no folds are given for size 8")
    expect run_command("plan 5 -s 4=left -s 4=top")
      == failure(2, "the folds for size 4 are given more than once")
  })
}

test "a second list of places or sizes doesn't silently replace the first" with scenarios {
  with_tool(() => {
    expect run_command("plan 2 -s 4=left --blanks front:2 --blanks back")
      == failure(2, "--blanks was given twice (see --help)")
    expect run_command("plan 8 -s 4=left -s 8=top,left --sequence 4 --sequence 8")
      == failure(2, "--sequence was given twice (see --help)")
  })
}

// The planner's claims begin after the options are read, so this follows a request all the way.
test "any request gets just the book that it asks for, or is refused" (_seed: u64) with scenarios {
  book = any_strict_book()
  offered = any_schemes()
  sequence = any_sequence(book, offered)
  spare = sequence.sum(scheme => scheme.size) - book.page_count
  places = books.format_allowances(book.allowances)
  schemes = offered.map(scheme => "-s {scheme}").join(" ")
  sizes = sequence.map(scheme => "{scheme.size}").join(",")
  with_tool(() => {
    request = "plan {book.page_count} {schemes} --blanks {places} --sequence {sizes}"
    planned = run_command(request)
    if blanks_that_fit(book, spare) < spare {
      expect planned.exit_code == 2 and planned.stdout == ""
      expect not planned.stderr.contains("warning")
      return
    }

    plan = plan_text.parse(planned.stdout)
    expect plan.book == book and plan.signatures.map(signature => signature.scheme) == sequence

    stderr = warning_for(plan)
    listed = run_command("{request} --list")
    expect (planned.exit_code, planned.stderr) == (0, stderr)
    expect (listed.exit_code, listed.stderr) == (0, stderr)
    expect run_command("check - --list", input: planned.stdout) == listed

    pages = book.page_count.with_noun("page", "pages")
    blanks = spare.with_noun("blank", "blanks")
    signatures = sequence.size.with_noun("signature", "signatures")
    expect run_command("check -", input: planned.stdout) == CommandResult {
      stdout: "ok: {pages} in order and upright, {blanks} (allowed: {places}), {signatures}\n",
      stderr,
    }
  })
}
