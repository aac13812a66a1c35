// Tests of `impose measure` with `--paper`, and then with `--grip` too.
import server/scenarios { CommandResult, run_command }
import ../main { with_tool }
import ./expected { failure, warning }
import ./measure { run_measure }
import ./saved_plans {
  folio_and_quarto_plan, folio_plan, left_handed_plan, mixed_plan, sideways_folio_plan,
}

test "the default trim is 3, and the paper may fit exactly" with scenarios {
  with_tool(() => {
    stdout = """
      book width 148 height 210
      sheet 1 front left 0 top 0 width 302 height 216
      crease left 151
      page 4 left 3 top 3 rotation 0
      page 1 left 151 top 3 rotation 0
      sheet 1 back left 0 top 0 width 302 height 216
      crease left 151
      page 2 left 3 top 3 rotation 0
      page 3 left 151 top 3 rotation 0

      """

    expect run_command("measure - --page 148x210 --paper 302x216", input: folio_plan)
      == CommandResult { stdout }
  })
}

test "thick and thin signatures share one creep, and are centred on the paper" with scenarios {
  with_tool(() => {
    plan = """
      pages 19
      blanks back

      signature 1 16=right,top,left
      sheet 1 front
           5v    12v     9v     8v
           4^    13^    16^     1^
      sheet 1 back
           7v    10v    11v     6v
           2^    15^    14^     3^

      signature 2 4=left
      sheet 2 front
        blank    17^
      sheet 2 back
          18^    19^

      """

    stdout = """
      book width 148.315 height 210
      sheet 1 front left 13.37 top 5.0005 width 613.26 height 440
      crease left 166.685
      crease left 320
      crease left 473.315
      crease top 225.0005
      page 5 left 18.58 top 11.0005 rotation 180
      page 12 left 166.79 top 11.0005 rotation 180
      page 9 left 325.315 top 11.0005 rotation 180
      page 8 left 473.315 top 11.0005 rotation 180
      page 4 left 18.475 top 229.0005 rotation 0
      page 13 left 166.895 top 229.0005 rotation 0
      page 16 left 325 top 229.0005 rotation 0
      page 1 left 473.63 top 229.0005 rotation 0
      sheet 1 back left 13.37 top 5.0005 width 613.26 height 440
      crease left 166.685
      crease left 320
      crease left 473.315
      crease top 225.0005
      page 7 left 18.685 top 11.0005 rotation 180
      page 10 left 166.685 top 11.0005 rotation 180
      page 11 left 325.21 top 11.0005 rotation 180
      page 6 left 473.42 top 11.0005 rotation 180
      page 2 left 18.37 top 229.0005 rotation 0
      page 15 left 167 top 229.0005 rotation 0
      page 14 left 325.105 top 229.0005 rotation 0
      page 3 left 473.525 top 229.0005 rotation 0
      sheet 2 front left 166.685 top 115.0005 width 306.63 height 220
      crease left 320
      blank left 171.685 top 119.0005
      page 17 left 320.315 top 119.0005 rotation 0
      sheet 2 back left 166.685 top 115.0005 width 306.63 height 220
      crease left 320
      page 18 left 171.685 top 119.0005 rotation 0
      page 19 left 320.315 top 119.0005 rotation 0

      """

    expect run_measure(plan, "--page 148x210 --trim 4,5,6 --thickness 0.105 --paper 640x450.001")
      == CommandResult { stdout }
  })
}

test "nothing is printed if a sheet doesn't fit the paper" with scenarios {
  with_tool(() => {
    expect run_measure(folio_and_quarto_plan, "--page 103x150 --paper 320x220")
      == failure(2, "sheet 2 needs 212x312, but the paper is 320x220")
  })
}

test "the warning about sides follows a sheet that doesn't fit" with scenarios {
  with_tool(() => {
    too_small = "impose: sheet 1 needs 412x312, but the paper is 411.5x312\n"
    expect run_measure(left_handed_plan, "--page 100x150 --paper 0411.50x312")
      == CommandResult { exit_code: 2, stderr: too_small + warning(1, "left") }
  })
}

test "a sheet that's too wide by the least length is refused, with its warning" with scenarios {
  with_tool(() => {
    plan = """
      pages 3
      blanks after-1

      signature 1 4=left
      sheet 1 front
           3^     1^
      sheet 1 back
        blank     2^

      """

    too_small = "impose: sheet 1 needs 206x156, but the paper is 205.999x156\n"
    expect run_measure(plan, "--page 100x150 --paper 205.999x156")
      == CommandResult { exit_code: 2, stderr: too_small + warning(2, "right") }
  })
}

test "an octavo leaves room for the grippers at the bottom" with scenarios {
  with_tool(() => {
    plan = """
      pages 16
      blanks back

      signature 1 16=right,top,left
      sheet 1 front
           5v    12v     9v     8v
           4^    13^    16^     1^
      sheet 1 back
           7v    10v    11v     6v
           2^    15^    14^     3^

      """

    stdout = """
      book width 148 height 210
      sheet 1 front left 18 top 3 width 604 height 432
      crease left 169
      crease left 320
      crease left 471
      crease top 219
      page 5 left 21 top 6 rotation 180
      page 12 left 169 top 6 rotation 180
      page 9 left 323 top 6 rotation 180
      page 8 left 471 top 6 rotation 180
      page 4 left 21 top 222 rotation 0
      page 13 left 169 top 222 rotation 0
      page 16 left 323 top 222 rotation 0
      page 1 left 471 top 222 rotation 0
      sheet 1 back left 18 top 3 width 604 height 432
      crease left 169
      crease left 320
      crease left 471
      crease top 219
      page 7 left 21 top 6 rotation 180
      page 10 left 169 top 6 rotation 180
      page 11 left 323 top 6 rotation 180
      page 6 left 471 top 6 rotation 180
      page 2 left 21 top 222 rotation 0
      page 15 left 169 top 222 rotation 0
      page 14 left 323 top 222 rotation 0
      page 3 left 471 top 222 rotation 0

      """

    expect run_measure(plan, "--page 148x210 --paper 640x450 --grip bottom:15")
      == CommandResult { stdout }
  })
}

test "large and small sheets lie as far from the gripped edge, and may just fit" with scenarios {
  with_tool(() => {
    stdout = """
      book width 100.1 height 150
      sheet 1 front left 7.4 top 12.5 width 210.2 height 320
      crease left 112.5
      crease top 172.5
      page 5 left 12.5 top 18.5 rotation 180
      page 4 left 112.5 top 18.5 rotation 180
      page 8 left 12.4 top 176.5 rotation 0
      page 1 left 112.6 top 176.5 rotation 0
      sheet 1 back left 7.4 top 12.5 width 210.2 height 320
      crease left 112.5
      crease top 172.5
      page 3 left 12.5 top 18.5 rotation 180
      page 6 left 112.5 top 18.5 rotation 180
      page 2 left 12.4 top 176.5 rotation 0
      page 7 left 112.6 top 176.5 rotation 0
      sheet 2 front left 7.4 top 12.5 width 210.2 height 160
      crease left 112.5
      blank left 12.4 top 16.5
      page 9 left 112.6 top 16.5 rotation 0
      sheet 2 back left 7.4 top 12.5 width 210.2 height 160
      crease left 112.5
      page 10 left 12.4 top 16.5 rotation 0
      page 11 left 112.6 top 16.5 rotation 0

      """

    expect run_measure(
      mixed_plan,
      "--page 100x150 --trim 4,5,6 --thickness 0.1 --paper 225x332.5 --grip top:12.5",
    ) == CommandResult { stdout }
  })
}

test "a grip of 0 puts the sheet at the paper's edge, even with sideways pages" with scenarios {
  with_tool(() => {
    stdout = """
      book width 100 height 150
      sheet 1 front left 22 top 44 width 156 height 206
      crease top 147
      page 1 left 25 top 47 rotation 270
      page 4 left 25 top 147 rotation 270
      sheet 1 back left 22 top 44 width 156 height 206
      crease top 147
      page 2 left 25 top 47 rotation 90
      page 3 left 25 top 147 rotation 90

      """

    expect run_command(
      "measure - --page 100x150 --paper 200x250 --grip bottom:0",
      input: sideways_folio_plan,
    ) == CommandResult { stdout }
  })
}

test "a strip on the front's left is on the back's right" with scenarios {
  with_tool(() => {
    stdout = """
      book width 100 height 150
      sheet 1 front left 10 top 22 width 206 height 156
      crease left 113
      page 4 left 13 top 25 rotation 0
      page 1 left 113 top 25 rotation 0
      sheet 1 back left 84 top 22 width 206 height 156
      crease left 187
      page 2 left 87 top 25 rotation 0
      page 3 left 187 top 25 rotation 0

      """

    expect run_measure(folio_plan, "--page 100x150 --paper 300x200 --grip left:10")
      == CommandResult { stdout }
  })
}

test "a strip on the left moves every sheet, with its trim and creep" with scenarios {
  with_tool(() => {
    stdout = """
      book width 100.1 height 150
      sheet 1 front left 12 top 5 width 210.2 height 320
      crease left 117.1
      crease top 165
      page 5 left 17.1 top 11 rotation 180
      page 4 left 117.1 top 11 rotation 180
      page 8 left 17 top 169 rotation 0
      page 1 left 117.2 top 169 rotation 0
      sheet 1 back left 17.8 top 5 width 210.2 height 320
      crease left 122.9
      crease top 165
      page 3 left 22.9 top 11 rotation 180
      page 6 left 122.9 top 11 rotation 180
      page 2 left 22.8 top 169 rotation 0
      page 7 left 123 top 169 rotation 0
      sheet 2 front left 12 top 85 width 210.2 height 160
      crease left 117.1
      blank left 17 top 89
      page 9 left 117.2 top 89 rotation 0
      sheet 2 back left 17.8 top 85 width 210.2 height 160
      crease left 122.9
      page 10 left 22.8 top 89 rotation 0
      page 11 left 123 top 89 rotation 0

      """

    options = "--page 100x150 --trim 4,5,6 --thickness 0.1 --paper 240x330 --grip left:12"
    expect run_measure(mixed_plan, options) == CommandResult { stdout }
  })
}

test "a strip on the right may leave sideways pages just enough room" with scenarios {
  with_tool(() => {
    stdout = """
      book width 100 height 150
      sheet 1 front left 0 top 2 width 156 height 206
      crease top 105
      page 1 left 2 top 5 rotation 270
      page 4 left 2 top 105 rotation 270
      sheet 1 back left 10.5 top 2 width 156 height 206
      crease top 105
      page 2 left 14.5 top 5 rotation 90
      page 3 left 14.5 top 105 rotation 90

      """

    options = "--page 100x150 --trim 2,3,4 --paper 166.5x210 --grip right:10.5"
    expect run_command("measure - {options}", input: sideways_folio_plan)
      == CommandResult { stdout }
  })
}

test "the strip counts in what a sheet needs" with scenarios {
  with_tool(() => {
    expect run_measure(folio_and_quarto_plan, "--page 102x150 --paper 220x326.999 --grip top:15")
      == failure(2, "sheet 2 needs 210x327, but the paper is 220x326.999")
    expect run_measure(folio_plan, "--page 100x150 --paper 215x200 --grip right:10")
      == failure(2, "sheet 1 needs 216x156, but the paper is 215x200")

    too_small = "impose: sheet 1 needs 412x10312, but the paper is 412x312\n"
    expect run_measure(left_handed_plan, "--page 100x150 --paper 412x312 --grip bottom:10000")
      == CommandResult { exit_code: 2, stderr: too_small + warning(1, "left") }
  })
}

test "a grip that's malformed, repeated or has no paper is refused first" with scenarios {
  malformed = "--grip: expected top, bottom, left or right and a length, such as bottom:15"
    + " (millimetres up to 10000, with up to three decimals)"
  (options, message) = each(
    ("--grip top:10", "--grip needs --paper"),
    ("--paper 300x200 --grip head:10", malformed),
    ("--paper 300x200 --grip top", malformed),
    ("--paper 300x200 --grip=", malformed),
    ("--paper 300x200 --grip top:10 --grip left:10", "--grip was given twice (see --help)"),
  )

  with_tool(() => {
    plan = each(folio_plan, folio_plan.replace("1^", "1v"), "not a plan")
    expect run_measure(plan, "--page 100x150 {options}") == failure(2, message)
  })
}
