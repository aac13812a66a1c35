// These tests run the real main on a simulated machine.
import server/scenarios { CommandResult, run_command, start_command, write_file }
import ./command_tests/check { check_edited }
import ./command_tests/expected { failure, warning, warning_for }
import ./command_tests/saved_plans {
  folio_and_quarto_plan, folio_plan, left_handed_plan, mixed_plan, quarto_plan,
}
import ./ruler
import ./samples { any_handmade_plan, any_setup, measured_quarto }

pub fn with_tool(scene: fn()) { scenarios.run(main, autostart: false, scene) }

test "a plan is printed, and passes its check" with scenarios {
  with_tool(() => {
    expect run_command("plan 11 -s 8=top,left -s 4=left") == CommandResult { stdout: mixed_plan }
    write_file("book.plan", mixed_plan)
    expect run_command("check book.plan") == CommandResult {
      stdout: "ok: 11 pages in order and upright, 1 blank (allowed: back), 2 signatures\n",
    }
  })
}

test "a gatefold is refused, in a request or in an edited plan" with scenarios {
  with_tool(() => {
    gatefold = "8=left:1,right:1,left"
    why = "fold 2 makes a leaf that isn't held at the spine, and would fall out when trimmed"
    expect run_command("plan 8 -s {gatefold}") == failure(2, "--signature {gatefold}: {why}")
    expect check_edited("8=top,left", gatefold) == failure(2, "line 6: {why}")
  })
}

test "a new plan and a saved one list the same pages" with scenarios {
  with_tool(() => {
    listed = run_command("plan 11 -s 8=top,left -s 4=left --list")
    expect listed.stdout.lines()[4].words().list() == ["4", "1", "1", "front", "1", "2", "180"]
    expect run_command("check - --list", input: mixed_plan) == listed
  })
}

test "output that nobody is left to read is reported as lost" with scenarios {
  with_tool(() => {
    command = start_command(each("check -", "check - --list", "measure - --page 148x210"))
    command.close_output()
    command.type_text(mixed_plan)
    command.close_input()
    expect command.wait_for_exit(1s) == 3
    expect command.stderr().starts_with("impose: the output is incomplete: ")
  })
}

fn measure(plan: Str, options: Str) -> CommandResult {
  write_file("book.plan", plan)
  run_command("measure book.plan {options}")
}

test "a plan is measured with its trim and creep" with scenarios {
  with_tool(() => {
    expect measure(quarto_plan, "--page 100x150 --trim 4,5,6 --thickness 0.1")
      == CommandResult { stdout: measured_quarto }
  })
}

test "the default trim is 3, and the paper may fit exactly" with scenarios {
  with_tool(() => {
    stdout = """
      book width 148 height 210
      sheet 1 front left 0 top 0 width 302 height 216
      crease left 151
      page 4 left 3 top 3 rotation 0
      page 1 left 151 top 3 rotation 0
      sheet 1 back left 0 top 0 width 302 height 216
      crease left 151
      page 2 left 3 top 3 rotation 0
      page 3 left 151 top 3 rotation 0

      """

    expect run_command("measure - --page 148x210 --paper 302x216", input: folio_plan)
      == CommandResult { stdout }
  })
}

test "thick and thin signatures share one creep, and are centred on the paper" with scenarios {
  with_tool(() => {
    plan = """
      pages 19
      blanks back

      signature 1 16=right,top,left
      sheet 1 front
           5v    12v     9v     8v
           4^    13^    16^     1^
      sheet 1 back
           7v    10v    11v     6v
           2^    15^    14^     3^

      signature 2 4=left
      sheet 2 front
        blank    17^
      sheet 2 back
          18^    19^

      """

    stdout = """
      book width 148.315 height 210
      sheet 1 front left 13.37 top 5.0005 width 613.26 height 440
      crease left 166.685
      crease left 320
      crease left 473.315
      crease top 225.0005
      page 5 left 18.58 top 11.0005 rotation 180
      page 12 left 166.79 top 11.0005 rotation 180
      page 9 left 325.315 top 11.0005 rotation 180
      page 8 left 473.315 top 11.0005 rotation 180
      page 4 left 18.475 top 229.0005 rotation 0
      page 13 left 166.895 top 229.0005 rotation 0
      page 16 left 325 top 229.0005 rotation 0
      page 1 left 473.63 top 229.0005 rotation 0
      sheet 1 back left 13.37 top 5.0005 width 613.26 height 440
      crease left 166.685
      crease left 320
      crease left 473.315
      crease top 225.0005
      page 7 left 18.685 top 11.0005 rotation 180
      page 10 left 166.685 top 11.0005 rotation 180
      page 11 left 325.21 top 11.0005 rotation 180
      page 6 left 473.42 top 11.0005 rotation 180
      page 2 left 18.37 top 229.0005 rotation 0
      page 15 left 167 top 229.0005 rotation 0
      page 14 left 325.105 top 229.0005 rotation 0
      page 3 left 473.525 top 229.0005 rotation 0
      sheet 2 front left 166.685 top 115.0005 width 306.63 height 220
      crease left 320
      blank left 171.685 top 119.0005
      page 17 left 320.315 top 119.0005 rotation 0
      sheet 2 back left 166.685 top 115.0005 width 306.63 height 220
      crease left 320
      page 18 left 171.685 top 119.0005 rotation 0
      page 19 left 320.315 top 119.0005 rotation 0

      """

    expect measure(plan, "--page 148x210 --trim 4,5,6 --thickness 0.105 --paper 640x450.001")
      == CommandResult { stdout }
  })
}

test "an edited plan is measured by its own folds, even sideways" with scenarios {
  with_tool(() => {
    plan = """
      pages 24
      blanks back

      signature 1 12=top:1,bottom,left
      sheet 1 front
           9v     4v
          12^     1^
           7v     6v
      sheet 1 back
           3v    10v
           2^    11^
           5v     8v

      signature 2 12=left:1,right,top
      sheet 2 front
          18>    13<    16>
          19>    24<    21>
      sheet 2 back
          15<    14>    17<
          22<    23>    20<

      """

    stdout = """
      book width 90.5 height 120.5
      sheet 1 front left 0 top 0 width 181 height 388.5
      crease left 90.5
      crease top 129.5
      crease top 259
      page 9 left 0.25 top 7 rotation 180
      page 4 left 90.75 top 7 rotation 180
      page 12 left 0 top 131.5 rotation 0
      page 1 left 91 top 131.5 rotation 0
      page 7 left 0.5 top 266 rotation 180
      page 6 left 90.5 top 266 rotation 180
      sheet 1 back left 0 top 0 width 181 height 388.5
      crease left 90.5
      crease top 129.5
      crease top 259
      page 3 left 0.25 top 7 rotation 180
      page 10 left 90.75 top 7 rotation 180
      page 2 left 0 top 131.5 rotation 0
      page 11 left 91 top 131.5 rotation 0
      page 5 left 0.5 top 266 rotation 180
      page 8 left 90.5 top 266 rotation 180
      sheet 2 front left 0 top 0 width 388.5 height 181
      crease left 129.5
      crease left 259
      crease top 90.5
      page 18 left 7 top 0.5 rotation 90
      page 13 left 131.5 top 0 rotation 270
      page 16 left 266 top 0.25 rotation 90
      page 19 left 7 top 90.5 rotation 90
      page 24 left 131.5 top 91 rotation 270
      page 21 left 266 top 90.75 rotation 90
      sheet 2 back left 0 top 0 width 388.5 height 181
      crease left 129.5
      crease left 259
      crease top 90.5
      page 15 left 2 top 0.25 rotation 270
      page 14 left 136.5 top 0 rotation 90
      page 17 left 261 top 0.5 rotation 270
      page 22 left 2 top 90.75 rotation 270
      page 23 left 136.5 top 91 rotation 90
      page 20 left 261 top 90.5 rotation 270

      """

    expect measure(plan, "--page 90x120.5 --trim 2,0,7 --thickness 0.25")
      == CommandResult { stdout }
  })
}

test "a page on the wrong side is measured by its face, with a warning" with scenarios {
  with_tool(() => {
    plan = """
      pages 7
      blanks front

      signature 1 8=left
      sheet 1 front
           7^  blank
      sheet 1 back
           1^     6^
      sheet 2 front
           5^     2^
      sheet 2 back
           3^     4^

      """

    stdout = """
      book width 100.5 height 150
      sheet 1 front left 0 top 0 width 221 height 170
      crease left 110.5
      page 7 left 10 top 10 rotation 0
      blank left 111 top 10
      sheet 1 back left 0 top 0 width 221 height 170
      crease left 110.5
      page 1 left 10 top 10 rotation 0
      page 6 left 111 top 10 rotation 0
      sheet 2 front left 0 top 0 width 221 height 170
      crease left 110.5
      page 5 left 10.5 top 10 rotation 0
      page 2 left 110.5 top 10 rotation 0
      sheet 2 back left 0 top 0 width 221 height 170
      crease left 110.5
      page 3 left 10.5 top 10 rotation 0
      page 4 left 110.5 top 10 rotation 0

      """

    expect measure(plan, "--page 100x150 --trim 10 --thickness 0.50")
      == CommandResult { stdout, stderr: warning(1, "left") }
  })
}

test "nothing is printed if a sheet doesn't fit the paper" with scenarios {
  with_tool(() => {
    expect measure(folio_and_quarto_plan, "--page 103x150 --paper 320x220")
      == failure(2, "sheet 2 needs 212x312, but the paper is 320x220")
  })
}

test "the warning about sides follows a sheet that doesn't fit" with scenarios {
  with_tool(() => {
    too_small = "impose: sheet 1 needs 412x312, but the paper is 411.5x312\n"
    expect measure(left_handed_plan, "--page 100x150 --paper 0411.50x312")
      == CommandResult { exit_code: 2, stderr: too_small + warning(1, "left") }
  })
}

test "a plan that doesn't pass its check isn't measured" with scenarios {
  with_tool(() => {
    expect measure(quarto_plan.replace("4v", "4^"), "--page 100x150")
      == failure(1, "rejected: sheet 1 front, row 1, column 2: page 4 comes out upside down")

    plan = left_handed_plan.replace("13^", each("13v", "", "13"))
    expect measure(plan, "--page 100x150 --paper 1x1") == run_command("check book.plan")
    expect run_command("measure x --page 100x150") == run_command("check x")
  })
}

test "a bad length is refused by its option's name, before the plan is read" with scenarios {
  size = "a width and height above 0, such as 148x210"
  (options, name, expected) = each(
    ("--page 148x210 --thickness 0.1005", "--thickness", "a length, such as 0.1"),
    ("--page 148x210 --thickness -1", "--thickness", "a length, such as 0.1"),
    ("--page 148x210 --trim 4,5", "--trim", "one length or three, such as 4,5,6"),
    ("--page 148x210 --paper 640x0", "--paper", size),
    ("--page 148x210 --paper=", "--paper", size),
    ("--page 10000.001x210", "--page", size),
  )

  with_tool(() => {
    expect measure(each(folio_plan, "not a plan"), options) == failure(
      2,
      "{name}: expected {expected} (millimetres up to 10000, with up to three decimals)",
    )
  })
}

test "the page's size is required, and no length can be given twice" with scenarios {
  with_tool(() => {
    expect measure(folio_plan, "--trim 3") == failure(2, "--page is needed (see --help)")

    (name, value) =
      each(("--page", "1x1"), ("--trim", "3"), ("--thickness", "0"), ("--paper", "9x9"))
    expect measure(folio_plan, "--page 1x1 --trim 3 --thickness 0 --paper 9x9 {name} {value}")
      == failure(2, "{name} was given twice (see --help)")
  })
}

test "an octavo leaves room for the grippers at the bottom" with scenarios {
  with_tool(() => {
    plan = """
      pages 16
      blanks back

      signature 1 16=right,top,left
      sheet 1 front
           5v    12v     9v     8v
           4^    13^    16^     1^
      sheet 1 back
           7v    10v    11v     6v
           2^    15^    14^     3^

      """

    stdout = """
      book width 148 height 210
      sheet 1 front left 18 top 3 width 604 height 432
      crease left 169
      crease left 320
      crease left 471
      crease top 219
      page 5 left 21 top 6 rotation 180
      page 12 left 169 top 6 rotation 180
      page 9 left 323 top 6 rotation 180
      page 8 left 471 top 6 rotation 180
      page 4 left 21 top 222 rotation 0
      page 13 left 169 top 222 rotation 0
      page 16 left 323 top 222 rotation 0
      page 1 left 471 top 222 rotation 0
      sheet 1 back left 18 top 3 width 604 height 432
      crease left 169
      crease left 320
      crease left 471
      crease top 219
      page 7 left 21 top 6 rotation 180
      page 10 left 169 top 6 rotation 180
      page 11 left 323 top 6 rotation 180
      page 6 left 471 top 6 rotation 180
      page 2 left 21 top 222 rotation 0
      page 15 left 169 top 222 rotation 0
      page 14 left 323 top 222 rotation 0
      page 3 left 471 top 222 rotation 0

      """

    expect measure(plan, "--page 148x210 --paper 640x450 --grip bottom:15")
      == CommandResult { stdout }
  })
}

test "large and small sheets lie as far from the gripped edge, and may just fit" with scenarios {
  with_tool(() => {
    stdout = """
      book width 100.1 height 150
      sheet 1 front left 7.4 top 12.5 width 210.2 height 320
      crease left 112.5
      crease top 172.5
      page 5 left 12.5 top 18.5 rotation 180
      page 4 left 112.5 top 18.5 rotation 180
      page 8 left 12.4 top 176.5 rotation 0
      page 1 left 112.6 top 176.5 rotation 0
      sheet 1 back left 7.4 top 12.5 width 210.2 height 320
      crease left 112.5
      crease top 172.5
      page 3 left 12.5 top 18.5 rotation 180
      page 6 left 112.5 top 18.5 rotation 180
      page 2 left 12.4 top 176.5 rotation 0
      page 7 left 112.6 top 176.5 rotation 0
      sheet 2 front left 7.4 top 12.5 width 210.2 height 160
      crease left 112.5
      blank left 12.4 top 16.5
      page 9 left 112.6 top 16.5 rotation 0
      sheet 2 back left 7.4 top 12.5 width 210.2 height 160
      crease left 112.5
      page 10 left 12.4 top 16.5 rotation 0
      page 11 left 112.6 top 16.5 rotation 0

      """

    expect measure(
      mixed_plan,
      "--page 100x150 --trim 4,5,6 --thickness 0.1 --paper 225x332.5 --grip top:12.5",
    ) == CommandResult { stdout }
  })
}

test "a grip of 0 puts the sheet at the paper's edge, even with sideways pages" with scenarios {
  with_tool(() => {
    plan = """
      pages 4
      blanks back

      signature 1 4=top
      sheet 1 front
           1<
           4<
      sheet 1 back
           2>
           3>

      """

    stdout = """
      book width 100 height 150
      sheet 1 front left 22 top 44 width 156 height 206
      crease top 147
      page 1 left 25 top 47 rotation 270
      page 4 left 25 top 147 rotation 270
      sheet 1 back left 22 top 44 width 156 height 206
      crease top 147
      page 2 left 25 top 47 rotation 90
      page 3 left 25 top 147 rotation 90

      """

    expect run_command("measure - --page 100x150 --paper 200x250 --grip bottom:0", input: plan)
      == CommandResult { stdout }
  })
}

test "a strip on the front's left is on the back's right" with scenarios {
  with_tool(() => {
    stdout = """
      book width 100 height 150
      sheet 1 front left 10 top 22 width 206 height 156
      crease left 113
      page 4 left 13 top 25 rotation 0
      page 1 left 113 top 25 rotation 0
      sheet 1 back left 84 top 22 width 206 height 156
      crease left 187
      page 2 left 87 top 25 rotation 0
      page 3 left 187 top 25 rotation 0

      """

    expect measure(folio_plan, "--page 100x150 --paper 300x200 --grip left:10")
      == CommandResult { stdout }
  })
}

test "the strip counts in what a sheet needs" with scenarios {
  with_tool(() => {
    expect measure(folio_and_quarto_plan, "--page 102x150 --paper 220x326.999 --grip top:15")
      == failure(2, "sheet 2 needs 210x327, but the paper is 220x326.999")
    expect measure(folio_plan, "--page 100x150 --paper 215x200 --grip right:10")
      == failure(2, "sheet 1 needs 216x156, but the paper is 215x200")

    too_small = "impose: sheet 1 needs 412x10312, but the paper is 412x312\n"
    expect measure(left_handed_plan, "--page 100x150 --paper 412x312 --grip bottom:10000")
      == CommandResult { exit_code: 2, stderr: too_small + warning(1, "left") }
  })
}

test "a grip that's malformed, repeated or has no paper is refused first" with scenarios {
  malformed = "--grip: expected top, bottom, left or right and a length, such as bottom:15"
    + " (millimetres up to 10000, with up to three decimals)"
  (options, message) = each(
    ("--grip top:10", "--grip needs --paper"),
    ("--paper 300x200 --grip head:10", malformed),
    ("--paper 300x200 --grip top", malformed),
    ("--paper 300x200 --grip=", malformed),
    ("--paper 300x200 --grip top:10 --grip left:10", "--grip was given twice (see --help)"),
  )

  with_tool(() => {
    plan = each(folio_plan, folio_plan.replace("1^", "1v"), "not a plan")
    expect measure(plan, "--page 100x150 {options}") == failure(2, message)
  })
}

test "any plan is measured as it would be by hand" (_seed: u64) with scenarios {
  plan = any_handmade_plan()
  setup = any_setup()
  Setup { page, trim, thickness, .. } = setup
  var options = "--page {page.width}x{page.height} --thickness {thickness}"
  options.add(" --trim {trim.head},{trim.fore_edge},{trim.foot}")
  if setup.paper is some(stock) { options.add(" --paper {stock.width}x{stock.height}") }
  if setup.grip is some(grip) { options.add(" --grip {grip.edge.name}:{grip.length}") }

  var expected = CommandResult { stdout: ruler.measure(plan, setup) } catch e {
    failure(2, e.message)
  }

  expected.stderr += warning_for(plan)
  with_tool(() => { expect measure(plan_text.write(plan), options) == expected })
}
