// Tests of `impose measure`. Those about the paper and the grip are in measure_paper.tests.
import server/scenarios { CommandResult, run_command, write_file }
import ../main { with_tool }
import ../measuring { Setup }
import ../plan_text
import ../ruler
import ../samples { any_handmade_plan, any_setup, measured_quarto }
import ./expected { failure, warning, warning_for }
import ./saved_plans { folio_plan, left_handed_plan, quarto_plan }

pub fn run_measure(plan: Str, options: Str) -> CommandResult {
  write_file("book.plan", plan)
  run_command("measure book.plan {options}")
}

test "a plan is measured with its trim and creep" with scenarios {
  with_tool(() => {
    expect run_measure(quarto_plan, "--page 100x150 --trim 4,5,6 --thickness 0.1")
      == CommandResult { stdout: measured_quarto }
  })
}

test "an edited plan is measured by its own folds, even sideways" with scenarios {
  with_tool(() => {
    plan = """
      pages 24
      blanks back

      signature 1 12=top:1,bottom,left
      sheet 1 front
           9v     4v
          12^     1^
           7v     6v
      sheet 1 back
           3v    10v
           2^    11^
           5v     8v

      signature 2 12=left:1,right,top
      sheet 2 front
          18>    13<    16>
          19>    24<    21>
      sheet 2 back
          15<    14>    17<
          22<    23>    20<

      """

    stdout = """
      book width 90.5 height 120.5
      sheet 1 front left 0 top 0 width 181 height 388.5
      crease left 90.5
      crease top 129.5
      crease top 259
      page 9 left 0.25 top 7 rotation 180
      page 4 left 90.75 top 7 rotation 180
      page 12 left 0 top 131.5 rotation 0
      page 1 left 91 top 131.5 rotation 0
      page 7 left 0.5 top 266 rotation 180
      page 6 left 90.5 top 266 rotation 180
      sheet 1 back left 0 top 0 width 181 height 388.5
      crease left 90.5
      crease top 129.5
      crease top 259
      page 3 left 0.25 top 7 rotation 180
      page 10 left 90.75 top 7 rotation 180
      page 2 left 0 top 131.5 rotation 0
      page 11 left 91 top 131.5 rotation 0
      page 5 left 0.5 top 266 rotation 180
      page 8 left 90.5 top 266 rotation 180
      sheet 2 front left 0 top 0 width 388.5 height 181
      crease left 129.5
      crease left 259
      crease top 90.5
      page 18 left 7 top 0.5 rotation 90
      page 13 left 131.5 top 0 rotation 270
      page 16 left 266 top 0.25 rotation 90
      page 19 left 7 top 90.5 rotation 90
      page 24 left 131.5 top 91 rotation 270
      page 21 left 266 top 90.75 rotation 90
      sheet 2 back left 0 top 0 width 388.5 height 181
      crease left 129.5
      crease left 259
      crease top 90.5
      page 15 left 2 top 0.25 rotation 270
      page 14 left 136.5 top 0 rotation 90
      page 17 left 261 top 0.5 rotation 270
      page 22 left 2 top 90.75 rotation 270
      page 23 left 136.5 top 91 rotation 90
      page 20 left 261 top 90.5 rotation 270

      """

    expect run_measure(plan, "--page 90x120.5 --trim 2,0,7 --thickness 0.25")
      == CommandResult { stdout }
  })
}

test "a page on the wrong side is measured by its face, with a warning" with scenarios {
  with_tool(() => {
    plan = """
      pages 7
      blanks front

      signature 1 8=left
      sheet 1 front
           7^  blank
      sheet 1 back
           1^     6^
      sheet 2 front
           5^     2^
      sheet 2 back
           3^     4^

      """

    stdout = """
      book width 100.5 height 150
      sheet 1 front left 0 top 0 width 221 height 170
      crease left 110.5
      page 7 left 10 top 10 rotation 0
      blank left 111 top 10
      sheet 1 back left 0 top 0 width 221 height 170
      crease left 110.5
      page 1 left 10 top 10 rotation 0
      page 6 left 111 top 10 rotation 0
      sheet 2 front left 0 top 0 width 221 height 170
      crease left 110.5
      page 5 left 10.5 top 10 rotation 0
      page 2 left 110.5 top 10 rotation 0
      sheet 2 back left 0 top 0 width 221 height 170
      crease left 110.5
      page 3 left 10.5 top 10 rotation 0
      page 4 left 110.5 top 10 rotation 0

      """

    expect run_measure(plan, "--page 100x150 --trim 10 --thickness 0.50")
      == CommandResult { stdout, stderr: warning(1, "left") }
  })
}

test "a plan that doesn't pass its check isn't measured" with scenarios {
  with_tool(() => {
    expect run_measure(quarto_plan.replace("4v", "4^"), "--page 100x150")
      == failure(1, "rejected: sheet 1 front, row 1, column 2: page 4 comes out upside down")

    plan = left_handed_plan.replace("13^", each("13v", "", "13"))
    expect run_measure(plan, "--page 100x150 --paper 1x1") == run_command("check book.plan")
    expect run_command("measure x --page 100x150") == run_command("check x")
  })
}

test "a bad length is refused by its option's name, before the plan is read" with scenarios {
  size = "a width and height above 0, such as 148x210"
  (options, name, expected) = each(
    ("--page 148x210 --thickness 0.1005", "--thickness", "a length, such as 0.1"),
    ("--page 148x210 --thickness -1", "--thickness", "a length, such as 0.1"),
    ("--page 148x210 --trim 4,5", "--trim", "one length or three, such as 4,5,6"),
    ("--page 148x210 --paper 640x0", "--paper", size),
    ("--page 148x210 --paper=", "--paper", size),
    ("--page 10000.001x210", "--page", size),
  )

  with_tool(() => {
    expect run_measure(each(folio_plan, "not a plan"), options) == failure(
      2,
      "{name}: expected {expected} (millimetres up to 10000, with up to three decimals)",
    )
  })
}

test "the page's size is required, and no length can be given twice" with scenarios {
  with_tool(() => {
    expect run_measure(folio_plan, "--trim 3") == failure(2, "--page is needed (see --help)")

    (name, value) =
      each(("--page", "1x1"), ("--trim", "3"), ("--thickness", "0"), ("--paper", "9x9"))
    expect run_measure(folio_plan, "--page 1x1 --trim 3 --thickness 0 --paper 9x9 {name} {value}")
      == failure(2, "{name} was given twice (see --help)")
  })
}

test "any plan is measured as it would be by hand" (_seed: u64) with scenarios {
  plan = any_handmade_plan()
  setup = any_setup()
  Setup { page, trim, thickness, .. } = setup
  var options = "--page {page.width}x{page.height} --thickness {thickness}"
  options.add(" --trim {trim.head},{trim.fore_edge},{trim.foot}")
  if setup.paper is some(stock) { options.add(" --paper {stock.width}x{stock.height}") }
  if setup.grip is some(grip) { options.add(" --grip {grip.edge.name}:{grip.length}") }

  var expected = CommandResult { stdout: ruler.measure(plan, setup) } catch e {
    failure(2, e.message)
  }

  expected.stderr += warning_for(plan)
  with_tool(() => {
    expect run_measure(plan_text.write(plan), options) == expected
  })
}
